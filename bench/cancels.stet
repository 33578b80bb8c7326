// Heavy loads whose reads are canceled, which the benchmark and test/cancels.stet share.
import diskturns { Drive, Operation, Request, Scheduler, TaskId }
import random

const drive = Drive { sectors: 2_000_000_000 }

pub table Load | title: Str {
  read_ahead   | "one cancel of scattered reads"
  over_writes  | "a cancel after each read, over the task's own writes"
  one_line     | "a task for each read, canceled from behind one write"
  one_block    | "a task for each read or write of one block, with the reads canceled"
  void_line    | "reads canceled from behind a write that small ones then cut up"
  skipping     | "a read-ahead over queued writes, canceled"
  relay        | "two readers of many writes, which cancel by turns"
  one_by_one   | "a task for each read of a piece of one write, canceled"
}

// Much larger reads would bring on the range locks, which pay for each write under each read.
const relay_writes = 2_048

type Driver {
  scheduler: Scheduler,
  is_finished: List<Bool>,
  now: Duration = 0s,
  submitted: Int = 0,
}

// Submits `depth` requests, cancels the reads and drains the writes, until there have been `count`.
// It panics unless each read is canceled, and each write completes, exactly once.
pub fn time(load: Load, depth: Int, count: Int) -> Duration {
  var driver = Driver { scheduler: Scheduler.new(drive), is_finished: List.filled(count, false) }
  var rng = random.new(1)
  task_count = if load is :one_line | :one_block | :one_by_one { depth } else { 3 }
  tasks = List.filled_by(task_count, _ => driver.scheduler.add_task())
  var shuffled = copy tasks
  rng.shuffle(edit shuffled)

  start = Clock.monotonic()
  while driver.submitted < count {
    for n in 0..depth {
      match load {
        :read_ahead => driver.submit(tasks[0], :read, 8 * rng.below(drive.sectors / 8))
        :over_writes => {
          driver.submit(tasks[0], if n < depth / 2 { :write } else { :read }, 16 * n)
          driver.cancel(tasks[0])
        }
        :one_line => driver.submit(tasks[n], if n == 0 { :write } else { :read }, 0)
        :one_block => driver.submit(
          tasks[n],
          if n >= depth / 2 and rng.chance(0.5) { :write } else { :read },
          0,
        )
        :void_line => {
          if n < depth / 2 {
            driver.submit(tasks[0], if n == 0 { :write } else { :read }, 0, drive.sectors)
          } else {
            driver.cancel(tasks[0])
            driver.submit(tasks[1], :write, 16 * (depth - n))
          }
        }
        :skipping => {
          is_write = n < depth / 2
          driver.submit(
            tasks[Int(is_write)],
            if is_write { :write } else { :read },
            16 * (n % (depth / 2)),
          )
        }
        :relay => if n < min(depth / 2, relay_writes) {
          driver.submit(tasks[2], :write, 16 * n)
        } else {
          driver.submit(tasks[n % 2], :read, 0, 16 * relay_writes)
          driver.cancel(tasks[1 - n % 2])
        }
        :one_by_one => if n == 0 {
          driver.submit(tasks[0], :write, 0, 16 * depth)
        } else {
          driver.submit(tasks[n], :read, 16 * n)
        }
      }
    }

    for task in shuffled { driver.cancel(task) }
    driver.drain()
  }

  elapsed = Clock.monotonic() - start
  if driver.is_finished.has(false) { panic("a request never came back") }
  elapsed
}

fn Driver.submit(edit self, task: TaskId, operation: Operation, sector: Int, sectors: Int = 8) {
  @scheduler.submit(@now, Request { task, operation, sector, sectors, tag: @submitted })
  @submitted += 1
}

fn Driver.cancel(edit self, task: TaskId) {
  for request in @scheduler.cancel_reads(@now, task) { @finish(request, :read) }
}

fn Driver.drain(edit self) {
  while @scheduler.dispatch(@now) is :run(command) {
    @now += 5ms
    for done in @scheduler.complete(@now, command) { @finish(done.request, :write) }
  }
}

fn Driver.finish(edit self, request: Request, expected: Operation) {
  if request.operation != expected { panic("a read ran, or a write was canceled") }
  if replace(edit @is_finished[request.tag], true) { panic("a request came back twice") }
}
