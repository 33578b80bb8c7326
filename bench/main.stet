// Times the scheduler with queues of growing depth. Each load fills the scheduler and then drains
// it, until it has had a million requests, and panics unless each one completed exactly once.
import diskturns { Drive, Operation, Request, Scheduler, TaskId }
import random { Rng }
import unicode

const total = 1_000_000
const drive = Drive { sectors: 2_000_000_000 }

table Load   | title: Str {
  scattered  | "scattered, 4 tasks"
  sequential | "sequential, 4 tasks"
  many_tasks | "a task for each request"
  one_block  | "reads and writes of one block"
  overlaps   | "overlapping at random"
}

fn main() {
  depths = [100, 10_000, total]
  var rows: List<List<Text>> = [["ns per request, at a depth of"]]
  for depth in depths { rows[0].push(depth.with_commas()) }
  for load in Load.all {
    var row: List<Text> = [load.title]
    for depth in depths {
      row.push("{time(load, depth, total).micros() * 1000 / total}")
    }

    rows.push(row)
  }

  Console.print(unicode.format_table(rows, [:left, :right, :right, :right]))
}

fn make_request(load: Load, tasks: [TaskId], tag: Int, edit rng: Rng) -> Request {
  which = tag % tasks.size
  operation: Operation = if load is not :sequential and rng.below(4) == 0 { :write } else { :read }
  (sector, sectors) = match load {
    :scattered | :many_tasks => (8 * rng.below(drive.sectors / 8), 8)
    :sequential => (which * 100_000_000 + 8 * (tag / tasks.size), 8)
    :one_block => (0, 8)
    :overlaps => (8 * rng.below(10_000), 8 + 8 * rng.below(16))
  }

  Request { task: tasks[which], operation, sector, sectors, tag }
}

fn time(load: Load, depth: Int, count: Int) -> Duration {
  var scheduler = Scheduler.new(drive), rng = random.new(1), now = 0s
  var is_done = List.filled(count, false)
  tasks = List.filled_by(if load is :many_tasks { depth } else { 4 }, _ => scheduler.add_task())

  start = Clock.monotonic()
  for first in 0..count by depth {
    for tag in first..first + depth {
      scheduler.submit(now, make_request(load, tasks, tag, edit rng))
    }

    loop {
      match scheduler.dispatch(now) {
        :run(command) => {
          now += 5ms
          for done in scheduler.complete(now, command) {
            if replace(edit is_done[done.request.tag], true) { panic("a request completed twice") }
          }
        }
        :wait(until) => now = until
        :busy => panic("every command has completed")
        :idle => break
      }
    }
  }

  elapsed = Clock.monotonic() - start
  if is_done.has(false) { panic("a request never completed") }
  elapsed
}
