// Times a load on a disk whose commands each take 5 ms, and checks what comes back.
import diskturns { Class, Drive, Operation, Request, Scheduler, TaskId }
import random { Rng }

pub const drive = Drive { sectors: 2_000_000_000 }

// A load refers to its tasks by number, from 0 in the order that it added them.
pub type Driver {
  pub readonly depth: Int,  // How many requests a round has.
  pub readonly submitted: Int = 0,
  pub rng: Rng = random.new(1),
  cancels_reads: Bool,
  scheduler: Scheduler,
  tasks: List<TaskId> = [],
  is_finished: List<Bool>,  // For each request of all the rounds.
  now: Duration = 0s,
}

// There will be `count` requests in all, which has to be a multiple of `depth`.
pub fn Driver.new(depth: Int, count: Int, cancels_reads: Bool) -> Driver {
  is_finished = List.filled(count, false)
  Driver { depth, cancels_reads, scheduler: Scheduler.new(drive), is_finished }
}

pub fn Driver.add_tasks(edit self, count: Int, class: Class = :ordinary) {
  for _ in 0..count { @tasks.push(@scheduler.add_task(class)) }
}

pub inline fn Driver.submit(
  edit self,
  task: Int,
  operation: Operation,
  sector: Int,
  sectors: Int = 8,
) {
  request = Request { task: @tasks[task], operation, sector, sectors, tag: @submitted }
  @scheduler.submit(@now, request)
  @submitted += 1
}

pub fn Driver.cancel(edit self, task: Int) { @cancel_reads_of(@tasks[task]) }

// Each round calls `step` with each number below the depth, and that submits one request. The round
// then cancels the reads that are left, if the load cancels any, and drains the rest. This panics
// unless each request comes back exactly once.
pub inline fn Driver.time<E>(edit self, step: fn(edit Driver, Int) fails E) -> Duration {
  var cancelers = if @cancels_reads { copy @tasks } else { List<TaskId>() }
  @rng.shuffle(edit cancelers)

  start = Clock.monotonic()
  while @submitted < @is_finished.size {
    for n in 0..@depth { step(edit self, n) }
    for task in cancelers { @cancel_reads_of(task) }
    @drain()
  }

  elapsed = Clock.monotonic() - start
  if @is_finished.has(false) { panic("a request never came back") }
  elapsed
}

fn Driver.cancel_reads_of(edit self, task: TaskId) {
  for request in @scheduler.cancel_reads(@now, task) { @finish(request, was_canceled: true) }
}

fn Driver.drain(edit self) {
  loop {
    match @scheduler.dispatch(@now) {
      :run(command) => {
        @now += 5ms
        for done in @scheduler.complete(@now, command) {
          @finish(done.request, was_canceled: false)
        }
      }
      :wait(until) => @now = until
      :busy => panic("every command has completed")
      :idle => return
    }
  }
}

inline fn Driver.finish(edit self, request: Request, was_canceled: Bool) {
  if was_canceled != (@cancels_reads and request.operation is :read) {
    panic("a canceled read ran, or a write was canceled")
  }

  if replace(edit @is_finished[request.tag], true) { panic("a request came back twice") }
}
