// Makes calls in any order, with drives, settings, requests and times at the ends of their ranges.
// The claims are about calls that return, so this looks above all for one that doesn't.
import diskturns { Class, Command, Drive, Operation, Request, Scheduler, Settings, TaskId }
import random { Rng }
import ./plain { clash }

const most = Int.max_value()
const longest = (1 << 60) * 1us

const sizes = [1, 2, 8, 33, 2_048, 2_049, 1 << 17, 1 << 28, 1 << 62, (1 << 62) + 1, most - 1, most]
const periods = [1us, 1ms, 12ms, 125ms, 1h, longest / 2, longest]

fn pick<T: Copy>(choices: [T], edit rng: Rng) -> T { choices[rng.below(choices.size)] }

type Driver {
  rng: Rng,
  scheduler: Scheduler,
  now: Duration,
  usual_sectors: Int,
  depth: Int,   // How many requests it keeps unfinished.
  oddity: F64,  // The chance of each of a write, a jump and an unusual size.
  tasks: List<TaskId>,
  next: Int = 0,
  unfinished: List<Request> = [],
  running: Command? = none,
}

fn Driver.new(seed: Int, has_classes: Bool) -> Driver {
  var rng = random.new(seed)
  drive = Drive {
    sectors: if rng.chance(0.5) { most } else { pick(sizes, edit rng) },
    seek_time: pick(periods, edit rng),
    sectors_per_second: pick(sizes, edit rng),
  }

  settings = Settings {
    budget: pick(sizes, edit rng),
    turn_limit: pick(periods, edit rng),
    max_wait: pick(periods, edit rng),
    max_merge: pick(sizes, edit rng),
    max_gap: pick([0, 128, 1 << 56], edit rng),
    ratio: if has_classes { pick([1, 3, 100], edit rng) } else { 3 },
  }

  var scheduler = Scheduler.new(drive, settings)
  tasks = List.filled_by(1 + rng.below(3), _ => scheduler.add_task())
  now = pick([0s, longest / 2, longest - 100ms], edit rng)
  (usual_sectors, depth) = (pick(sizes, edit rng), pick([1, 3, 50], edit rng))
  oddity = pick([0.0, 0.05, 0.5], edit rng)
  Driver { rng, scheduler, now, usual_sectors, depth, oddity, tasks }
}

fn Driver.submit(edit self, tag: Int) {
  size = if @rng.chance(@oddity) { pick(sizes, edit @rng) } else { @usual_sectors }
  sectors = min(size, @scheduler.drive.sectors)
  last = @scheduler.drive.sectors - sectors
  is_jump = @next > last or @rng.chance(@oddity)
  anywhere = @rng.below(last + 1)
  sector = if is_jump { pick([0, last, anywhere], edit @rng) } else { @next }
  @next = sector + sectors

  operation: Operation = if @rng.chance(@oddity) { :write } else { :read }
  request = Request { task: pick(@tasks, edit @rng), operation, sector, sectors, tag }
  @scheduler.submit(@now, request)
  @unfinished.push(request)
}

fn Driver.set_class(edit self) {
  (task, class) = (pick(@tasks, edit @rng), pick(Class.all, edit @rng))
  if @unfinished.any(request => request.task == task) {
    expect @scheduler.set_class(@now, task, class) fails :unfinished_requests
  } else {
    @scheduler.set_class(@now, task, class)
  }
}

fn Driver.cancel(edit self) {
  (task, started) = (pick(@tasks, edit @rng), @scheduler.running_requests())
  reads = @unfinished.filter(
    each => each.task == task and each.operation is :read and not started.has(each)
  )
  expect @scheduler.cancel_reads(@now, task).sorted_by(request => request.tag) == reads
  @unfinished.retain(request => not reads.has(request))
}

fn Driver.dispatch(edit self) {
  match @scheduler.dispatch(@now) {
    :run(command) => @running = command
    :wait(until) => if @rng.chance(0.2) { @now = until }
    :busy => expect @running is not none
    :idle => expect @unfinished.is_empty()
  }
}

fn Driver.complete(edit self) {
  command = @running.take() else return
  for done in @scheduler.complete(@now, command) {
    at = @unfinished.find(done.request) else panic("a request completes once")
    expect not @unfinished[..at].any(earlier => clash(earlier, done.request))
    @unfinished.remove(at)
  }

  results = @scheduler.results(command.task)
  expect 0.0 < results.sector_share <= 1.0 and 0.0 <= results.time_share <= 1.0
}

test "at the limits, every request still completes once and in order" (seed: u32) {
  set_time_limit(120s)
  drive_at_limits(seed, has_classes: false)
}

test "at the limits, requests complete once and in order as tasks change class" (seed: u32) {
  set_time_limit(120s)
  drive_at_limits(seed, has_classes: true)
}

test "at the limits, a cancel returns just its task's reads that haven't started" (seed: u32) {
  set_time_limit(120s)
  drive_at_limits(seed, has_classes: true, has_cancels: true)
}

fn drive_at_limits(seed: Int, has_classes: Bool, has_cancels: Bool = false) {
  var driver = Driver.new(seed, has_classes)
  for step in 0..400 {
    if has_classes and (step < 5 or driver.rng.chance(0.1)) { driver.set_class() }
    if has_cancels and driver.rng.chance(0.05) { driver.cancel() }
    match driver.rng.below(4) {
      0 => if driver.unfinished.size < driver.depth { driver.submit(step) }
      1 => driver.dispatch()
      2 => driver.complete()
      else => driver.now += if driver.rng.chance(0.01) {
        pick(periods, edit driver.rng)
      } else {
        100us
      }
    }
  }

  while not driver.unfinished.is_empty() {
    driver.dispatch()
    driver.complete()
  }
}
