import diskturns { Class, Settings, TaskId }
import ./rig { Rig }
import ./traffic { Event, Scale, Trace, random_trace }

test "results show each task's share and delays" {
  var rig = Rig.new()
  first = rig.add_task()
  second = rig.add_task()
  rig.write(first, 0, 10)
  rig.write(second, 1000, 10)
  rig.now = 2ms
  rig.write(first, 10, 20)
  _ = rig.run(taking: 1ms)
  _ = rig.run(taking: 3ms)

  results = rig.results(first)
  expect results.totals.requests == 2 and results.totals.commands == 1
  expect results.sector_share == 0.75 and results.time_share == 0.25
  expect results.mean_delay == 2ms and results.totals.max_delay == 3ms
  expect rig.results(second).sector_share == 0.25 and rig.results(second).mean_delay == 6ms
}

test "a task that has done nothing has no share, and no mean delay" {
  var rig = Rig.new()
  results = rig.results(rig.add_task())
  expect results.sector_share == 0.0 and results.time_share == 0.0
  expect results.mean_delay is none and results.pause is none and not results.is_sequential
}

test "a task that wastes its turn seeking is charged its whole budget" {
  var rig = Rig.new(Settings { budget: 1000, max_merge: 8 })
  seeker = rig.add_task()
  steady = rig.add_task()
  for n in 0..3 {
    rig.read(seeker, 1_000_000 * (n + 1))
    rig.read(steady, 8 * n)
  }

  _ = rig.run_many(6, taking: 0s)
  expect rig.dispatch() == :idle
  expect rig.results(seeker).totals is diskturns.Totals { wasted_turns: 1, charged: 1000, .. }
  expect rig.results(steady).totals is diskturns.Totals { wasted_turns: 0, charged: 24, .. }
}

test "a driver that asks late adds to the task's charge, and not to its disk time" {
  (asked, charged) = each((12ms, 1_573), (100ms, 13_108), (1s, 16_384))
  var rig = Rig.new()
  task = rig.add_task()
  rig.read(task, 0)
  _ = rig.run(12ms)
  rig.now = asked
  expect rig.dispatch() is :idle
  totals = rig.results(task).totals
  expect totals.charged == charged and totals.wasted_turns == 0 and totals.disk_time == 12ms
}

test "a task isn't blamed for a seek that another task caused or saved it" {
  var rig = Rig.new()
  task = rig.add_task()
  other = rig.add_task()
  for (who, sector) in [(task, 0), (other, 5000), (task, 8), (other, 9000), (task, 9008)] {
    rig.write(who, sector)
    _ = rig.run()
    expect rig.dispatch() == :idle
  }

  expect rig.results(task).totals.wasted_turns == 0 and rig.results(other).totals.wasted_turns == 1
}

// What a driver has seen a task get. `waits` has the length of each.
data Usage {
  class: Class,
  delays: List<Int> = [],
  canceled_reads: Int = 0,
  commands: Int = 0,
  sectors: Int = 0,
  running: Duration = 0s,
  waits: List<Duration> = [],
}

fn Usage.waited(self) -> Duration { @waits.sum(wait => wait.micros()) * 1us }
fn Usage.micros(self) -> Int { (@running + @waited()).micros() }

// `since` is when the last command started, or when the wait after it began.
type Meter {
  usage: Map<TaskId, Usage> = Map(),
  last_served: TaskId? = none,
  since: Duration = 0s,
  waiting_until: Duration? = none,
}

fn Meter.of(self, task: TaskId?) -> edit Usage {
  @usage.get(task else panic("a command has run")) else panic("the task was added")
}

fn Meter.see(edit self, event: Event) {
  match event.action {
    :added(task, class) => @usage[task] = Usage { class }
    :set_class(task, class) => {
      if task == @last_served and class != @of(task).class { @end_wait(event.now) }
      @of(task).class = class
    }
    :removed(task, _) => if task == @last_served { @end_wait(event.now) }
    :decided(:wait(until)) => if @waiting_until is none {
      (@since, @waiting_until) = (event.now, until)
    }
    :decided(:idle) => @end_wait(event.now)
    :decided(:run(command)) => {
      @end_wait(event.now)
      (@since, @last_served) = (event.now, command.task)
    }
    :completed(command, completions) => {
      running = event.now - @since
      edit usage = @of(command.task)
      usage.delays.extend(completions.map(done => done.delay.micros()))
      usage.commands += 1
      usage.sectors += command.sectors
      usage.running += running
    }
    :canceled(task, reads) => @of(task).canceled_reads += reads.size
    :submitted(_) | :decided(:busy) => {}
  }
}

fn Meter.end_wait(edit self, now: Duration) {
  until = @waiting_until.take() else return
  length = min(now, until) - @since
  @of(@last_served).waits.push(length)
}

test "shares, delays and waits are those that the driver saw" (seed: u32) {
  check_results(random_trace(seed))
}

test "a task keeps its results as it changes class" (seed: u32) {
  check_results(random_trace(seed, Scale {}.with_classes()))
}

test "canceled reads are counted, and add nothing to the rest" (seed: u32) {
  check_results(random_trace(seed, Scale {}.with_cancels(seed)))
}

fn check_results(trace: Trace) {
  var meter = Meter {}
  for event in trace.events { meter.see(event) }

  // The wholes include the tasks that were removed.
  sectors = meter.usage.values().sum(usage => usage.sectors)
  micros = meter.usage.values().sum(usage => usage.micros())
  for task, results in trace.results {
    (usage, totals) = (meter.of(task), results.totals)
    expect results.class == usage.class and totals.canceled_reads == usage.canceled_reads
    expect totals.requests == usage.delays.size and totals.commands == usage.commands
    expect totals.sectors == usage.sectors and totals.disk_time.micros() == usage.micros()
    expect totals.waits == usage.waits.size and totals.time_waited == usage.waited()
    expect results.sector_share == F64(usage.sectors) / F64(sectors)
    expect results.time_share == F64(usage.micros()) / F64(micros)
    expect totals.max_delay.micros() == (usage.delays.max() else 0)
    expect results.mean_delay?.micros() == usage.delays.sum().checked_div(usage.delays.size)
  }
}
