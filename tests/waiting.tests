import diskturns { Drive, Scheduler, Settings, TaskId }
import ./rig { Rig, drive }

const far = 500_000_000

// Adds a reader whose tenth read has just completed, and a rival that has a write ready. With a
// stride of 8, the reader's next sector is 80.
fn Rig.add_reader(edit self, stride: Int = 8, pause: Duration = 1ms) -> TaskId {
  reader = @add_task()
  @train(reader, stride, pause)
  @write(@add_task(), far)
  reader
}

test "the disk waits for a sequential reader, and its turn goes on" {
  var rig = Rig.new()
  reader = rig.add_reader()
  expect rig.dispatch() == :wait(rig.now + 8ms)
  rig.now += 2ms
  rig.read(reader, 80)
  expect rig.run().sector == 80
  expect rig.results(reader).is_sequential and rig.results(reader).pause == 1_125us
}

test "a wait ends at the limit, however often the driver asks" {
  var rig = Rig.new(Settings { max_wait: 3ms })
  reader = rig.add_reader()
  before = rig.results(reader).totals
  until = rig.now + 3ms
  while rig.now < until {
    expect rig.dispatch() == :wait(until)
    rig.now += 500us
  }

  rig.now += each(0s, 1s)  // The driver may be late.
  expect rig.run().sector == far
  after = rig.results(reader).totals
  expect after.waits == before.waits + 1 and after.time_waited == before.time_waited + 3ms
  expect after.disk_time == before.disk_time + 3ms
}

test "the disk doesn't wait for a reader that jumps about" {
  var rig = Rig.new()
  _ = rig.add_reader(stride: each(10_000, 0))
  expect rig.run().sector == far
}

test "the disk doesn't wait for a reader that pauses for longer than the limit" {
  var rig = Rig.new(Settings { max_wait: 3ms })
  _ = rig.add_reader(pause: 3_001us)
  expect rig.run().sector == far
}

test "a limit of zero turns waiting off" {
  var rig = Rig.new(Settings { max_wait: 0s })
  _ = rig.add_reader(pause: 0s)
  expect rig.run().sector == far
}

test "the disk waits only if that beats a seek" {
  quick = Scheduler.new(Drive { ..drive, seek_time: 2ms })
  var rig = Rig { scheduler: quick }
  _ = rig.add_reader(pause: 1_999us)
  expect rig.dispatch() == :wait(rig.now + 2ms)

  rig = Rig { scheduler: quick }
  _ = rig.add_reader(pause: 2ms)
  expect rig.run().sector == far
}

test "the disk doesn't wait after a write" {
  var rig = Rig.new()
  rig.write(rig.add_reader(), 80)
  expect rig.run_many(2) == [80, far]
}

test "the disk doesn't wait for a reader that's held behind another task's write" {
  var rig = Rig.new()
  rig.read(rig.add_reader(), far)
  expect rig.run().operation == :write and rig.run().operation == :read
}

test "the disk doesn't wait for a read that the budget has no room for" {
  var rig = Rig.new(Settings { budget: 39 })
  _ = rig.add_reader()
  expect rig.run().sector == far

  rig = Rig.new(Settings { budget: 40 })
  _ = rig.add_reader()
  expect rig.dispatch() is :wait(_)
}

test "a wait doesn't outlast the turn" {
  var rig = Rig.new(Settings { turn_limit: 100ms })
  rig.read(rig.add_reader(pause: 0s), 80)

  started = rig.now - 4ms
  _ = rig.run(taking: 95ms)
  expect rig.dispatch() == :wait(started + 100ms)
}

test "a wait ends when its task is removed" {
  var rig = Rig.new()
  reader = rig.add_reader()
  waited = rig.results(reader).totals.time_waited
  expect rig.dispatch() is :wait(_)
  rig.now += 2ms
  expect rig.scheduler.remove_task(rig.now, reader).totals.time_waited == waited + 2ms
  expect rig.run().sector == far
}

// Leaves the disk waiting for a trained reader. The first two writes give the scheduler the spare
// room that it needs for its shortcut.
fn Rig.await_reader(edit self) -> TaskId {
  writer = @add_task()
  for n in 1..=2 { @write(writer, far + 1000 * n) }
  _ = @run_many(2)
  reader = @add_reader()
  expect @dispatch() is :wait(_)
  reader
}

test "a write waits for the read that the disk was waiting for, whether or not that has started" {
  var rig = Rig.new()
  reader = rig.await_reader()
  rig.read(reader, 80, tag: 1)
  started = if each(false, true) { rig.start() } else { none }
  if started is not none {
    expect rig.scheduler.running_requests().map(each => each.tag) == [1]
  }

  rig.write(reader, 79, 2, tag: 2)
  command = started else rig.start()
  expect rig.scheduler.running_requests().map(each => each.tag) == [1]
  expect rig.finish(command).map(done => done.request.tag) == [1]
  expect rig.run_many(2) == [79, far]
}

test "a read that the disk was waiting for still merges, and still keeps to the budget" {
  var rig = Rig.new(Settings { budget: 48 })
  reader = rig.await_reader()
  var other = copy rig
  rig.read(reader, 80)
  rig.read(reader, 88)
  expect rig.run().sectors == 16

  // The turn has room for 16 more sectors, so this read has to start another.
  turns = other.results(reader).totals.turns
  other.read(reader, 80, 17)
  expect other.run().sector == 80 and other.results(reader).totals.turns == turns + 1
}

test "the read that the disk waited for can be canceled until it starts, and the wait goes on" {
  has_started = each(false, true)
  var rig = Rig.new()
  reader = rig.add_reader()
  until = rig.now + 8ms
  expect rig.dispatch() == :wait(until)
  rig.now += 2ms
  rig.read(reader, 80)
  if has_started {
    command = rig.start()
    expect rig.cancel(reader).is_empty() and rig.finish(command).size == 1
  } else {
    expect rig.cancel(reader).map(request => request.sector) == [80]
    expect rig.dispatch() == :wait(until)
    rig.now = until
    expect rig.run().sector == far
  }
}

test "another task's cancel leaves alone the read that the disk waited for" {
  var rig = Rig.new()
  reader = rig.add_reader()
  other = rig.add_task()
  rig.read(other, 2 * far)
  expect rig.dispatch() is :wait(_)
  rig.read(reader, 80)
  running = if each(false, true) { rig.start() } else { none }
  expect rig.cancel(other).map(request => request.sector) == [2 * far]
  expect rig.finish(running else rig.start()).map(done => done.request.sector) == [80]
}
