import diskturns { Drive, Request, Scheduler, Settings }
import ./rig { Rig, drive }

test "adjacent requests run as one command, and each completes with its own delay" {
  var rig = Rig.new()
  task = rig.add_task()
  rig.read(task, 108, tag: 2)
  rig.now = 3ms
  rig.read(task, 100, tag: 1)

  command = rig.start()
  expect command.sector == 100 and command.sectors == 16 and rig.dispatch() == :busy
  expect rig.scheduler.running_requests().map(request => request.tag) == [1, 2]
  expect rig.finish(command).map(done => (done.request.tag, done.delay)) == [(1, 1ms), (2, 4ms)]
  expect rig.dispatch() == :idle and rig.scheduler.running_requests().is_empty()
}

test "merging stops at its limit, and at the budget" {
  var rig = Rig.new(each(Settings { max_merge: 16 }, Settings { budget: 16 }))
  task = rig.add_task()
  for n in 0..5 { rig.write(task, 8 * n) }
  expect rig.run_many(3) == [0, 16, 32]
}

test "a read waits for another task's earlier write, and can't get ahead by merging" {
  var rig = Rig.new()
  reader = rig.add_task()
  writer = rig.add_task()
  rig.read(reader, 0)
  rig.write(writer, 15)
  rig.read(reader, 8)
  expect rig.run_many(3) == [0, 15, 8]
}

test "a read can't overtake a write that starts at the end of the cell before" {
  var rig = Rig.new()
  reader = rig.add_task()
  writer = rig.add_task()
  rig.read(reader, 10_000)
  rig.write(writer, 255, 32)
  rig.read(reader, 286, 1)
  expect rig.run_many(3) == [10_000, 255, 286]
}

test "a command can't complete twice" {
  var rig = Rig.new()
  task = rig.add_task()
  rig.read(task, 0)
  first = rig.run()
  expect rig.finish(first) fails :not_running

  rig.read(task, 0)
  second = rig.start()
  expect rig.finish(first) fails :not_running
  expect rig.finish(second).size == 1
}

test "a bad request is refused, and leaves nothing to do" {
  var rig = Rig.new(), other = Rig.new()
  expect rig.read(other.add_task(), 0) fails :unknown_task

  task = rig.add_task()
  expect rig.read(task, 0, each(0, -1, Int.min_value())) fails :no_sectors
  expect rig.read(task, each(-1, drive.sectors - 7, Int.max_value())) fails :outside_disk
  expect rig.read(task, 1, Int.max_value()) fails :outside_disk
  expect rig.dispatch() == :idle
}

test "time can't go back" {
  var rig = Rig.new()
  task = rig.add_task()
  rig.now = 5ms
  rig.read(task, 0)
  command = rig.start()

  rig.now = 4ms
  expect rig.read(task, 8) fails :time_went_back
  expect rig.dispatch() fails :time_went_back
  expect rig.finish(command, 0s) fails :time_went_back
  expect rig.finish(command, 1ms).size == 1 and rig.dispatch() == :idle
}

test "the largest disk can be read whole, again and again" {
  sectors = Int.max_value()
  var rig = Rig { scheduler: Scheduler.new(Drive { ..drive, sectors }) }
  task = rig.add_task()
  for _ in 0..3 {
    rig.scheduler.submit(0s, Request { task, operation: :read, sector: 0, sectors })
  }

  expect rig.run_many(3) == [0, 0, 0] and rig.dispatch() == :idle
}

test "a task can't be removed until its requests have completed" {
  var rig = Rig.new()
  task = rig.add_task()
  rig.read(task, 0)
  expect rig.scheduler.remove_task(rig.now, task) fails :unfinished_requests
  command = rig.start()
  expect rig.scheduler.remove_task(rig.now, task) fails :unfinished_requests
  _ = rig.finish(command)
  expect rig.scheduler.remove_task(rig.now, task).totals.turns == 1
}

test "a removed task isn't mistaken for the one that takes its place" {
  var rig = Rig.new()
  gone = rig.add_task()
  rig.read(gone, 0)
  _ = rig.run()
  rig.scheduler.remove_task(rig.now, gone)

  successor = rig.add_task()
  expect rig.read(gone, 0) fails :unknown_task
  expect rig.scheduler.remove_task(rig.now, gone) fails :unknown_task
  rig.read(successor, 0)
  expect rig.run().task == successor
  expect rig.results(successor).totals.requests == 1 and rig.results(successor).sector_share == 0.5
}

test "another disk's task isn't mistaken for the place that a removed one left" {
  var rig = Rig.new(), other = Rig.new()
  rig.scheduler.remove_task(rig.now, rig.add_task())
  other.scheduler.remove_task(other.now, other.add_task())
  stranger = other.add_task()

  match each(0..3) {
    0 => expect rig.read(stranger, 0) fails :unknown_task
    1 => expect rig.scheduler.remove_task(rig.now, stranger) fails :unknown_task
    else => expect rig.results(stranger) fails :unknown_task
  }

  expect rig.dispatch() == :idle and rig.add_task() != rig.add_task()
}
