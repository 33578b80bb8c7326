// A request that's larger than the budget leaves its task with a debt.
import diskturns { Class, Settings, TaskId }
import random
import ./rig { Rig, full, small, spot }

const gibibyte = 2_097_152

test "an idle disk drops a debt, and the results still show the charge" {
  var rig = Rig.new()
  (debtor, seeker) = (rig.add_task(), rig.add_task())
  rig.read(debtor, 1_000_000_000, gibibyte)
  _ = rig.run(12ms)
  expect rig.dispatch() is :idle

  rig.now = 1h
  rig.read_spots(seeker, 0, 2_000, small)
  _ = rig.run(12ms)
  rig.read(debtor, 0)
  expect rig.delay_of(debtor) == 132ms
  expect rig.results(debtor).totals.charged == gibibyte
}

test "a debt is dropped once a turn starts from the other line while its own is empty" {
  (class, other) = each((Class.urgent, Class.ordinary), (Class.ordinary, Class.urgent))
  var rig = Rig.new()
  (p, q, a) = (rig.add_task(class), rig.add_task(class), rig.add_task(other))
  rig.read(p, spot(0, 0), gibibyte)
  rig.read_spots(a, 1, 3_000, full)
  _ = rig.run_many(100, 12ms)
  rig.read_spots(q, 5, 2_000, small)
  rig.read(p, spot(10, 0))
  expect rig.delay_of(p) == if class is :urgent { 144ms } else { 204ms }
  expect rig.results(p).totals.charged == gibibyte
}

test "a debt is paid off in full if the disk is never idle" {
  var rig = Rig.new()
  (debtor, seeker) = (rig.add_task(), rig.add_task())
  rig.read(debtor, 1_000_000_000, gibibyte)
  rig.read_spots(seeker, 0, 2_000, small)
  expect rig.run_many(2, 12ms) == [1_000_000_000, spot(0, 0)]
  rig.read(debtor, 0)
  expect rig.delay_of(debtor) == 16_896ms
  expect rig.results(seeker).totals.turns == 128
}

test "a change of class and back wipes out a debt, and the results still show the charge" {
  changes_class = each(false, true)
  var rig = Rig.new()
  (a, b) = (rig.add_task(), rig.add_task())
  rig.read(a, 1_000_000_000, gibibyte)
  rig.read_spots(b, 0, 200, full)
  _ = rig.run(12ms)
  if changes_class { rig.change_class_and_back(a) }
  rig.read(a, 1_500_000_000)
  expect 1 + rig.run_up_to(a).size == if changes_class { 3 } else { 130 }
  expect rig.results(a).totals.charged == gibibyte
}

test "a task that follows a debtor's request waits out the debt" {
  (sector, place) = each((1_500_000_000, 132), (1_500_000_008, 3))
  var rig = Rig.new()
  (a, b, c) = (rig.add_task(), rig.add_task(), rig.add_task())
  rig.read(a, 1_000_000_000, gibibyte)
  rig.read(a, 1_500_000_000)
  rig.read_spots(b, 0, 200, full)
  _ = rig.run_many(2, 12ms)
  rig.write(c, sector)
  expect 2 + rig.run_up_to(c).size == place
}

test "an urgent read waits longer than an ordinary one behind a write far over the budget" {
  class = each(Class.all)
  var rig = Rig.new()
  (a, b, p) = (rig.add_task(), rig.add_task(), rig.add_task(class))
  rig.write(a, 1_000_000_000, gibibyte)
  rig.read_spots(b, 0, 200, full)
  rig.read(p, 1_000_000_000)
  expect rig.run_up_to(p).size == if class is :urgent { 44 } else { 3 }
}

// Some tasks run up debts in one line, in their own turns or in borrowed ones. The line is then
// empty for a turn or more, while the disk stays busy, and then all of them are in it at once.
test "after an empty line, no task waits for more than two turns of any other in it" (seed: u32) {
  var rng = random.new(seed)
  (line, borrows) =
    [(Class.ordinary, false), (Class.urgent, false), (Class.urgent, true)][rng.below(3)]

  // With the highest ratio, the borrowers never get as far as a turn of their own.
  var rig = Rig.new(Settings { budget: 8, ratio: if borrows { 100 } else { 3 } })
  tasks =
    List.filled_by(2 + rng.below(3), _ => rig.add_task(if borrows { :ordinary } else { line }))
  busy = rig.add_task(if line is :ordinary { :urgent } else { :ordinary })
  viewer = rig.add_task(:urgent)
  rig.read_spots(busy, 1, 1_000, small)
  for _ in 0..3 {
    for at, task in tasks {
      rig.write(task, 1_000 * at, 1 + rng.below(40))
      if borrows { rig.read(viewer, 1_000 * at, 1) }
    }

    _ = rig.run_all(tasks.size * (1 + Int(borrows)), except: busy)
    _ = rig.run_many(1 + rng.below(3))

    for at, task in tasks {
      for n in 0..3 {
        rig.write(task, 1_000 * at + 16 * n)
        if borrows { rig.read(viewer, 1_000 * at + 16 * n, 1) }
      }
    }

    expect_no_long_wait(tasks, rig.run_all(3 * tasks.size * (1 + Int(borrows)), except: busy))
  }
}

// Runs this many commands besides one task's, and returns whose they were.
fn Rig.run_all(edit self, count: Int, except: TaskId) -> List<TaskId> {
  var order = List<TaskId>()
  while order.size < count {
    task = @run(0s).task
    if task != except { order.push(task) }
  }

  order
}

fn expect_no_long_wait(tasks: [TaskId], order: [TaskId]) {
  for task in tasks {
    before = order[..order.find(task) else panic("every task ran")]
    expect tasks.all(other => before.count(each => each == other) <= 2)
  }
}

// Some tasks run up debts, the disk goes idle, and then all of them are busy at once.
test "after an idle disk, no task waits for more than two turns of any other" (seed: u32) {
  var rng = random.new(seed), rig = Rig.new(Settings { budget: 8 })
  tasks = List.filled_by(2 + rng.below(3), _ => rig.add_task())
  for _ in 0..3 {
    for task in tasks { rig.read(task, 0, 1 + rng.below(200)) }
    while rig.dispatch() is :run(command) { _ = rig.finish(command) }

    for at, task in tasks {
      for n in 0..20 { rig.write(task, 1_000 * at + 16 * n) }
    }

    expect_no_long_wait(tasks, List.filled_by(20 * tasks.size, _ => rig.run().task))
  }
}
