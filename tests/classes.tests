// Urgent tasks go ahead of ordinary ones, as far as the lead allows.
import diskturns { Class, Settings, TaskId }
import ./rig { Rig, full, small, spot }

test "an urgent read goes before sixteen busy tasks, and an ordinary one after them" {
  class = each(Class.all)
  var rig = Rig.new()
  others = rig.add_busy_tasks(16)
  player = rig.add_task(class)
  rig.read(player, spot(0, 0))
  expect (rig.run_up_to(player).size, rig.results(player).totals.max_delay)
    == if class is :urgent { (1, 12ms) } else { (17, 204ms) }
  expect rig.results(player).class == class and rig.results(others[0]).class is :ordinary
}

test "an open turn isn't cut short for an urgent read" {
  var rig = Rig.new()
  (a, p) = (rig.add_task(), rig.add_task(:urgent))
  rig.read_spots(a, 0, 1_000, small)
  _ = rig.run(12ms)
  rig.read(p, spot(1, 0))
  expect 1 + rig.run_up_to(p).size == 12 and rig.results(p).totals.max_delay == 132ms
}

fn order_of_four_busy_tasks(settings: Settings, count: Size) -> Text {
  var rig = Rig.new(settings)
  tasks = [Class.ordinary, :ordinary, :urgent, :urgent].map(class => rig.add_task(class))
  for n, task in tasks { rig.read_spots(task, n, 100, full) }
  rig.run_named(count, tasks, "ABPQ")
}

test "busy lines share the disk by the ratio, and tasks share their line equally" {
  expect order_of_four_busy_tasks(Settings {}, 12) == "PQPAQPQBPQPA"
  expect order_of_four_busy_tasks(Settings { ratio: 1 }, 8) == "PAQBPAQB"
}

test "the lead goes by charges, and not by turns" {
  var rig = Rig.new()
  p = rig.add_task(:urgent)
  others = List.filled_by(8, _ => rig.add_task())
  rig.read_spots(p, 0, 100, full)
  for n, task in others { rig.read(task, spot(1 + n, 0)) }
  expect rig.run_named(16, [p] + others, "Poooooooo") == "PPPoPoooPoooPoPP"
  expect others.all(task => rig.results(task).totals.charged == 1_573)
}

test "an ordinary task saves up nothing while only urgent ones are busy" {
  var rig = Rig.new()
  (a, p) = (rig.add_task(), rig.add_task(:urgent))
  rig.read_spots(p, 0, 100, full)
  _ = rig.run_many(10, 12ms)
  rig.read_spots(a, 1, 10, full)
  expect rig.run_named(7, [a, p], "AP") == "PPAPPPA"
}

test "the ratio is from 1 to 100" {
  expect [0, 1, 100, 101].map(n => diskturns.Ratio.of(n) is not none) == [false, true, true, false]
}

test "a task can be made urgent once its requests have completed" {
  var rig = Rig.new()
  (a, b) = (rig.add_task(), rig.add_task())
  rig.read(a, spot(0, 0))
  expect rig.scheduler.set_class(1h, a, each(Class.all)) fails :unfinished_requests
  expect rig.results(a).class is :ordinary
  _ = rig.run(12ms)
  expect rig.dispatch() is :idle

  rig.scheduler.set_class(rig.now, a, :urgent)
  rig.read_spots(b, 1, 10, full)
  rig.read_spots(a, 2, 10, full)
  expect rig.run_named(8, [a, b], "AB") == "AAABAAAB"
  expect rig.results(a).totals.requests == 7 and rig.results(a).class is :urgent
}

test "setting a class is refused for a removed task, or at an earlier time" {
  var rig = Rig.new()
  (task, removed) = (rig.add_task(), rig.add_task())
  rig.scheduler.remove_task(1s, removed)
  expect rig.scheduler.set_class(1s, removed, :urgent) fails :unknown_task
  expect rig.scheduler.set_class(0s, task, :urgent) fails :time_went_back
  expect rig.results(task).class is :ordinary
}

test "a change of class ends the task's turn and any wait, and the same class doesn't" {
  (before, after) = (each(Class.all), each(Class.all))
  var rig = Rig.new()
  reader = rig.add_task(before)
  rig.train(reader)
  :wait(until) = rig.dispatch() else panic("the reader is sequential")
  turns = rig.results(reader).totals.turns
  rig.now += 1ms
  rig.scheduler.set_class(rig.now, reader, after)
  expect rig.results(reader).totals.turns == turns + Int(before != after)
  expect rig.dispatch() == if before == after { :wait(until) } else { :idle }
  expect rig.results(reader).is_sequential and rig.results(reader).totals.time_waited == 1ms
}

test "a task starts in its new class behind those that are waiting, and without its debt" {
  var rig = Rig.new()
  (a, p, q) = (rig.add_task(), rig.add_task(:urgent), rig.add_task(:urgent))
  rig.read(a, spot(0, 0), each(small, 100 * full))
  _ = rig.run(12ms)
  for n, task in [p, q] { rig.read_spots(task, 1 + n, 10, full) }
  expect rig.run_named(3, [p, q], "PQ") == "PQP"
  rig.scheduler.set_class(rig.now, a, :urgent)
  rig.read_spots(a, 3, 10, full)
  expect rig.run_named(6, [a, p, q], "APQ") == "QAPQAP"
}

test "a change of class forgets a turn that passed over the oldest, and an idle disk doesn't" {
  changes_class = each(false, true)
  var rig = Rig.new()
  (a, b) = (rig.add_task(), rig.add_task())
  for first in [100_000, if changes_class { 100_000 } else { 0 }] {
    rig.write_spots(a, 0, 2, small)
    rig.read(b, 100_000)
    expect rig.drain()[0].sector == first and rig.dispatch() is :idle
    if changes_class { rig.change_class_and_back(a) }
  }
}

test "a change of class forgets a turn that's owed to ordinary readers, and an idle disk doesn't" {
  changes_class = each(false, true)
  var rig = Rig.new()
  (p, a, q) = (rig.add_task(:urgent), rig.add_task(), rig.add_task(:urgent))
  for first in [0, if changes_class { 0 } else { 100_000 }] {
    rig.write_spots(p, 0, 2, small)
    rig.read(a, 100_000)
    rig.read(q, 0)
    expect rig.run(12ms).sector == first
    _ = rig.cancel(a)
    _ = rig.drain()
    expect rig.dispatch() is :idle
    if changes_class { rig.change_class_and_back(p) }
  }
}
