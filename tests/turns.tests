import diskturns { Command, Settings }
import ./rig { Rig }

test "tasks alternate, a budget at a time" {
  var rig = Rig.new(Settings { budget: 16, max_merge: 8 })
  for base in [0, 1000] {
    task = rig.add_task()
    for n in 0..4 { rig.read(task, base + 8 * n) }
  }

  expect rig.run_many(8) == [0, 8, 1000, 1008, 16, 24, 1016, 1024]
}

test "a turn ends at its time limit" {
  var rig = Rig.new(Settings { turn_limit: 2ms, max_merge: 8 })
  for base in [0, 1000] {
    task = rig.add_task()
    for n in 0..3 { rig.read(task, base + 8 * n) }
  }

  expect rig.run_many(6) == [0, 8, 1000, 1008, 16, 1016]
}

test "a request that's larger than the budget runs alone, and is paid for" {
  var rig = Rig.new(Settings { budget: 8 })
  large = rig.add_task()
  small = rig.add_task()
  for n in 0..2 { rig.read(large, 24 * n, 24) }
  for n in 0..4 { rig.read(small, 1000 + 8 * n) }
  expect rig.run_many(6) == [0, 1000, 1008, 1016, 24, 1024]
}

test "a turn starts with the oldest request, and sweeps upward from there" {
  var rig = Rig.new()
  task = rig.add_task()
  for sector in [500, 100, 900, 700, 300] { rig.read(task, sector) }
  expect rig.run_many(5) == [500, 700, 900, 100, 300]
}

test "a quiet task can't save up turns" {
  var rig = Rig.new(Settings { budget: 8 })
  busy = rig.add_task()
  quiet = rig.add_task()
  for n in 0..20 { rig.write(busy, 8 * n) }
  _ = rig.run_many(10)
  for n in 0..3 { rig.write(quiet, 1000 + 8 * n) }
  expect rig.run_many(5) == [1000, 80, 1008, 88, 1016]
}

test "a stream of new tasks can't starve an old one" {
  var rig = Rig.new(Settings { budget: 8 })
  elder = rig.add_task()
  for n in 0..2 { rig.write(elder, 8 * n) }
  _ = rig.run()
  _ = rig.run()
  for n in 0..2 { rig.write(elder, 16 + 8 * n) }

  var served = 0
  for n in 0..6 {
    rig.write(rig.add_task(), 1000 + 8 * n)
    if rig.run().task == elder { served += 1 }
  }

  expect served == 2
}

// Three tasks write 8 sectors at a time, this far apart, so that one of them is always ready.
// Returns how many of 40 commands go to a fourth task, which uses its whole budget in each.
fn commands_for_a_steady_task(stride: Int, taking: Duration) -> Int {
  var rig = Rig.new(Settings { budget: 1000, turn_limit: 100ms })
  steady = rig.add_task()
  for n in 0..40 { rig.write(steady, 1000 * n, 1000) }
  for n in 1..=3 { rig.write(rig.add_task(), n * 100_000_000) }

  var commands = 0, previous: Command? = none
  for _ in 0..40 {
    command = rig.start()
    if previous is some(done) and done.task != steady { rig.write(done.task, done.sector + stride) }
    _ = rig.finish(command, taking)
    commands += Int(command.task == steady)
    previous = command
  }

  commands
}

test "tasks that seek pay a whole budget for each turn, and sequential ones don't" {
  expect commands_for_a_steady_task(stride: 1_000_000, taking: 0s) == 10
  expect commands_for_a_steady_task(stride: 8, taking: 0s) == 1
}

test "tasks that are sequential but slow pay for their time" {
  expect commands_for_a_steady_task(stride: 8, taking: 50ms) == 6
}
