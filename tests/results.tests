import diskturns { Settings }
import ./rig { Rig }

test "results show each task's share and delays" {
  var rig = Rig.new()
  first = rig.add_task()
  second = rig.add_task()
  rig.write(first, 0, 10)
  rig.write(second, 1000, 10)
  rig.now = 2ms
  rig.write(first, 10, 20)
  _ = rig.run(taking: 1ms)
  _ = rig.run(taking: 3ms)

  results = rig.results(first)
  expect results.totals.requests == 2 and results.totals.commands == 1
  expect results.sector_share == 0.75 and results.time_share == 0.25
  expect results.mean_delay == 2ms and results.totals.max_delay == 3ms
  expect rig.results(second).sector_share == 0.25 and rig.results(second).mean_delay == 6ms
}

test "a task that has done nothing has no share, and no mean delay" {
  var rig = Rig.new()
  results = rig.results(rig.add_task())
  expect results.sector_share == 0.0 and results.time_share == 0.0
  expect results.mean_delay is none and results.pause is none and not results.is_sequential
}

test "a task that wastes its turn seeking is charged its whole budget" {
  var rig = Rig.new(Settings { budget: 1000, max_merge: 8 })
  seeker = rig.add_task()
  steady = rig.add_task()
  for n in 0..3 {
    rig.read(seeker, 1_000_000 * (n + 1))
    rig.read(steady, 8 * n)
  }

  _ = rig.run_many(6, taking: 0s)
  expect rig.dispatch() == :idle
  expect rig.results(seeker).totals is diskturns.Totals { wasted_turns: 1, charged: 1000, .. }
  expect rig.results(steady).totals is diskturns.Totals { wasted_turns: 0, charged: 24, .. }
}

test "a task isn't blamed for a seek that another task caused or saved it" {
  var rig = Rig.new()
  task = rig.add_task()
  other = rig.add_task()
  for (who, sector) in [(task, 0), (other, 5000), (task, 8), (other, 9000), (task, 9008)] {
    rig.write(who, sector)
    _ = rig.run()
    expect rig.dispatch() == :idle
  }

  expect rig.results(task).totals.wasted_turns == 0 and rig.results(other).totals.wasted_turns == 1
}
