// An ordinary task borrows turns from the urgent line, for its requests in an urgent task's way.
import diskturns { Drive, Operation, Request, Scheduler, Settings, Totals }
import random
import ./rig { Rig, full, small, spot }

test "a viewer doesn't wait for sixteen tasks, and the recorder keeps its place behind them" {
  var rig = Rig.new()
  rig.add_busy_tasks(16)
  (a, p) = (rig.add_task(), rig.add_task(:urgent))
  rig.write_spots(a, 0, 1_000, small)
  rig.read(p, spot(0, 999))
  expect rig.run_up_to(p).map(command => (command.task, command.sector))
    == [(a, spot(0, 999)), (p, spot(0, 999))]
  expect rig.results(p).totals.max_delay == 24ms
  expect rig.results(a).totals
    is Totals { turns: 1, borrowed_turns: 1, charged: 1_573, borrowed_charge: 1_573, .. }

  commands = rig.run_up_to(a)
  expect 2 + commands.size == 19 and commands.last()?.sector == spot(0, 0)
}

test "a request is in an urgent task's way through another task's held one" {
  var rig = Rig.new()
  (a, b, p) = (rig.add_task(), rig.add_task(), rig.add_task(:urgent))
  rig.write_spots(a, 0, 1_000, small)
  last = spot(0, 999)
  rig.write(b, last, 16)
  rig.read(p, last + 8)
  expect rig.run_up_to(p).map(command => (command.task, command.sector))
    == [(a, last), (b, last), (p, last + 8)]
  expect rig.results(p).totals.max_delay == 36ms
}

test "a borrowed turn runs just what's in an urgent way, as it came in, with what it's merged with" {
  var rig = Rig.new()
  (a, b, p) = (rig.add_task(), rig.add_task(), rig.add_task(:urgent))
  for n in [0, 1, 4, 3, 2] { rig.write(a, spot(0, n)) }
  rig.write(a, spot(0, 2) + small)
  for n in [1, 4] { rig.read(b, spot(0, n)) }
  for n in [2, 4] { rig.read(p, spot(0, n)) }
  commands = rig.run_up_to(p)
  expect commands[..commands.size - 1].map(command => (command.sector, command.sectors))
    == [(spot(0, 2), 16), (spot(0, 4), 8)]
}

test "a borrowed turn ends when it has no room, and counts as urgent for the lead" {
  var rig = Rig.new()
  (b, a, p) = (rig.add_task(), rig.add_task(), rig.add_task(:urgent))
  rig.read_spots(b, 1, 10, full)
  rig.write_spots(a, 0, 20, full)
  rig.read(p, spot(0, 10), 1_000_000)
  expect rig.run_named(8, [a, b], "AB") == "AAABAAAA"
  _ = rig.run(12ms)

  // The eighth of those was A's own turn.
  expect rig.results(a).totals is Totals { turns: 7, borrowed_turns: 6, .. }
}

test "a borrowed turn isn't one of two in a row that pass over the oldest request" {
  var rig = Rig.new()
  (a, b, p) = (rig.add_task(), rig.add_task(), rig.add_task(:urgent))
  rig.write_spots(a, 0, 10, full)
  for n in [7, 8] { rig.read(b, spot(0, n)) }

  var sectors = List<Int>()
  for n in [9, 6, 5] {
    rig.read(p, spot(0, n))
    for _ in 0..2 {
      sectors.push(rig.run_up_to(a).last()?.sector else panic("it ran"))
    }
  }

  expect sectors == [9, 7, 6, 0, 5, 8].map(n => spot(0, n))
}

test "the disk doesn't wait in a borrowed turn" {
  var rig = Rig.new()
  (reader, p) = (rig.add_task(), rig.add_task(:urgent))
  rig.train(reader)
  :wait(until) = rig.dispatch() else panic("the disk waits in an ordinary turn")
  expect rig.scheduler.dispatch(until) is :idle
  rig.now = until
  rig.read(reader, small * 10)
  rig.write(p, small * 10)
  expect rig.run_named(2, [reader, p], "AP") == "AP"
  expect rig.results(reader).totals.borrowed_turns == 1
}

test "a task leaves a line when a turn from the other has run all that it had" {
  is_borrowed = each(false, true)
  var rig = Rig.new(Settings { ratio: 1 })
  (a, p) = (rig.add_task(), rig.add_task(:urgent))
  if not is_borrowed { rig.read(p, spot(1, 0), full) }
  rig.write(a, 0)
  rig.read(p, 0)
  if not is_borrowed { expect rig.run(12ms).task == p }
  expect rig.run_named(2, [a, p], "AP") == "AP" and rig.dispatch() is :idle
  expect rig.results(a).totals.turns == 1
  expect rig.results(a).totals.borrowed_turns == Int(is_borrowed)
}

test "an urgent recorder serves an urgent viewer before an ordinary copier's backlog" {
  var rig = Rig.new()
  (copier, p, q) = (rig.add_task(), rig.add_task(:urgent), rig.add_task(:urgent))
  rig.write_spots(q, 0, 1_000, small)
  rig.read_spots(copier, 0, each(0, 10, 999), small)
  rig.read(p, spot(0, 999))
  commands = rig.run_up_to(p)
  expect commands.size == 12 and commands[0].sector == spot(0, 999)
}

// Ordinary tasks queue backlogs, many of them in each other's way, and the disk runs for a while.
// Then a few requests of any tasks crowd into one place. Each request fills a turn.
test "an urgent request's wait doesn't grow with the ordinary tasks or their backlogs" (seed: u32) {
  var rng = random.new(seed)
  (unit, ratio) = ([1, 9, 700, 1 << 40][rng.below(4)], [1, 3, 100][rng.below(3)])
  drive = Drive { sectors: 10_000 * unit }
  var rig = Rig { scheduler: Scheduler.new(drive, Settings { budget: 4 * unit, ratio }) }
  others = List.filled_by([2, 10, 200][rng.below(3)], _ => rig.add_task())
  mine = rig.add_task(:urgent)
  for n in 0..600 {
    rig.write(others[n % others.size], (100 + 8 * rng.below(400)) * unit, 4 * unit)
  }

  _ = rig.run_many(rng.below(20))

  crowd = 1 + rng.below(8)
  var my_requests = 0
  for n in 0..=crowd {
    is_mine = n == crowd or rng.chance(0.2)
    task = if is_mine { mine } else { others[rng.below(others.size)] }
    operation: Operation = if rng.chance(0.6) { :write } else { :read }
    request = Request { task, operation, sector: rng.below(10) * unit, sectors: 4 * unit }
    rig.scheduler.submit(rig.now, request)
    my_requests += Int(is_mine)
  }

  // At worst all of the crowd goes first, and the ordinary line has the turns that it's due.
  _ = rig.run_many(crowd + 1 + crowd / ratio)
  expect rig.results(mine).totals.requests == my_requests
}

// Each new borrower could otherwise go first, and keep the player waiting for ever.
test "a stream of new borrowers doesn't starve an urgent task" {
  var rig = Rig.new(Settings { ratio: 100 })
  (player, viewer) = (rig.add_task(:urgent), rig.add_task(:urgent))
  rig.read_spots(player, 0, 100, full)
  for n in 0..60 {
    rig.write(rig.add_task(), spot(1, n), full)
    rig.read(viewer, spot(1, n))
    _ = rig.run(12ms)
  }

  expect rig.results(player).totals.requests >= 4
}
