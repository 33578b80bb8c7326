// A request is hurried if it's in the way of another task's.
import diskturns { Class, Drive, Operation, Request, Scheduler, Settings }
import random
import ./rig { Rig, full, small, spot }

test "a read doesn't wait for the backlog before the write that it follows" {
  var rig = Rig.new()
  (writer, reader) = (rig.add_task(), rig.add_task())
  rig.write_spots(writer, 0, 10_000, small)
  rig.read(reader, spot(0, 9_999))
  commands = rig.run_up_to(reader)
  expect commands.size == 12 and commands[0].sector == spot(0, 9_999)
  expect rig.results(reader).totals.max_delay == 144ms
}

test "a write doesn't wait for the backlog before the read that it follows" {
  var rig = Rig.new()
  (reader, writer) = (rig.add_task(), rig.add_task())
  rig.read_spots(reader, 0, 1_000, small)
  rig.write(writer, spot(0, 999))
  commands = rig.run_up_to(writer)
  expect commands.size == 12 and commands[0].sector == spot(0, 999)
  expect rig.results(writer).totals.max_delay == 144ms
}

test "a request is in the way through its own task's held requests" {
  var rig = Rig.new()
  (writer, reader) = (rig.add_task(), rig.add_task())
  rig.write_spots(writer, 0, 1_000, small)
  rig.write(writer, spot(0, 999), 16)
  rig.read(reader, spot(0, 999) + 8)
  commands = rig.run_up_to(reader)
  expect commands.size == 12
  expect commands[..2].map(each => (each.sector, each.sectors))
    == [(spot(0, 999), 8), (spot(0, 999), 16)]
}

test "two turns in a row don't both pass over the oldest request" {
  var rig = Rig.new()
  (writer, reader) = (rig.add_task(), rig.add_task())
  rig.write_spots(writer, 0, 100, full)
  for n in [99, 98, 97] { rig.read(reader, spot(0, n)) }

  var sectors = List<Int>()
  while sectors.size < 6 {
    command = rig.run(12ms)
    if command.task != writer { continue }
    expect rig.results(writer).totals.turns == sectors.size
    sectors.push(command.sector)
  }

  expect sectors == [99, 0, 98, 1, 97, 2].map(n => spot(0, n))
}

test "a merged command goes by the first of its requests to come into the way" {
  var rig = Rig.new()
  (writer, reader) = (rig.add_task(), rig.add_task(each(Class.all)))
  rig.write_spots(writer, 0, 3, small)
  (early, late) = each((0, 16), (16, 0))
  for offset in [0, 16] { rig.write(writer, spot(0, 3) + offset) }
  for sector in [spot(0, 2), spot(0, 3) + early, spot(0, 1), spot(0, 3) + late] {
    rig.read(reader, sector)
  }

  rig.write(writer, spot(0, 3) + 8)
  expect rig.run_many(3) == [2, 3, 1].map(n => spot(0, n))
}

test "a held request keeps its place in the way, and a tie goes to the oldest that isn't held" {
  var rig = Rig.new()
  (writer, reader) = (rig.add_task(), rig.add_task(each(Class.all)))
  for n in [0, 2, 2, 3, 1] { rig.write(writer, spot(0, n)) }
  rig.read(reader, spot(0, 1), 200_001)
  rig.read(reader, spot(0, 0))
  expect rig.run_many(5) == [2, 3, 1, 2, 0].map(n => spot(0, n))
}

test "a request that only its own task's follow isn't hurried" {
  var rig = Rig.new()
  (task, _) = (rig.add_task(), rig.add_task())
  rig.write_spots(task, 0, 1_000, small)
  rig.read(task, spot(0, 999))
  expect rig.run_many(1_000, 12ms) == List.filled_by(1_000, n => spot(0, n))
  expect rig.run().operation is :read
}

// Three tasks each queue a backlog, and then a few requests of any tasks crowd into one place. Each
// request fills a turn, so the tasks go round.
test "a request's wait doesn't grow with another task's backlog" (seed: u32) {
  var rng = random.new(seed)
  (unit, backlog) = ([1, 9, 700, 1 << 40][rng.below(4)], 100)
  drive = Drive { sectors: 10_000 * unit }
  var rig = Rig { scheduler: Scheduler.new(drive, Settings { budget: 4 * unit }) }
  others = List.filled_by(3, _ => rig.add_task())
  mine = rig.add_task()
  for n in 0..3 * backlog { rig.write(others[n % 3], (100 + 8 * n) * unit, 4 * unit) }

  crowd = 1 + rng.below(8)
  var my_requests = 0
  for n in 0..=crowd {
    task = if n == crowd or rng.chance(0.2) { mine } else { others[rng.below(3)] }
    operation: Operation = if rng.chance(0.6) { :write } else { :read }
    request = Request { task, operation, sector: rng.below(10) * unit, sectors: 4 * unit }
    rig.scheduler.submit(rig.now, request)
    my_requests += Int(task == mine)
  }

  // At worst the crowd goes one at a time, and each takes two rounds of four turns.
  _ = rig.run_many(2 * 4 * (crowd + 1))
  expect rig.results(mine).totals.requests == my_requests
}

// The writer's newest request is always in the reader's way, and takes a whole turn.
test "endless hurrying neither starves a task's other requests nor wins it a turn" {
  var rig = Rig.new(Settings { budget: 8 }), sectors = List<Int>(), bystander_turns = 0
  (writer, reader, bystander) = (rig.add_task(), rig.add_task(), rig.add_task())
  rig.write_spots(writer, 0, 10, small)
  for n in 0..100 { rig.read(bystander, spot(0, 1_000 + n)) }
  for n in 0..60 {
    rig.write(writer, spot(0, 100 + n))
    rig.read(reader, spot(0, 100 + n))
    command = rig.run()
    if command.task == writer { sectors.push(command.sector) }
    bystander_turns += Int(command.task == bystander)
    expect sectors.size <= bystander_turns + 1
  }

  expect sectors[..20]
    == List.filled_by(20, n => spot(0, if n % 2 == 0 { 100 + n / 2 } else { n / 2 }))
}

test "a hurried request goes next in an open turn, unless that has no room for it" {
  var rig = Rig.new(Settings { budget: 32 })
  (writer, reader) = (rig.add_task(), rig.add_task())
  rig.write_spots(writer, 0, 3, small)
  sectors = each(24, 25)
  rig.write(writer, spot(0, 3), sectors)
  expect rig.run().sector == spot(0, 0)
  rig.read(reader, spot(0, 3))
  expect rig.run().sector == spot(0, 3)
  expect rig.results(writer).totals.turns == Int(sectors == 25)
}

// These crowds bring on the range locks and the index.
test "a crowd is hurried just as far as it's in the way, however large its requests are" {
  (crowd, sectors) = (each(3, 2_000), each(8, 500_000_000))
  var rig = Rig.new()
  (writer, reader) = (rig.add_task(), rig.add_task())
  start = 1_000_000_000
  rig.write_spots(writer, 0, 5_000, small)
  for _ in 0..crowd { rig.write(writer, start, sectors) }
  rig.write(writer, start + 1, sectors)
  rig.write(writer, start, 2)  // The read doesn't have to follow this one.
  rig.read(reader, start + sectors, 1)

  sizes = rig.run_up_to(reader).map(command => (command.sector >= start, command.sectors))
  expect sizes.count(size => size == (true, sectors)) == crowd + 1 and not sizes.has((true, 2))

  // The backlog gets the start of every other turn, and the rest of the crowd's last turn.
  backlog_limit = if sectors == 8 { crowd / 21 + 11 } else { crowd }
  expect sizes.count(((is_in_crowd, _)) => not is_in_crowd) <= backlog_limit
}
