// A request is hurried if it's in the way of another task's.
import diskturns { Command, Operation, Request, TaskId }
import ./rig { Rig }

fn scattered(n: Int) -> Int { 1_000 + 100_000 * n }

fn Rig.scatter(edit self, task: TaskId, operation: Operation, count: Int, sectors: Int = 8) {
  for n in 0..count {
    @scheduler.submit(@now, Request { task, operation, sector: scattered(n), sectors })
  }
}

// Runs commands of 12 ms, up to and including this task's next one.
fn Rig.run_up_to(edit self, task: TaskId) -> List<Command> {
  var commands = List<Command>()
  while commands.last()?.task != task { commands.push(@run(12ms)) }
  commands
}

test "a read doesn't wait for the backlog before the write that it follows" {
  var rig = Rig.new()
  (writer, reader) = (rig.add_task(), rig.add_task())
  rig.scatter(writer, :write, 10_000)
  rig.read(reader, scattered(9_999))
  commands = rig.run_up_to(reader)
  expect commands.size == 12 and commands[0].sector == scattered(9_999)
  expect rig.results(reader).totals.max_delay == 144ms
}

test "a write doesn't wait for the backlog before the read that it follows" {
  var rig = Rig.new()
  (reader, writer) = (rig.add_task(), rig.add_task())
  rig.scatter(reader, :read, 1_000)
  rig.write(writer, scattered(999))
  commands = rig.run_up_to(writer)
  expect commands.size == 12 and commands[0].sector == scattered(999)
  expect rig.results(writer).totals.max_delay == 144ms
}

test "a request is in the way through its own task's held requests" {
  var rig = Rig.new()
  (writer, reader) = (rig.add_task(), rig.add_task())
  rig.scatter(writer, :write, 1_000)
  rig.write(writer, 99_901_000, 16)
  rig.read(reader, 99_901_008)
  commands = rig.run_up_to(reader)
  expect commands.size == 12
  expect commands[..2].map(each => (each.sector, each.sectors))
    == [(99_901_000, 8), (99_901_000, 16)]
}

test "two turns in a row don't both pass over the oldest request" {
  var rig = Rig.new()
  (writer, reader) = (rig.add_task(), rig.add_task())
  rig.scatter(writer, :write, 100, sectors: 16_384)
  for n in [99, 98, 97] { rig.read(reader, scattered(n)) }

  var sectors = List<Int>()
  while sectors.size < 6 {
    command = rig.run(12ms)
    if command.task != writer { continue }
    expect rig.results(writer).totals.turns == sectors.size
    sectors.push(command.sector)
  }

  expect sectors == [97, 0, 98, 1, 99, 2].map(n => scattered(n))
}

test "a request that only its own task's follow isn't hurried" {
  var rig = Rig.new()
  (task, _) = (rig.add_task(), rig.add_task())
  rig.scatter(task, :write, 1_000)
  rig.read(task, scattered(999))
  expect rig.run_many(1_000, 12ms) == List.filled_by(1_000, n => scattered(n))
  expect rig.run().operation is :read
}
