// Frames don't end on sector boundaries, so a player's reads may each start inside the one before.
import diskturns { Operation, Request, Totals }
import random
import ./rig { Rig, full }

// A lone task submits ten requests that start this far apart. Returns the commands' first sectors,
// once its turn has ended.
fn run_ten(
  operation: Operation,
  stride: Int,
  sectors: Int = 256,
) -> (List<Int>, diskturns.Results) {
  var rig = Rig.new()
  task = rig.add_task()
  for n in 0..10 {
    rig.scheduler.submit(0s, Request { task, operation, sector: stride * n, sectors })
  }

  starts = rig.run_many(10, 12ms)
  expect rig.dispatch() is :idle
  (starts, rig.results(task))
}

test "reads that overlap by up to the longest skip run in order, in a turn that isn't wasted" {
  stride = each(255, 128)
  (starts, results) = run_ten(:read, stride)
  expect starts == List.filled_by(10, n => stride * n) and results.is_sequential
  expect results.totals is Totals { turns: 1, wasted_turns: 0, charged: 15_729, .. }
}

test "reads that overlap by more, or end no further on, aren't sequential" {
  expect not run_ten(:read, 127).1.is_sequential
  expect not run_ten(:read, 0, sectors: 8).1.is_sequential
}

test "of two reads that start just below a sweep, only the first one queued can follow on" {
  (first, second) = each((200, 50), (50, 200))
  var rig = Rig.new()
  task = rig.add_task()
  for (sector, sectors) in [(0, 1_000), (900, first), (900, second), (5_000, 8)] {
    rig.read(task, sector, sectors)
  }

  expect rig.drain().map(command => command.sectors)
    == if first == 200 { [1_000, 200, 8, 50] } else { [1_000, 8, 50, 200] }
}

test "writes that overlap still waste their turn" {
  expect run_ten(:write, 255).1.totals is Totals { turns: 1, wasted_turns: 1, charged: 16_384, .. }
}

test "the disk waits for a player whose reads overlap by a sector" {
  var rig = Rig.new()
  player = rig.add_task()
  for n in 0..7 {
    rig.read(player, 255 * n, 256)
    _ = rig.run(12ms)
    expect rig.dispatch() == if n < 6 { :idle } else { :wait(rig.now + 8ms) }
    rig.now += 500us
  }
}

// The frames have any number of bytes, and each is read in whole blocks of the file system's.
test "a player that reads frame after frame runs in order, and never wastes a turn" (seed: u32) {
  var rng = random.new(seed), rig = Rig.new(), byte = 0
  (player, rival) = (rig.add_task(), rig.add_task())
  (block, longest) = ([1, 8, 128][rng.below(3)], [1_000, 100_000, 3_000_000][rng.below(3)])
  rig.read_spots(rival, 1, rng.below(10), full)
  for tag in 0..50 {
    start = byte / (512 * block) * block
    byte += 2 * 512 * block + rng.below(longest)
    rig.read(player, start, byte.ceil_div(512 * block) * block - start, tag)
  }

  var tags = List<Int>()
  while rig.dispatch() is :run(command) {
    done = rig.finish(command)
    if command.task == player { tags.append(done.map(each => each.request.tag)) }
  }

  expect tags == List.filled_by(50, tag => tag)
  expect rig.results(player).is_sequential and rig.results(player).totals.wasted_turns == 0
}
