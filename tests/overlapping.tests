// Frames don't end on sector boundaries, so a player's reads may each start inside the one before.
import diskturns { Operation, Request, Totals }
import ./rig { Rig }

// A lone task submits ten requests that start this far apart. Returns the commands' first sectors,
// once its turn has ended.
fn run_ten(
  operation: Operation,
  stride: Int,
  sectors: Int = 256,
) -> (List<Int>, diskturns.Results) {
  var rig = Rig.new()
  task = rig.add_task()
  for n in 0..10 {
    rig.scheduler.submit(0s, Request { task, operation, sector: stride * n, sectors })
  }

  starts = rig.run_many(10, 12ms)
  expect rig.dispatch() is :idle
  (starts, rig.results(task))
}

test "reads that overlap by up to the longest skip run in order, in a turn that isn't wasted" {
  stride = each(255, 128)
  (starts, results) = run_ten(:read, stride)
  expect starts == List.filled_by(10, n => stride * n) and results.is_sequential
  expect results.totals is Totals { turns: 1, wasted_turns: 0, charged: 15_729, .. }
}

test "reads that overlap by more, or end no further on, aren't sequential" {
  expect not run_ten(:read, 127).1.is_sequential
  expect not run_ten(:read, 0, sectors: 8).1.is_sequential
}

test "writes that overlap still waste their turn" {
  expect run_ten(:write, 255).1.totals is Totals { turns: 1, wasted_turns: 1, charged: 16_384, .. }
}

test "the disk waits for a player whose reads overlap by a sector" {
  var rig = Rig.new()
  player = rig.add_task()
  for n in 0..7 {
    rig.read(player, 255 * n, 256)
    _ = rig.run(12ms)
    expect rig.dispatch() == if n < 6 { :idle } else { :wait(rig.now + 8ms) }
    rig.now += 500us
  }
}
