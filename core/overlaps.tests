import random { Rng }
import ./order { checked_waiters, outlast_locks, use_up_steps }
import ./way { check_way, outlast_cover, outlast_index, use_up_savings }

// Returns the held requests, once for each place that they wait in, after checking that the three
// records agree with the batches.
pub fn checked_held(overlaps: Overlaps, tasks: Size, batches: Batches) -> List<BatchId> {
  ids = checked_waiters(overlaps.order, batches)
  expect ids.all(id => batches.all[id].is_held)
  var held_reads = copy overlaps.held_reads
  reads = ids.filter(id => batches.all[id].operation is :read).sorted()
  for task in 0..tasks {
    expect held_reads.take_all(task).sorted() == reads.filter(id => batches.all[id].task == task)
  }

  check_way(overlaps.way, batches)
  ids
}

// How likely the locks and the index are to take over from the grid, and to give way again.
pub data Changeovers { to_locks: F64, to_grid: F64, to_index: F64, from_index: F64 }

// Brings on some of those changes at random. The cover goes as often as an index does.
pub fn force_changeovers(edit overlaps: Overlaps, chances: Changeovers, edit rng: Rng) {
  for whose in Whose.all {
    if rng.chance(chances.to_index) { use_up_savings(edit overlaps.way, whose) }
    if rng.chance(chances.from_index) { outlast_index(edit overlaps.way, whose) }
  }

  if rng.chance(chances.from_index) { outlast_cover(edit overlaps.way) }
  if rng.chance(chances.to_locks) { use_up_steps(edit overlaps.order) }
  if rng.chance(chances.to_grid) { outlast_locks(edit overlaps.order) }
}
