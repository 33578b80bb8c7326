import ./batch { checked_batches }

// Checks that the lists hold each batch once, in its own cell, and that the counts of writes are
// exact. One that's too high gives no wrong answer, but costs every read nearby a search.
pub fn check_grid(grid: Grid, batches: Batches) {
  var listed = List<BatchId>(), writes = List.filled(grid.region_writes.size, u32(0))
  for head in grid.small.flat_map(row => copy row[..]) + grid.large {
    var id = head, previous = no_batch
    while id != no_batch {
      batch = batches.all[id]
      expect batch.previous_in_cell == previous and grid.head(batch.access()) == head
      expect (batch.sectors() - 1) >> grid.large_bits == 0
      if batch.operation is :write { writes[grid.hash(batch.start >> region_bits)] += 1 }
      listed.push(id)
      (previous, id) = (id, batch.next_in_cell)
    }
  }

  expect listed.sorted() == checked_batches(batches) and writes == grid.region_writes
}
