// What it means for a grid's lists and counts to be right. Proofs keep a register of where each
// batch was put, and the real links and counts have to agree with it.
part of grid

spec type ListId = large(Int) | small(Int, Int)

// A list is in order of its stamps, from the highest down, so following it can't skip a batch.
// The region is where a write is counted, and is -1 for a read.
spec data Filing { access: Access, list: ListId, region: Int, stamp: Int }

// There's a place here for every possible id.
spec type Register { filings: List<Filing?>, stamps: Int } where filings.size == 1 << 32

spec fn empty_register() -> Register {
  Register { filings: range_list(0, 1 << 32).map(_ => no_filing()), stamps: 0 }
}

spec fn no_filing() -> Filing? { none }

spec fn Register.with_filing(self, id: BatchId, filing: Filing?) -> Register {
  Register { filings: @filings.with_item_at(id, filing), stamps: @stamps + 1 }
}

spec fn Grid.filing(self, id: BatchId) -> Filing? { @register.filings[id] }

// What the grid takes a batch to be, or none if it doesn't have that one.
pub spec fn Grid.entry(self, id: BatchId) -> Access? { @filing(id)?.access }

pub spec fn Grid.cell_sectors(self) -> Int { 1 << @large_bits }

pub spec fn Grid.is_intact(self, links: [Links]) -> Bool {
  opaque

  @is_linked(links) and @is_placed() and @is_counted()
}

// Whether the grid is intact, and has just these batches.
pub spec fn Grid.indexes(self, batches: Batches) -> Bool {
  @is_intact(batches.links()) and every id: BatchId { @entry(id) == batches.access_of(id) }
}

spec fn hash_of(cell: Int, shift: HashShift) -> Int {
  opaque

  Int((u64.wrap(cell) *% 0x9e37_79b9_7f4a_7c15) >> shift)
}

spec fn Grid.place_of(self, cell: Int, operation: Operation) -> Int {
  2 * hash_of(cell, @hash_shift) + Int(operation)
}

spec fn Grid.list_for(self, access: Access) -> ListId {
  if access.end - access.start > max_small {
    :large(@place_of(access.start >> @large_bits, access.operation))
  } else {
    :small(@place_of(access.start >> row_bits, access.operation), (access.start >> fine_bits) & 7)
  }
}

spec fn Grid.region_for(self, access: Access) -> Int {
  if access.operation is :write { hash_of(access.start >> region_bits, @hash_shift) } else { -1 }
}

spec fn Grid.filing_for(self, access: Access, stamp: Int) -> Filing {
  Filing { access, list: @list_for(access), region: @region_for(access), stamp }
}

spec fn Grid.first_in(self, list: ListId) -> BatchId {
  match list {
    :large(place) => if 0 <= place < @large.size { @large[place] } else { no_batch }
    :small(place, cell) => if 0 <= place < @small.size and 0 <= cell < row_cells {
      @small[place][cell]
    } else {
      no_batch
    }
  }
}

// Each batch is in the list for where it starts, and is no larger than a cell.
spec fn Grid.is_placed(self) -> Bool {
  every id: BatchId {
    if @filing(id) is some(filing) {
      filing.list == @list_for(filing.access)
        and filing.region == @region_for(filing.access)
        and 0 < filing.access.end - filing.access.start <= @cell_sectors()
    }
  }
}

spec fn Grid.is_counted(self) -> Bool {
  every region, writes in @region_writes {
    writes == @register.filings.count(filing => filing?.region == region)
  }
}

spec fn Grid.is_linked(self, links: [Links]) -> Bool {
  opaque

  @filing(no_batch) is none
    and (every id: BatchId {
      if @filing(id) is some(filing) { id < links.size and filing.stamp < @register.stamps }
    })
    and (every id: BatchId { @has_neighbors(id, links) })
    and (every list: ListId { @starts_well(list, links) })
    and (every a: BatchId, b: BatchId { @skips_nothing(a, b, links) })
}

spec fn Grid.has_neighbors(self, id: BatchId, links: [Links]) -> Bool {
  filing = @filing(id) else return true
  Links { previous, next } = links.get(id) else return false
  first = @first_in(filing.list)
  first != no_batch
    and @filing(first) is some(head)
    and filing.stamp <= head.stamp
    and (if previous == no_batch {
      first == id
    } else {
      @filing(previous)?.list == filing.list and links.get(previous)?.next == id
    })
    and (if next != no_batch {
      @filing(next) is some(after)
        and after.list == filing.list
        and after.stamp < filing.stamp
        and links.get(next)?.previous == id
    })
}

spec fn Grid.starts_well(self, list: ListId, links: [Links]) -> Bool {
  first = @first_in(list)
  first == no_batch or (@filing(first)?.list == list and links.get(first)?.previous == no_batch)
}

// If b is further down a's list, then the batch after a is no further down than b.
spec fn Grid.skips_nothing(self, a: BatchId, b: BatchId, links: [Links]) -> Bool {
  if @filing(a) is some(upper)
      and @filing(b) is some(lower)
      and a != b
      and upper.list == lower.list
      and lower.stamp <= upper.stamp {
    lower.stamp < upper.stamp
      and links.get(a) is some(link)
      and @filing(link.next) is some(after)
      and lower.stamp <= after.stamp
  }
}

// Whether this is the earlier grid, but for what it has under this id.
pub spec fn Grid.has_changed(self, before: Grid, id: BatchId, entry: Access?) -> Bool {
  @cell_sectors() == before.cell_sectors() and every other: BatchId {
    @entry(other) == if other == id { entry } else { before.entry(other) }
  }
}

// A batch that isn't in the grid may have any links.
pub proof fn only_entries_matter(grid: Grid, before: [Links], after: [Links]) {
  require grid.is_intact(before)
  require every id: BatchId { grid.entry(id) is none or after.get(id) == before.get(id) }
  claim grid.is_intact(after)
}

proof fn empty_grid_is_intact(grid: Grid, links: [Links]) {
  require grid.register == empty_register()
  require every list: ListId { grid.first_in(list) == no_batch }
  require every writes in grid.region_writes { writes == 0 }
  claim grid.is_intact(links)
}
