// What it means for a grid's lists and counts to be right. Proofs keep a register of where each
// batch was put, and the real links and counts have to agree with it.
part of grid

spec type ListId = large(Int) | small(Int, Int)

// A list is in order of its stamps, from the highest down, so following it can't skip a batch.
// The region is where a write is counted, and is -1 for a read.
spec data Filing { access: Access, list: ListId, region: Int, stamp: Int }

// There's a place here for every possible id.
spec type Register { filings: List<Filing?>, stamps: Int } where filings.size == 1 << 32

spec fn empty_register() -> Register {
  Register { filings: range_list(0, 1 << 32).map(_ => no_filing()), stamps: 0 }
}

spec fn no_filing() -> Filing? { none }

spec fn Register.with_filing(self, id: BatchId, filing: Filing?) -> Register {
  Register { filings: @filings.with_item_at(id, filing), stamps: @stamps + 1 }
}

spec fn Grid.filing(self, id: BatchId) -> Filing? { @register.filings[id] }

spec fn Grid.stamp(self, id: BatchId) -> Int { @filing(id)?.stamp else 0 }

// What the grid takes a batch to be, or none if it doesn't have that one.
pub spec fn Grid.entry(self, id: BatchId) -> Access? { @filing(id)?.access }

pub spec fn Grid.cell_sectors(self) -> Int { 1 << @large_bits }

pub spec fn Grid.is_intact(self, links: [Links]) -> Bool {
  opaque

  claim if result { @is_placed() and @is_counted() }

  @is_linked(links) and @is_placed() and @is_counted()
}

// Whether the grid is intact, and has just these batches.
pub spec fn Grid.indexes(self, batches: Batches) -> Bool {
  @is_intact(batches.links()) and every id: BatchId { @entry(id) == batches.access_of(id) }
}

spec fn hash_of(cell: Int, shift: HashShift) -> Int {
  opaque

  Int((u64.wrap(cell) *% 0x9e37_79b9_7f4a_7c15) >> shift)
}

spec fn Grid.place_of(self, cell: Int, operation: Operation) -> Int {
  2 * hash_of(cell, @hash_shift) + Int(operation)
}

spec fn Grid.list_for(self, access: Access) -> ListId {
  if access.end - access.start > max_small {
    :large(@place_of(access.start >> @large_bits, access.operation))
  } else {
    :small(@place_of(access.start >> row_bits, access.operation), (access.start >> fine_bits) & 7)
  }
}

spec fn Grid.region_for(self, access: Access) -> Int {
  if access.operation is :write { hash_of(access.start >> region_bits, @hash_shift) } else { -1 }
}

spec fn Grid.filing_for(self, access: Access, stamp: Int) -> Filing {
  Filing { access, list: @list_for(access), region: @region_for(access), stamp }
}

spec fn Grid.first_in(self, list: ListId) -> BatchId {
  match list {
    :large(place) => if 0 <= place < @large.size { @large[place] } else { no_batch }
    :small(place, cell) => if 0 <= place < @small.size and 0 <= cell < row_cells {
      @small[place][cell]
    } else {
      no_batch
    }
  }
}

// Each batch is in the list for where it starts, and is no larger than a cell.
spec fn Grid.is_placed(self) -> Bool {
  opaque

  every id: BatchId {
    if @filing(id) is some(filing) {
      filing.list == @list_for(filing.access)
        and filing.region == @region_for(filing.access)
        and 0 < filing.access.end - filing.access.start <= @cell_sectors()
    }
  }
}

spec fn Grid.is_counted(self) -> Bool {
  opaque

  every region, writes in @region_writes {
    writes == @register.filings.count(filing => filing?.region == region)
  }
}

spec fn Grid.is_linked(self, links: [Links]) -> Bool {
  opaque

  @filing(no_batch) is none
    and (every id: BatchId {
      if @filing(id) is some(filing) { id < links.size and filing.stamp < @register.stamps }
    })
    and (every id: BatchId { @has_neighbors(id, links) })
    and (every list: ListId { @starts_well(list, links) })
    and (every a: BatchId, b: BatchId { @skips_nothing(a, b, links) })
}

spec fn Grid.has_neighbors(self, id: BatchId, links: [Links]) -> Bool {
  filing = @filing(id) else return true
  Links { previous, next } = links.get(id) else return false
  first = @first_in(filing.list)
  first != no_batch
    and @filing(first) is some(head)
    and filing.stamp <= head.stamp
    and (if previous == no_batch {
      first == id
    } else {
      @filing(previous)?.list == filing.list and links.get(previous)?.next == id
    })
    and (if next != no_batch {
      @filing(next) is some(after)
        and after.list == filing.list
        and after.stamp < filing.stamp
        and links.get(next)?.previous == id
    })
}

spec fn Grid.starts_well(self, list: ListId, links: [Links]) -> Bool {
  first = @first_in(list)
  first == no_batch or (@filing(first)?.list == list and links.get(first)?.previous == no_batch)
}

// If b is further down a's list, then the batch after a is no further down than b.
spec fn Grid.skips_nothing(self, a: BatchId, b: BatchId, links: [Links]) -> Bool {
  if @filing(a) is some(upper)
      and @filing(b) is some(lower)
      and a != b
      and upper.list == lower.list
      and lower.stamp <= upper.stamp {
    lower.stamp < upper.stamp
      and links.get(a) is some(link)
      and @filing(link.next) is some(after)
      and lower.stamp <= after.stamp
  }
}

// Whether this is the earlier grid, but for what it has under this id.
pub spec fn Grid.has_changed(self, before: Grid, id: BatchId, entry: Access?) -> Bool {
  @cell_sectors() == before.cell_sectors() and every other: BatchId {
    @entry(other) == if other == id { entry } else { before.entry(other) }
  }
}

// A batch that isn't in the grid may have any links.
pub proof fn only_entries_matter(grid: Grid, before: [Links], after: [Links]) {
  require grid.is_intact(before)
  require every id: BatchId { grid.entry(id) is none or after.get(id) == before.get(id) }
  claim grid.is_intact(after)
}

spec data Query { access: Access, age: Int, batches: Batches }

// A search can pass over a batch that's outside the span that it reports as clear, or is a later
// request that overlaps its own.
spec fn Query.can_pass(self, id: BatchId, end: Int) -> Bool {
  @batches.all.get(id) is some(other)
    and (other.end <= @access.start
      or other.start >= end
      or (other.start < @access.end and other.is_held and other.age >= @age))
}

spec fn Query.stops_at(self, id: BatchId) -> Bool {
  @batches.access_of(id) is some(other)
    and other.meets(@access.start, @access.end)
    and (not @batches.all[id].is_held or @batches.all[id].age < @age)
}

// Whether a batch is in the list that has this head.
spec fn Grid.is_under(self, id: BatchId, head: BatchId) -> Bool {
  @filing(id) is some(filing) and @first_in(filing.list) == head
}

// Whether a search has passed each large batch that starts before this cell.
spec fn Grid.has_passed_large(
  self,
  operation: Operation,
  cell: Int,
  query: Query,
  end: Int,
) -> Bool {
  every id: BatchId {
    if @entry(id) is some(other)
        and other.operation == operation
        and other.end - other.start > max_small {
      other.start >> @large_bits >= cell or query.can_pass(id, end)
    }
  }
}

// Whether it has passed each small batch that starts before this row, or in it but not in one of
// the cells that are left.
spec fn Grid.has_passed_small(
  self,
  operation: Operation,
  row: Int,
  left: u32,
  query: Query,
  end: Int,
) -> Bool {
  every id: BatchId {
    if @entry(id) is some(other)
        and other.operation == operation
        and other.end - other.start <= max_small {
      other.start >> row_bits > row
        or (other.start >> row_bits == row and has_bit(left, (other.start >> fine_bits) & 7))
        or query.can_pass(id, end)
    }
  }
}

spec fn Grid.has_searched(self, operation: Operation, query: Query, search: Search) -> Bool {
  if search.blocker == no_batch {
    every id: BatchId {
      if @entry(id)?.operation == operation { query.can_pass(id, search.end) }
    }
  } else {
    @entry(search.blocker)?.operation == operation and query.stops_at(search.blocker)
  }
}

// A search has to look one cell back, and no further, since no batch is larger than a cell.
proof fn large_batches_in_reach(grid: Grid, start: Sector, end: Sector) {
  spec bits = grid.large_bits

  require grid.is_placed()

  claim every id: BatchId {
    if grid.entry(id) is some(other) {
      (other.end <= start or other.start >> bits >= (start >> bits) - 1)
        and (other.start >= end or other.start >> bits <= (end - 1) >> bits)
    }
  }
}

// The batches under a list's head are just those that belong in that list.
proof fn list_is_whole(grid: Grid, list: ListId, links: [Links]) {
  spec head = grid.first_in(list)

  require grid.is_intact(links)

  claim head == no_batch or grid.is_under(head, head)
  claim every id: BatchId {
    grid.is_under(id, head) == (grid.entry(id) is some(access) and grid.list_for(access) == list)
  }

  prove grid.is_linked(links) and grid.starts_well(list, links)
}

// A search can leave out the cells of a row that are empty, or that start after its end.
proof fn cells_can_be_left_out(
  grid: Grid,
  operation: Operation,
  row: Int,
  wanted: u32,
  used: u32,
  query: Query,
  end: Int,
) {
  require grid.indexes(query.batches) and grid.has_passed_small(operation, row, wanted, query, end)
  require Int.min_value() <= row <= Int.max_value()
  require every cell in 0..row_cells {
    is_empty = grid.first_in(:small(grid.place_of(row, operation), cell)) == no_batch
    is_empty
      or (8 * row + cell) << fine_bits >= end
      or not has_bit(wanted, cell)
      or has_bit(used, cell)
  }

  claim grid.has_passed_small(operation, row, used, query, end)

  prove every id: BatchId {
    if grid.entry(id) is some(access) { grid.first_in(grid.list_for(access)) != no_batch }
  }
}
