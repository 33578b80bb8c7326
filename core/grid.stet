// Finds the unfinished batches that clash with a request, by hashing where they start.
//
// The disk is cut into cells, and each cell has a list of the reads that start there, and another
// of the writes. No batch is larger than a cell, so a search only has to look one cell back. Small
// batches have finer cells of their own, since many of them can crowd into one large cell.
//
// Cells may share a list, and nothing keeps a list short, so each search says how long it took.
part proofs/grid

import ./batch { BatchId, Batches, Links, no_batch }
import ./request { Access, Operation, Sector }

const max_small = 32
const fine_bits = 8

// The fine cells are hashed in rows, so that a search can see at once that a row is empty.
const row_cells = 8
const row_bits = 11
const min_rows = 4

// Writes are also counted by region, so that a read that's far from any needs no search.
const region_bits = 17

const batches_per_row = 8

type HashShift = Int where 32 <= it <= 63
type Bits = Int where 0 <= it <= 63

// Each table has a place for the reads at each hash, and then one for the writes.
pub type Grid {
  small: List<[BatchId; row_cells]>,
  large: List<BatchId>,
  region_writes: List<u32>,  // This has just one place at each hash.
  hash_shift: HashShift,
  large_bits: Bits,
  register: ProofOnly<Register> = proof_only(empty_register()),
}

// A search that finds no blocker has shown that nothing clashes before `end`.
pub data Search { blocker: BatchId = no_batch, end: Sector, steps: Int = 0 }

// Makes a grid of all the batches that there are, with room for any to grow to `max_sectors`.
internal fn Grid.new(max_sectors: Int, edit batches: Batches) -> Grid {
  proved require batches.are_whole(max_sectors)
  claim result.indexes(batches) and batches.contents() == (old batches).contents()
  claim max_sectors <= result.cell_sectors()

  var largest = max_sectors
  for at, batch in batches.all {
    invariant largest >= max_sectors
    invariant every id in 0..at {
      batches.all[id].count == 0 or batches.all[id].sectors() <= largest
    }

    if batch.count > 0 { largest = max(largest, batch.sectors()) }
  }

  hash_bits = max(min_rows - 1, (batches.all.size - 1) / batches_per_row).bit_width()
  var grid = Grid {
    small: List.filled(2 << hash_bits, [no_batch; row_cells]),
    large: List.filled(2 << hash_bits, no_batch),
    region_writes: List.filled(1 << hash_bits, u32(0)),
    hash_shift: 64 - hash_bits,
    large_bits: max(row_bits, (largest - 1).bit_width()),
  }

  for id in 1..batches.all.size {
    invariant grid.is_intact(batches.links()) and batches.contents() == (old batches).contents()
    invariant largest <= grid.cell_sectors()
    invariant every other: BatchId {
      grid.entry(other) == if other < id { batches.access_of(other) } else { none }
    }

    if batches.all[id].count > 0 { grid.add(u32(id), edit batches) }
  }

  grid
}

// Whether a new batch fits in a cell, and leaves the tables sparse. If not, make a new grid.
pub inline fn Grid.has_room_for(self, id: BatchId, sectors: Int) -> Bool {
  claim if result { sectors <= @cell_sectors() }

  (sectors - 1) >> @large_bits == 0 and id < @small.size / 2 * batches_per_row
}

internal inline fn Grid.add(edit self, id: BatchId, edit batches: Batches) {
  proved require @is_intact(batches.links()) and id != no_batch and @entry(id) is none
  proved require batches.access_of(id) is some(added)
    and 0 < added.end - added.start <= @cell_sectors()
  claim @is_intact(batches.links()) and batches.contents() == (old batches).contents()
  claim @has_changed(old self, id, batches.access_of(id))

  access = batches.all[id].access()
  @link(id, access, edit batches)
  if access.operation is :write { @region_writes[@hash(access.start >> region_bits)] += 1 }
}

internal inline fn Grid.remove(edit self, id: BatchId, edit batches: Batches) {
  proved require @is_intact(batches.links())
  proved require @entry(id) is not none and @entry(id) == batches.access_of(id)
  claim @is_intact(batches.links()) and batches.contents() == (old batches).contents()
  claim @has_changed(old self, id, none)

  access = batches.all[id].access()
  @unlink(id, edit batches)
  if access.operation is :write { @region_writes[@hash(access.start >> region_bits)] -= 1 }
}

// If it's plain that no write starts in a read's region or reaches the read from below, returns the
// region's end.
internal inline fn Grid.end_of_quiet_region(self, access: Access) -> Sector? {
  proved require @is_counted() and @is_placed() and access.start < access.end
  claim if result is some(end) {
    end >= access.end and every id: BatchId {
      if @entry(id) is some(other) { not other.clashes_with(:read, access.start, end) }
    }
  }

  region = (access.end - 1) >> region_bits
  lowest_start = ((access.start >> @large_bits) - 1) << @large_bits
  if lowest_start >> region_bits != region or @region_writes[@hash(region)] > 0 { return none }
  end_of_cell(access, region_bits)
}

inline fn Grid.unlink(edit self, id: BatchId, edit batches: Batches) {
  proved require @is_linked(batches.links())
  proved require batches.access_of(id) is some(access) and @filing(id)?.list == @list_for(access)
  claim @is_linked(batches.links()) and batches.contents() == (old batches).contents()
  claim @register == (old @register).with_filing(id, none)

  previous = batches.all[id].previous_in_cell
  next = batches.all[id].next_in_cell
  batches.all[next].previous_in_cell = previous
  if previous == no_batch {
    @head(batches.all[id].access()) = next
  } else {
    batches.all[previous].next_in_cell = next
  }

  @register = proof_only(@register.with_filing(id, none))
}

// Call this just before a batch grows to a new end.
internal inline fn Grid.grow(edit self, id: BatchId, end: Sector, edit batches: Batches) {
  proved require @is_intact(batches.links()) and @entry(id) == batches.access_of(id)
  proved require @entry(id) is some(entry) and entry.end <= end <= entry.start + @cell_sectors()
  claim @is_intact(batches.links()) and batches.contents() == (old batches).contents()
  claim batches.access_of(id) is some(entry) and @has_changed(old self, id, Access { ..entry, end })

  access = batches.all[id].access()
  if access.sectors() <= max_small and end - access.start > max_small {
    @move_to_large(id, end, edit batches)
  } else {
    spec filing = @filing(id) else never
    @register =
      proof_only(@register.with_filing(id, Filing { ..filing, access: Access { ..access, end } }))
  }
}

fn Grid.move_to_large(edit self, id: BatchId, end: Sector, edit batches: Batches) {
  proved require @is_intact(batches.links()) and @entry(id) == batches.access_of(id)
  proved require @entry(id) is some(entry) and entry.end <= end <= entry.start + @cell_sectors()
  claim @is_intact(batches.links()) and batches.contents() == (old batches).contents()
  claim batches.access_of(id) is some(entry) and @has_changed(old self, id, Access { ..entry, end })

  @unlink(id, edit batches)
  @link(id, Access { ..batches.all[id].access(), end }, edit batches)
}

// How many rows a search for a request has to look at, even if they're empty.
pub fn rows_under(access: Access) -> Int { access.sectors() >> row_bits }

// How far a search can go without looking at another row.
pub inline fn row_end(access: Access) -> Sector { end_of_cell(access, row_bits) }

inline fn end_of_cell(access: Access, bits: Bits) -> Sector {
  claim if access.end > 0 and bits < 32 {
    access.end <= result <= (((access.end - 1) >> bits) + 1) << bits
  }

  min((access.end - 1) | ((1 << bits) - 1), Int.max_value() - 1) + 1
}

pub fn is_small(access: Access) -> Bool { access.sectors() <= max_small }

// Looks for a batch that a request of this age has to wait for.
internal inline fn Grid.search(
  self,
  access: Access,
  age: Int,
  end: Sector,
  batches: Batches,
) -> Search {
  proved require @indexes(batches) and access.start < access.end <= end
  claim access.end <= result.end <= end

  // It finds one if there is one, and never holds a request back for nothing.
  claim if result.blocker == no_batch {
    every id: BatchId { not batches.holds_back(id, access, age) }
  } else {
    batches.holds_back(result.blocker, access, age)
  }

  // If no batch clashes with the request, then none clashes with the sectors that it looked ahead
  // to.
  claim if result.blocker == no_batch
      and batches.are_clear(access.operation, access.start, access.end) {
    batches.are_clear(access.operation, access.start, result.end)
  }

  var search = Search { end, steps: rows_under(access) }
  @search_among(:write, access, age, edit search, batches)
  if access.operation is :write and search.blocker == no_batch {
    @search_among(:read, access, age, edit search, batches)
  }

  search
}

inline fn Grid.search_among(
  self,
  operation: Operation,
  access: Access,
  age: Int,
  edit search: Search,
  batches: Batches,
) {
  spec query = Query { access, age, batches }
  proved require @indexes(batches)
  proved require search.blocker == no_batch and access.start < access.end <= search.end
  claim access.end <= search.end <= old search.end and @has_searched(operation, query, search)

  spec end = search.end
  proof large_batches_in_reach(self, access.start, end)
  for cell in (access.start >> @large_bits) - 1..=(search.end - 1) >> @large_bits {
    invariant access.end <= search.end <= end and search.blocker == no_batch
    invariant @has_passed_large(operation, cell, query, search.end)

    proof list_is_whole(self, :large(@place_of(cell, operation)), batches.links())
    if @walk(@large[@place(cell, operation)], access, age, edit search, batches) { return }
  }

  prove @has_passed_large(operation, Int.max_value() + 1, query, search.end)
  spec end_after_large = search.end
  first = (access.start - max_small + 1) >> fine_bits
  last = (search.end - 1) >> fine_bits
  var wanted = u32(255) <<% (first & 7)
  for row in first >> 3..=last >> 3 {
    invariant access.end <= search.end <= end_after_large and search.blocker == no_batch
    invariant @has_passed_small(operation, row, wanted, query, search.end)

    heads = @small[@place(row, operation)]
    var used = cells_in_use(heads) & wanted
    if row == last >> 3 { used &= u32(255) >> (7 - (last & 7)) }
    proof cells_can_be_left_out(self, operation, row, wanted, used, query, search.end)
    while used != 0 {
      invariant access.end <= search.end <= end_after_large and search.blocker == no_batch
      invariant @has_passed_small(operation, row, used, query, search.end)

      proof list_is_whole(
        self,
        :small(@place_of(row, operation), used.trailing_zeros()),
        batches.links(),
      )
      if @walk(heads[used.trailing_zeros()], access, age, edit search, batches) { return }
      used &= used - 1
    }

    wanted = 255
  }
}

// Gives each batch that clashes with this access to `visit`, perhaps more than once. Each cell and
// each batch that it looks at takes a step, and it stops and returns false if those run out.
pub inline fn Grid.visit_clashes(
  self,
  access: Access,
  edit steps: Int,
  batches: Batches,
  visit: fn(BatchId),
) -> Bool {
  for operation in Operation.all {
    if operation is :read and access.operation is :read { continue }
    for cell in (access.start >> @large_bits) - 1..=(access.end - 1) >> @large_bits {
      head = @large[@place(cell, operation)]
      if not visit_list(head, access, edit steps, batches, visit) { return false }
    }

    for cell in (access.start - max_small + 1) >> fine_bits..=(access.end - 1) >> fine_bits {
      head = @small[@place(cell >> 3, operation)][cell & 7]
      if not visit_list(head, access, edit steps, batches, visit) { return false }
    }
  }

  true
}

inline fn visit_list(
  head: BatchId,
  access: Access,
  edit steps: Int,
  batches: Batches,
  visit: fn(BatchId),
) -> Bool {
  var id = head
  while steps > 0 {
    steps -= 1
    if id == no_batch { return true }
    other = batches.all[id]
    if other.start < access.end and access.start < other.end { visit(id) }
    id = other.next_in_cell
  }

  false
}

// Returns a bit for each of a row's lists that isn't empty.
inline fn cells_in_use(heads: [BatchId; row_cells]) -> u32 {
  claim result < 256 and every at in 0..row_cells { has_bit(result, at) == (heads[at] != no_batch) }

  var used = u32(0)
  for at in 0..row_cells {
    used |= if heads[at] != no_batch { u32(1) << at } else { 0 }
  }

  used
}

// Goes through one list, and returns whether it has a blocker.
inline fn Grid.walk(
  self,
  head: BatchId,
  access: Access,
  age: Int,
  edit search: Search,
  batches: Batches,
) -> Bool {
  spec query = Query { access, age, batches }
  proved require @indexes(batches) and (head == no_batch or @is_under(head, head))
  proved require search.blocker == no_batch and access.start < access.end <= search.end
  claim access.end <= search.end <= old search.end and result == (search.blocker != no_batch)
  claim if result {
    @is_under(search.blocker, head) and query.stops_at(search.blocker)
  } else {
    every id: BatchId {
      if @is_under(id, head) { query.can_pass(id, search.end) }
    }
  }

  var id = head
  while id != no_batch {
    invariant access.end <= search.end <= old search.end and search.blocker == no_batch
    invariant id == no_batch or @is_under(id, head)
    invariant every passed: BatchId {
      if @is_under(passed, head) and (id == no_batch or @stamp(passed) > @stamp(id)) {
        query.can_pass(passed, search.end)
      }
    }

    other = batches.all[id]
    start = if other.end > access.start { other.start } else { Int.max_value() }
    if start >= access.end {
      search.end = min(search.end, start)
    } else if not other.is_held or other.age < age {
      search.blocker = id
      return true
    }

    search.steps += 1
    id = other.next_in_cell
  }

  false
}

inline fn Grid.link(edit self, id: BatchId, access: Access, edit batches: Batches) {
  proved require @is_linked(batches.links()) and id != no_batch and @filing(id) is none
  claim @is_linked(batches.links()) and batches.contents() == (old batches).contents()
  claim @register == (old @register).with_filing(id, @filing_for(access, old @register.stamps))

  next = replace(edit @head(access), id)
  batches.all[next].previous_in_cell = id
  batches.all[id].previous_in_cell = no_batch
  batches.all[id].next_in_cell = next
  @register = proof_only(@register.with_filing(id, @filing_for(access, @register.stamps)))
}

inline fn Grid.head(self, access: Access) -> edit BatchId {
  if access.sectors() > max_small {
    @large[@place(access.start >> @large_bits, access.operation)]
  } else {
    @small[@place(access.start >> row_bits, access.operation)][(access.start >> fine_bits) & 7]
  }
}

inline fn Grid.place(self, cell: Int, operation: Operation) -> Int {
  2 * @hash(cell) + Int(operation)
}

// Multiplying by 2^64 over the golden ratio spreads out both neighboring cells and regular strides.
inline fn Grid.hash(self, cell: Int) -> Int {
  claim result == hash_of(cell, @hash_shift)

  Int((u64.wrap(cell) *% 0x9e37_79b9_7f4a_7c15) >> @hash_shift)
}
