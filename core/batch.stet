// Stores the unfinished requests, in batches. A batch is one request, or several adjacent ones of
// one task that will run as one command.
part proofs/batch

import ./request { Access, Operation, Sector, Time }

// Both kinds of number are reused once their requests have completed.
pub type BatchId = u32
type PartId = u32

// The first batch and the first part are never used, so 0 can stand for none.
pub const no_batch: BatchId = 0
const no_part: PartId = 0

// With fewer batches than this, the fixed cost of making a record of them is what matters.
const min_rebuild_cost = 128

// A lower number is older. The largest Int is left for a request that's newer than any batch.
type Age = Int where it < Int.max_value()

// Whose way a batch can be in. One that's in an urgent task's way is also in anyone's.
pub type Whose = anyone | urgent

pub data Batch {
  start: Sector,
  end: Sector,
  age: Age,  // It counts from when the batch was submitted, and then from when it was queued.
  task: u32,
  first: PartId,
  last: PartId,
  count: u32,                 // This is 0 in a vacant batch.
  older: BatchId = no_batch,  // These are its neighbors in its task's queue.
  newer: BatchId = no_batch,  // While it's held, they're those in the ring that it waits in.
  previous_in_cell: BatchId = no_batch,
  next_in_cell: BatchId = no_batch,
  ring: BatchId = no_batch,  // The last of the requests that wait for it.
  operation: Operation,
  is_held: Bool = false,
  ways: [Bool; 2] = [false; 2],  // Whose way it's in.
}

// What a batch has to remember of each request.
pub data Part { tag: Int, sectors: Int, submitted: Time }

const blank_part = Part { tag: 0, sectors: 0, submitted: 0s }

const blank_batch = Batch {
  start: 0,
  end: 0,
  age: 0,
  task: 0,
  first: 0,
  last: 0,
  count: 0,
  operation: :read,
}

pub type Batches {
  pub all: List<Batch> = [blank_batch],
  vacant: BatchId = no_batch,  // Vacant batches are linked by `newer`.
  ages: Age = 0,

  // For each way that a batch is in, a number that's lower for those that came into it earlier. A
  // batch has no room for these in its cache line.
  ranks: List<[Int; 2]> = [],
  parts: List<Part> = [blank_part],

  // These links are apart from the parts, so that following them seldom waits for memory.
  next_parts: List<PartId> = [no_part],
  vacant_part: PartId = no_part,
  chains: ProofOnly<Chains> = proof_only(no_chains()),
}

pub fn Batch.access(self) -> Access { Access { operation: @operation, start: @start, end: @end } }

pub fn Batch.sectors(self) -> Int { @end - @start }

pub inline fn Batch.is_in_way(self, whose: Whose) -> Bool { @ways[Int(whose)] }

// Whether it's in use, and nothing holds it back.
pub inline fn Batch.is_free(self) -> Bool { @count > 0 and not @is_held }

// Whether a task's request can be merged onto its end.
pub inline fn Batch.can_take(self, task: u32, access: Access, max_sectors: Int) -> Bool {
  @is_free()
    and @task == task
    and @operation == access.operation
    and @end == access.start
    and access.end - @start <= max_sectors
}

pub fn Batches.new() -> Batches {
  claim result.are_chained() and every id: BatchId { result.content(id) is none }
  claim every request: Stored { result.copies(request) == 0 }

  Batches {}
}

// Makes a batch of one request.
internal inline fn Batches.add(edit self, task: u32, access: Access, part: Part) -> BatchId {
  spec request = stored(task, access, part)
  proved require @are_chained() and part.sectors == access.sectors()
  claim @are_chained() and @have_gained(old self, request)
  claim @has_changed(old self, result) and @keeps_links(old self)
  claim result != no_batch and (old self).content(result) is none
  claim @content(result) is some(Content { count: 1, held_since: none, .. })
    and @access_of(result) == access
  claim @all[result].task == task and @all[result].age == @ages > old @ages

  first = @add_part(part)
  Access { operation, start, end } = access
  if @vacant == no_batch { @make_vacant_batch() }
  id = @vacant
  if @all[id].count > 0 { panic("a vacant batch has no requests") }
  @vacant = @all[id].newer
  @all[id] = Batch { start, end, age: @next_age(), task, first, last: first, count: 1, operation }
  @chains = proof_only(@chains.with_chain(id, [first], [request]))
  id
}

// Whether `add` can reuse a batch and a part, so that no list has to grow.
pub fn Batches.has_spare(self) -> Bool { @vacant != no_batch and @vacant_part != no_part }

// Roughly what it costs to make a grid, the locks, an index or a cover, counted in batches.
pub fn Batches.rebuild_cost(self) -> Size { max(@all.size, min_rebuild_cost) }

pub fn Batches.next_age(edit self) -> Age {
  @ages += 1
  @ages
}

// Only ask this of a batch that's in that way.
pub inline fn Batches.rank(self, id: BatchId, whose: Whose) -> Int { @ranks[id][Int(whose)] }

pub inline fn Batches.set_rank(edit self, id: BatchId, whose: Whose, rank: Int) {
  if id >= @ranks.size { @ranks.grow_to(Int(id) + 1, [0; 2]) }
  @ranks[id][Int(whose)] = rank
}

// Adds a request at the end of a batch.
internal inline fn Batches.append(edit self, id: BatchId, part: Part) {
  spec was = (old @all)[id]
  spec request = Stored { task: was.task, operation: was.operation, sector: was.end, part }
  proved require @are_chained() and @content(id) is not none
  claim @are_chained() and @have_gained(old self, request)
  claim @has_changed(old self, id) and @links() == (old self).links()
  claim @has_grown(old self, id, was.end + part.sectors)

  last = @add_part(part)
  edit batch = @all[id]
  @next_parts[batch.last] = last
  batch.end += part.sectors
  batch.last = last
  batch.count += 1
  @chains = proof_only(@chains.extended(id, [last], [request]))
}

// Moves the upper batch's requests to the end of the lower, and forgets the upper.
internal fn Batches.join(edit self, lower: BatchId, upper: BatchId) {
  proved require @are_chained() and lower != upper
  proved require @content(lower) is some(a)
    and @content(upper) is some(b)
    and a.ends.task == b.ends.task
    and a.access.operation == b.access.operation
    and a.access.end == b.access.start
  claim @are_chained() and @have_kept(old self) and @links() == (old self).links()
  claim @content(upper) is none and @has_grown(old self, lower, (old @all)[upper].end)
  claim every id: BatchId {
    id == lower or id == upper or @content(id) == (old self).content(id)
  }

  for whose in Whose.all {
    if @all[upper].is_in_way(whose) { @share_way(lower, @rank(upper, whose), whose) }
  }

  Batch { end, first, last, count, .. } = @all[upper]
  edit batch = @all[lower]
  @next_parts[batch.last] = first
  batch.end = end
  batch.last = last
  batch.count += count
  @vacate(upper)
  spec joined = @chains.extended(lower, @chains.parts[upper], @chains.requests[upper])
  @chains = proof_only(joined.with_chain(upper, [], []))
}

// Returns something for each request, in the order of their sectors. `make` is given its first.
internal inline fn Batches.map<T>(self, id: BatchId, make: fn(Int, Part) -> T) -> List<T> {
  spec requests = @requests_in(id)
  proved require @are_chained()
  claim result.size == requests.size == @all[id].count
  claim every at, request in requests { identical(result[at], make(request.sector, request.part)) }

  prove @is_chained(id)
  var part = @all[id].first, sector = @all[id].start
  List.filled_by(@all[id].count, at => {
    invariant at == requests.size
      or (part == @chains.parts[id][at] and sector == requests[at].sector)

    prove @parts.get(part) == requests[at].part
    made = make(sector, @parts[part])
    sector += @parts[part].sectors
    part = @next_parts[part]
    made
  })
}

// Forgets a batch and its requests.
internal inline fn Batches.remove(edit self, id: BatchId) {
  proved require @are_chained() and @content(id) is not none
  claim @are_chained() and @have_lost(old self, id)
  claim @content(id) is none and @has_changed(old self, id) and @links() == (old self).links()

  @next_parts[@all[id].last] = @vacant_part
  @vacant_part = @all[id].first
  @vacate(id)
  spec vacant = @chains.parts[id] + @chains.parts[no_batch]
  @chains = proof_only(@chains.with_chain(id, [], []).with_vacant(vacant))
}

// A merged batch is in each way that any of its requests is, and ranks with the earliest.
fn Batches.share_way(edit self, id: BatchId, rank: Int, whose: Whose) {
  claim @are_as(old self)

  if @all[id].is_in_way(whose) and @rank(id, whose) < rank { return }
  @all[id].ways[Int(whose)] = true
  @set_rank(id, whose, rank)
}

inline fn Batches.vacate(edit self, id: BatchId) {
  @all[id].count = 0
  @all[id].newer = @vacant
  @vacant = id
}

inline fn Batches.add_part(edit self, part: Part) -> PartId {
  proved require @are_chained()
  claim @are_chained() and @chains.requests == old @chains.requests
  claim 0 < result < @parts.size and @parts[result] == part
  claim every chain in @chains.parts { not chain.has(result) }

  if @vacant_part == no_part { @make_vacant_part() }
  id = @vacant_part
  @vacant_part = @next_parts[id]
  @parts[id] = part
  @chains = proof_only(@chains.with_vacant(@chains.parts[no_batch][1..]))
  id
}

fn Batches.make_vacant_batch(edit self) {
  @vacant = u32(@all.size)  // There are no more batches than parts.
  @all.push(blank_batch)
}

fn Batches.make_vacant_part(edit self) {
  proved require @are_chained() and @vacant_part == no_part
  claim @are_chained() and @chains.requests == old @chains.requests and @vacant_part != no_part

  @vacant_part = u32.of(@parts.size) else panic("fewer than 2^32 requests are unfinished")
  @parts.push(blank_part)
  @next_parts.push(no_part)
  @chains = proof_only(@chains.with_vacant([@vacant_part]))
}
