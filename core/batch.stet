// Stores the unfinished requests, in batches. A batch is one request, or several adjacent ones of
// one task that will run as one command.
import ./request { Access, Operation, Sector, Time }

// Both kinds of number are reused once their requests have completed.
pub type BatchId = u32
type PartId = u32

// The first batch and the first part are never used, so 0 can stand for none.
pub const no_batch: BatchId = 0
const no_part: PartId = 0

// A lower number is older. The largest Int is left for a request that's newer than any batch.
type Age = Int where it < Int.max_value()

pub data Batch {
  start: Sector,
  end: Sector,
  age: Age,  // It counts from when the batch was submitted, and then from when it was queued.
  task: u32,
  first: PartId,
  last: PartId,
  count: u32,                 // This is 0 in a vacant batch.
  older: BatchId = no_batch,  // These are its neighbors in its task's queue.
  newer: BatchId = no_batch,  // While it's held, this is the next in the line that it waits in.
  previous_in_cell: BatchId = no_batch,
  next_in_cell: BatchId = no_batch,
  line: BatchId = no_batch,  // The last of the requests that wait for it.
  operation: Operation,
  is_held: Bool = false,
}

// What a batch has to remember of each request.
pub data Part { tag: Int, sectors: Int, submitted: Time }

const blank_part = Part { tag: 0, sectors: 0, submitted: 0s }

const blank_batch = Batch {
  start: 0,
  end: 0,
  age: 0,
  task: 0,
  first: 0,
  last: 0,
  count: 0,
  operation: :read,
}

pub type Batches {
  pub all: List<Batch> = [blank_batch],
  vacant: BatchId = no_batch,  // Vacant batches are linked by `newer`.
  ages: Age = 0,
  parts: List<Part> = [blank_part],

  // These links are apart from the parts, so that following them seldom waits for memory.
  next_parts: List<PartId> = [no_part],
  vacant_part: PartId = no_part,
}

pub fn Batch.access(self) -> Access { Access { operation: @operation, start: @start, end: @end } }

pub fn Batch.sectors(self) -> Int { @end - @start }

// Whether it's in use, and nothing holds it back.
pub inline fn Batch.is_free(self) -> Bool { @count > 0 and not @is_held }

// Whether these sectors can be merged onto its end.
pub inline fn Batch.can_take(self, access: Access, max_sectors: Int) -> Bool {
  @is_free()
    and @operation == access.operation
    and @end == access.start
    and access.end - @start <= max_sectors
}

pub fn Batches.new() -> Batches { Batches {} }

// Makes a batch of one request.
pub inline fn Batches.add(edit self, task: u32, access: Access, part: Part) -> BatchId {
  first = @add_part(part)
  Access { operation, start, end } = access
  if @vacant == no_batch { @make_vacant_batch() }
  id = @vacant
  if @all[id].count > 0 { panic("a vacant batch has no requests") }
  @vacant = @all[id].newer
  @all[id] = Batch { start, end, age: @next_age(), task, first, last: first, count: 1, operation }
  id
}

// Whether `add` can reuse a batch and a part, so that no list has to grow.
pub fn Batches.has_spare(self) -> Bool { @vacant != no_batch and @vacant_part != no_part }

pub fn Batches.next_age(edit self) -> Age {
  @ages += 1
  @ages
}

// Adds a request at the end of a batch.
pub inline fn Batches.append(edit self, id: BatchId, part: Part) {
  last = @add_part(part)
  edit batch = @all[id]
  @next_parts[batch.last] = last
  batch.end += part.sectors
  batch.last = last
  batch.count += 1
}

// Moves the upper batch's requests to the end of the lower, and forgets the upper.
pub fn Batches.join(edit self, lower: BatchId, upper: BatchId) {
  Batch { end, first, last, count, .. } = @all[upper]
  edit batch = @all[lower]
  @next_parts[batch.last] = first
  batch.end = end
  batch.last = last
  batch.count += count
  @vacate(upper)
}

// Returns something for each request, in the order of their sectors. `make` is given its first.
pub inline fn Batches.map<T>(self, id: BatchId, make: fn(Int, Part) -> T) -> List<T> {
  var part = @all[id].first, sector = @all[id].start
  List.filled_by(@all[id].count, _ => {
    made = make(sector, @parts[part])
    sector += @parts[part].sectors
    part = @next_parts[part]
    made
  })
}

// Forgets a batch and its requests.
pub inline fn Batches.remove(edit self, id: BatchId) {
  @next_parts[@all[id].last] = @vacant_part
  @vacant_part = @all[id].first
  @vacate(id)
}

inline fn Batches.vacate(edit self, id: BatchId) {
  @all[id].count = 0
  @all[id].newer = @vacant
  @vacant = id
}

inline fn Batches.add_part(edit self, part: Part) -> PartId {
  if @vacant_part == no_part { @make_vacant_part() }
  id = @vacant_part
  @vacant_part = @next_parts[id]
  @parts[id] = part
  id
}

fn Batches.make_vacant_batch(edit self) {
  @vacant = u32(@all.size)  // There are no more batches than parts.
  @all.push(blank_batch)
}

fn Batches.make_vacant_part(edit self) {
  @vacant_part = u32.of(@parts.size) else panic("fewer than 2^32 requests are unfinished")
  @parts.push(blank_part)
  @next_parts.push(no_part)
}

// A batch's place in the grid, and what it holds. Proofs look at these apart from the other fields,
// so that a change to a queue or a line plainly leaves them alone.
pub spec data Links { previous: BatchId, next: BatchId }
pub spec data Content { access: Access, count: Int, held_since: Int? }

pub spec fn Batches.links(self) -> [Links] {
  @all.map(batch => Links { previous: batch.previous_in_cell, next: batch.next_in_cell })
}

pub spec fn Batches.contents(self) -> [Content?] { @all.map(batch => content_of(batch)) }

pub spec fn content_of(batch: Batch) -> Content? {
  if batch.count == 0 { return none }
  Content {
    access: Access { operation: batch.operation, start: batch.start, end: batch.end },
    count: batch.count,
    held_since: if batch.is_held { batch.age } else { none },
  }
}

// What a batch holds, or none if it's vacant.
pub spec fn Batches.content(self, id: BatchId) -> Content? {
  if id < @contents().size { @contents()[id] } else { none }
}

pub spec fn Batches.access_of(self, id: BatchId) -> Access? { @content(id)?.access }

pub spec fn Batches.is_held(self, id: BatchId) -> Bool {
  @content(id) is some(content) and content.held_since is not none
}

pub spec fn Batches.newest_age(self) -> Int { @ages }

// Whether these differ from the earlier batches only in their queues and lines.
pub spec fn Batches.are_as(self, before: Batches) -> Bool {
  @links() == before.links() and @contents() == before.contents() and @ages == before.ages
}

// The first batch is never used, no batch is empty, and a merged one keeps to the limit.
pub spec fn Batches.are_whole(self, max_sectors: Int) -> Bool {
  @contents().size > 0 and @content(no_batch) is none and every id: BatchId {
    if @content(id) is some(Content { access, count, held_since }) {
      access.start < access.end
        and (count == 1 or access.end - access.start <= max_sectors)
        and (held_since else @ages) <= @ages
    }
  }
}

// Whether no batch would clash with a request for these sectors.
pub spec fn Batches.are_clear(self, operation: Operation, start: Int, end: Int) -> Bool {
  every id: BatchId {
    if @access_of(id) is some(other) { not other.clashes_with(operation, start, end) }
  }
}

// Whether a request of this age has to wait for this batch. A free batch must have come first, or
// it would be waiting itself.
pub spec fn Batches.holds_back(self, id: BatchId, access: Access, age: Int) -> Bool {
  @content(id) is some(other)
    and other.access.clashes_with(access.operation, access.start, access.end)
    and if other.held_since is some(since) { since < age }
}

// Whether this is a held request that nothing holds back any more.
pub spec fn Batches.may_free(self, id: BatchId) -> Bool {
  @content(id) is some(content)
    and content.held_since is some(age)
    and every other: BatchId { not @holds_back(other, content.access, age) }
}

// Whether these differ from the earlier batches only under one id.
pub spec fn Batches.has_changed(self, before: Batches, id: BatchId) -> Bool {
  every other: BatchId { other == id or @content(other) == before.content(other) }
}

pub spec fn Batches.keeps_held(self, before: Batches) -> Bool {
  every id: BatchId {
    if before.is_held(id) { @content(id) == before.content(id) }
  }
}

// Whether these are the earlier batches but for merges: the same requests are held, and the same
// sectors are read and written.
pub spec fn Batches.are_merged_from(self, before: Batches) -> Bool {
  @ages == before.ages and @keeps_held(before) and before.keeps_held(self) and every other: Access {
    @are_clear(other.operation, other.start, other.end)
      == before.are_clear(other.operation, other.start, other.end)
  }
}
