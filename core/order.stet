// Holds each request back until every earlier one that clashes with it has completed.
//
// Usually a search of the grid finds one such batch, and the request waits in a ring behind it and
// then searches again. That's quick unless many requests crowd into one place, so each request
// earns a few steps of searching. If those run out, range locks take over for a while. They
// take logarithmic time for each piece that the overlaps cut a request into.
import ./batch { Batch, BatchId, Batches, Part, no_batch, stored }
import ./grid { Grid }
import ./locks { Locks }
import ./request { Access, Operation, Sector }

const steps_per_request = 12

// Saved steps are limited, so that a crowd is noticed soon: this many, and one for every 4 batches.
const base_savings = 1 << 17

// The grid is tried again after this many commands for each batch, which pays for changing over. A
// batch that's canceled counts as a command.
const commands_before_retry = 32

pub type Verdict = free | behind(BatchId) | ask_locks

data Span { start: Int, end: Int }

const nowhere = Span { start: 0, end: 0 }
const reads = Int(Operation.read)
const writes = Int(Operation.write)

pub type Order {
  pub readonly max_sectors: Int,
  grid: Grid,
  locks: Locks? = none,  // While there are locks, the grid and the rings aren't kept up.
  steps: Int = base_savings,
  commands_with_locks: Int = 0,

  // For reads and for writes, a span in which nothing would clash with one. A search for a
  // sequential request looks ahead to find this, so that the next few need no search. The two
  // never overlap, so a request in one can't spoil the other.
  clear: [Span; 2] = [nowhere; 2],
  searched_to: [Int; 2] = [0; 2],
}

// No merge may make a batch of over `max_sectors`.
internal fn Order.new(max_sectors: Int, edit batches: Batches) -> Order {
  proved require batches.are_whole(max_sectors)
  claim result.is_sound(batches) and not result.has_locks() and result.max_sectors == max_sectors
  claim batches.contents() == (old batches).contents()

  Order { max_sectors, grid: Grid.new(max_sectors, edit batches) }
}

// Says whether a new request has to wait. Follow this with `add`, or with `append` if it's free.
internal inline fn Order.admit(edit self, access: Access, batches: Batches) -> Verdict {
  proved require @is_sound(batches) and access.start < access.end
  claim @is_sound(batches) and @has_admitted(access, result, batches)

  edit clear = @clear[Int(access.operation)]
  if access.start < clear.start or access.end > clear.end { return @admit_slowly(access, batches) }
  if access.operation is :write { clear.start = access.end }
  :free
}

// Makes a batch of a new request. If it's held, `release` will report it once it may run.
internal inline fn Order.add(
  edit self,
  task: u32,
  access: Access,
  part: Part,
  verdict: Verdict,
  edit batches: Batches,
) -> BatchId {
  proved require @is_sound(batches) and @has_admitted(access, verdict, batches)
  proved require part.sectors == access.sectors()
  claim batches.have_gained(old batches, stored(task, access, part))
  claim @is_sound(batches) and batches.has_changed(old batches, result)
  claim (old batches).content(result) is none and batches.access_of(result) == access
  claim batches.content(result)?.count == 1 and batches.all[result].task == task
  claim @has_locks() == (verdict is :ask_locks)

  // It's held just if it has to be, and then as the newest.
  claim if not @has_locks() { batches.is_held(result) == (verdict is :behind(_)) }
  claim if batches.content(result)?.held_since is some(age) { age > (old batches).newest_age() }

  spec before = batches.links()
  id = batches.add(task, access, part)
  if verdict is :ask_locks {
    @acquire(id, edit batches)
    return id
  }

  if verdict is :behind(blocker) { wait_behind(blocker, id, edit batches) }
  proof grid.only_entries_matter(@grid, before, batches.links())
  if @grid.has_room_for(id, access.sectors()) {
    @grid.add(id, edit batches)
  } else {
    @grid = Grid.new(@max_sectors, edit batches)
  }

  id
}

// Adds a free request at the end of a batch.
internal inline fn Order.append(
  edit self,
  id: BatchId,
  task: u32,
  access: Access,
  part: Part,
  edit batches: Batches,
) {
  require batches.all[id].can_take(task, access, @max_sectors)
  proved require @is_sound(batches) and @has_admitted(access, :free, batches)
  proved require part.sectors == access.sectors()
  claim @is_sound(batches) and batches.has_changed(old batches, id) and not @has_locks()
  claim batches.have_gained(old batches, stored(task, access, part))
  claim not (old batches).is_held(id) and not batches.is_held(id)
  claim batches.has_grown(old batches, id, access.end)

  @grid.grow(id, access.end, edit batches)
  batches.append(id, part)
}

// Merges two free batches into the lower.
internal inline fn Order.join(edit self, lower: BatchId, upper: BatchId, edit batches: Batches) {
  require batches.all[upper].is_free()
  require batches.all[lower].can_take(
    batches.all[upper].task,
    batches.all[upper].access(),
    @max_sectors,
  )
  proved require @is_sound(batches)
  claim @is_sound(batches) and batches.are_merged_from(old batches)
  claim @has_locks() == (old self).has_locks()

  if @locks is none {
    @grid.remove(upper, edit batches)
    @grid.grow(lower, batches.all[upper].end, edit batches)
    if batches.all[upper].ring != no_batch {
      extend_ring(lower, batches.all[upper].ring, edit batches)
    }
  }

  batches.join(lower, upper)
}

// Removes a batch that has completed, and adds each request that may now run to `freed`.
internal inline fn Order.release(
  edit self,
  id: BatchId,
  edit freed: List<BatchId>,
  edit batches: Batches,
) {
  require batches.all[id].is_free() and freed.is_empty()
  proved require @is_sound(batches)
  claim @is_sound(batches) and batches.has_changed(old batches, id) and batches.content(id) is none
  claim batches.have_lost(old batches, id)
  claim @has_freed(freed, batches) and @max_sectors == old @max_sectors

  if @locks is not none {
    @release_locks(id, edit freed, edit batches)
    return
  }

  ring = batches.all[id].ring
  @steps += steps_per_request * batches.all[id].count
  @grid.remove(id, edit batches)
  batches.remove(id)
  if ring != no_batch { @search_for_ring(ring, edit freed, edit batches) }
}

// Removes a batch of reads that has been canceled, whether or not it's held. Call `settle` after
// the last, with the same `freed`, so that no write is moved from one of them to the next.
internal fn Order.withdraw(
  edit self,
  id: BatchId,
  edit freed: List<BatchId>,
  edit batches: Batches,
) {
  require batches.all[id].count > 0 and batches.all[id].operation is :read
  proved require @is_sound(batches) and (@has_locks() or freed.is_empty())
  claim @is_sound(batches) and batches.has_changed(old batches, id) and batches.content(id) is none
  claim batches.have_lost(old batches, id)
  claim (@has_locks() or freed.is_empty()) and @max_sectors == old @max_sectors

  Batch { age, count, ring, is_held, .. } = batches.all[id]
  if edit @locks is some(locks) {
    @commands_with_locks += 1
    if is_held {
      locks.withdraw(
        id,
        batches.all[id].access(),
        edit freed,
        other => batches.all[other].age > age,
      )
    } else {
      locks.release(batches.all[id].access(), edit freed)
    }
  } else {
    @steps += steps_per_request * count
    if is_held { leave_ring(id, edit batches) }

    // Until `settle`, those that waited for it are kept in the unused first batch's ring.
    if ring != no_batch { extend_ring(no_batch, ring, edit batches) }
    @grid.remove(id, edit batches)
  }

  batches.remove(id)
}

// Leaves each request in `freed` that may run now that some reads have been withdrawn.
internal fn Order.settle(edit self, edit freed: List<BatchId>, edit batches: Batches) {
  proved require @is_sound(batches) and (@has_locks() or freed.is_empty())
  claim @is_sound(batches) and batches.contents() == (old batches).contents()
  claim batches.have_kept(old batches)
  claim @has_freed(freed, batches) and @max_sectors == old @max_sectors

  if @locks is none {
    ring = replace(edit batches.all[no_batch].ring, no_batch)
    if ring != no_batch { @search_for_ring(ring, edit freed, edit batches) }
  } else if @is_retry_due(batches) {
    freed.clear()
    @change_to_grid(edit freed, edit batches)
  }
}

// Records a request that `release` or `settle` reported as free, and as the newest in any queue
// that it joins.
internal inline fn Order.let_go(self, id: BatchId, edit batches: Batches) {
  proved require @is_sound(batches)
  claim @is_sound(batches) and batches.has_changed(old batches, id) and not batches.is_held(id)
  claim batches.access_of(id) == (old batches).access_of(id) and batches.have_kept(old batches)

  batches.all[id].age = batches.next_age()
  batches.all[id].is_held = false
}

// Gives each batch that clashes with this access to `visit`. It returns false if the grid isn't in
// use, or can't find them all within these steps.
pub inline fn Order.visit_clashes(
  self,
  access: Access,
  edit steps: Int,
  batches: Batches,
  visit: fn(BatchId),
) -> Bool {
  @locks is none and @grid.visit_clashes(access, edit steps, batches, visit)
}

inline fn Span.overlaps(self, other: Span) -> Bool { (@start < other.end) & (other.start < @end) }

simd fn Order.admit_slowly(edit self, access: Access, batches: Batches) -> Verdict {
  proved require @is_sound(batches) and access.start < access.end
  claim @is_sound(batches) and @has_admitted(access, result, batches)

  if @locks is not none { return :ask_locks }
  if access.operation is :read and @grid.end_of_quiet_region(access) is some(end) {
    @clear[reads] = Span { start: access.start, end }
    if @clear[writes].overlaps(@clear[reads]) { @clear[writes] = nowhere }
    return :free
  }

  @search_for_new(access, batches)
}

inline fn Order.search_for_new(edit self, access: Access, batches: Batches) -> Verdict {
  proved require @is_sound(batches) and not @has_locks() and access.start < access.end
  claim @is_sound(batches) and @has_admitted(access, result, batches)

  @steps = min(@steps + steps_per_request, base_savings + batches.all.size / 4)
  if @steps < grid.rows_under(access) { return :ask_locks }

  kind = Int(access.operation)
  is_sequential = access.start == @searched_to[kind] or access.start == @clear[kind].start
  looks_ahead = is_sequential or not grid.is_small(access)
  @searched_to[kind] = access.end
  end = if looks_ahead { grid.row_end(access) } else { access.end }
  search = @grid.search(access, Int.max_value(), end, batches)
  @steps -= search.steps

  span = Span { start: access.start, end: search.end }
  if @clear[1 - kind].overlaps(span) { @clear[1 - kind] = nowhere }
  if looks_ahead and search.blocker == no_batch { @clear[kind] = span }
  if access.operation is :write and access.start < @clear[kind].end {
    @clear[kind].start = max(@clear[kind].start, access.end)
  }

  if search.blocker == no_batch { :free } else { :behind(search.blocker) }
}

// Each request in a ring is now either free, or behind something else.
simd fn Order.search_for_ring(
  edit self,
  ring: BatchId,
  edit freed: List<BatchId>,
  edit batches: Batches,
) {
  proved require @is_sound(batches) and not @has_locks() and @has_freed(freed, batches)
  claim @is_sound(batches) and batches.are_as(old batches) and @has_freed(freed, batches)

  var next = batches.all[ring].newer
  loop {
    // Each search may put a request in another ring, but changes nothing that the next one reads.
    invariant @is_sound(batches) and not @has_locks() and @has_freed(freed, batches)

    id = next
    next = batches.all[id].newer
    if not @search_again(id, edit freed, edit batches) or id == ring { return }
  }
}

// Returns false if the steps had run out, and the locks have now dealt with every request.
inline fn Order.search_again(
  edit self,
  id: BatchId,
  edit freed: List<BatchId>,
  edit batches: Batches,
) -> Bool {
  require batches.all[id].count > 0 and batches.all[id].is_held
  proved require @is_sound(batches) and not @has_locks() and @has_freed(freed, batches)
  claim @is_sound(batches) and batches.are_as(old batches) and @has_freed(freed, batches)
  claim result != @has_locks()

  access = batches.all[id].access()
  if @steps < grid.rows_under(access) {
    freed.clear()
    @change_to_locks(edit freed, batches)
    return false
  }

  search = @grid.search(access, batches.all[id].age, access.end, batches)
  @steps -= search.steps + 1
  if search.blocker == no_batch {
    freed.push(id)
  } else {
    wait_behind(search.blocker, id, edit batches)
  }

  true
}

inline fn wait_behind(blocker: BatchId, id: BatchId, edit batches: Batches) {
  batches.all[id].is_held = true
  batches.all[id].newer = id
  extend_ring(blocker, id, edit batches)
}

// A ring is known by its last request, so joining two is one swap. Each request
// also links back to the one ahead of it, and the first to the batch that they're waiting for.
inline fn extend_ring(blocker: BatchId, ring: BatchId, edit batches: Batches) {
  claim batches.are_as(old batches)

  last = replace(edit batches.all[blocker].ring, ring)
  batches.all[batches.all[ring].newer].older = if last == no_batch { blocker } else { last }
  if last == no_batch { return }
  first = batches.all[last].newer
  batches.all[last].newer = replace(edit batches.all[ring].newer, first)
}

fn leave_ring(id: BatchId, edit batches: Batches) {
  claim batches.are_as(old batches)

  (ahead, next) = (batches.all[id].older, batches.all[id].newer)
  ring_of_ahead = batches.all[ahead].ring
  is_first = ring_of_ahead != no_batch and batches.all[ring_of_ahead].newer == id
  batches.all[if is_first { ring_of_ahead } else { ahead }].newer = next
  if batches.all[next].older == id {
    batches.all[next].older = ahead
  } else {
    // It was the last, so the next in the ring is the first.
    batches.all[batches.all[next].older].ring = if is_first { no_batch } else { ahead }
  }
}

fn Order.acquire(edit self, id: BatchId, edit batches: Batches) {
  // This gives the new request the last place in any change to locks.
  batches.all[id].is_held = true
  var freed = List<BatchId>()
  if edit @locks is some(locks) {
    batches.all[id].is_held = not locks.acquire(id, batches.all[id].access())
  } else {
    @change_to_locks(edit freed, batches)
    batches.all[id].is_held = freed.is_empty()
  }
}

// The free batches take their locks first, and then the held requests from the oldest on.
fn Order.change_to_locks(edit self, edit freed: List<BatchId>, batches: Batches) {
  claim @has_locks() and @clear == [nowhere; 2]

  var locks = Locks.new(), held = List<BatchId>()
  for id, batch in batches.all {
    if batch.count == 0 { continue }
    if batch.is_held { held.push(u32(id)) } else { _ = locks.acquire(u32(id), batch.access()) }
  }

  held.sort_by_int(id => batches.all[id].age)
  for id in held {
    if locks.acquire(id, batches.all[id].access()) { freed.push(id) }
  }

  @locks = locks
  @clear = [nowhere; 2]
  @commands_with_locks = 0
}

fn Order.release_locks(edit self, id: BatchId, edit freed: List<BatchId>, edit batches: Batches) {
  proved require @is_sound(batches) and @has_locks() and freed.is_empty()
  proved require batches.content(id) is not none
  claim @is_sound(batches) and batches.has_changed(old batches, id) and batches.content(id) is none
  claim batches.have_lost(old batches, id)
  claim @has_freed(freed, batches) and @max_sectors == old @max_sectors

  access = batches.all[id].access()
  batches.remove(id)
  @commands_with_locks += 1
  if @is_retry_due(batches) {
    @change_to_grid(edit freed, edit batches)
  } else if edit @locks is some(locks) {
    locks.release(access, edit freed)
  }
}

fn Order.is_retry_due(self, batches: Batches) -> Bool {
  @commands_with_locks > commands_before_retry * batches.rebuild_cost()
}

fn Order.change_to_grid(edit self, edit freed: List<BatchId>, edit batches: Batches) {
  proved require batches.are_whole(@max_sectors) and freed.is_empty()
  claim @is_sound(batches) and batches.contents() == (old batches).contents()
  claim @has_freed(freed, batches) and @max_sectors == old @max_sectors

  for edit batch in batches.all { batch.ring = no_batch }
  self = Order.new(@max_sectors, edit batches)
  @steps = steps_per_request * batches.all.size
  for id in 1..batches.all.size {
    is_held = batches.all[id].count > 0 and batches.all[id].is_held
    if is_held and not @search_again(u32(id), edit freed, edit batches) { return }
  }
}

pub spec fn Order.has_locks(self) -> Bool { @locks is not none }

// Unless there are locks, the grid has just the batches that there are, and the clear spans are
// clear.
pub spec fn Order.is_sound(self, batches: Batches) -> Bool {
  opaque

  claim if result { batches.are_whole(@max_sectors) }

  batches.are_whole(@max_sectors)
    and if @has_locks() {
      @clear == [nowhere; 2]
    } else {
      @grid.indexes(batches)
        and @max_sectors <= @grid.cell_sectors()
        and batches.are_clear(:read, @clear[reads].start, @clear[reads].end)
        and batches.are_clear(:write, @clear[writes].start, @clear[writes].end)
        and max(@clear[reads].start, @clear[writes].start)
          >= min(@clear[reads].end, @clear[writes].end)
    }
}

// A request is free just if nothing clashes with it, and taking it in won't spoil a clear span.
pub spec fn Order.has_admitted(self, access: Access, verdict: Verdict, batches: Batches) -> Bool {
  access.start < access.end
    and if verdict is not :ask_locks {
      not @has_locks()
        and (verdict is :free) == batches.are_clear(access.operation, access.start, access.end)
        and not access.clashes_with(:read, @clear[reads].start, @clear[reads].end)
        and not access.clashes_with(:write, @clear[writes].start, @clear[writes].end)
    }
}

// Unless there are locks, no request is freed while anything holds it back.
pub spec fn Order.has_freed(self, freed: [BatchId], batches: Batches) -> Bool {
  @has_locks() or every id in freed { batches.may_free(id) }
}
