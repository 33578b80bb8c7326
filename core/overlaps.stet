// Keeps three records of how the batches overlap in step: the order holds requests back, the way
// finds what they're waiting for, and the held reads are listed for cancels.
//
// Each event in a batch's life is one method here, which tells all that need to know. The order
// makes the change itself, and the way finds a batch by what it was when it was added. So the way
// always gives a batch up before the order changes it.
import ./batch { BatchId, Batches, Part, Whose }
import ./held { HeldReads }
import ./order { Order, Verdict }
import ./request { Access }
import ./way { Way }

pub type Overlaps {
  pub readonly order: Order,
  way: Way = Way.new(),
  held_reads: HeldReads = HeldReads.new(),
  withdrawn: List<Access> = [],  // The held reads that `settle` has yet to see to.
}

// No merge may make a batch of over `max_sectors`.
internal fn Overlaps.new(max_sectors: Int, edit batches: Batches) -> Overlaps {
  proved require batches.are_whole(max_sectors)

  Overlaps { order: Order.new(max_sectors, edit batches) }
}

// Whether even a free read has to be added to an index, which may have to grow.
pub inline fn Overlaps.has_index(self) -> Bool { @way.has_index() }

// Says whether a new request has to wait. Follow this with `add`, or with `append` if it's free.
internal inline fn Overlaps.admit(edit self, access: Access, batches: Batches) -> Verdict {
  proved require @order.is_sound(batches) and access.start < access.end

  @order.admit(access, batches)
}

// Makes a batch of a new request.
internal inline fn Overlaps.add(
  edit self,
  task: Size,
  access: Access,
  part: Part,
  verdict: Verdict,
  edit batches: Batches,
) -> BatchId {
  proved require @order.is_sound(batches) and @order.has_admitted(access, verdict, batches)
  proved require part.sectors == access.sectors()

  id = @order.add(u32(task), access, part, verdict, edit batches)
  @way.add(id, batches)
  if batches.all[id].is_held and access.operation is :read { @held_reads.add(task, id) }
  id
}

// Flags all that a new, held request puts in the way, and gives the free ones to `hurry`.
pub inline fn Overlaps.put_in_way(
  edit self,
  request: BatchId,
  whose: Whose,
  edit batches: Batches,
  hurry: fn(BatchId, Batches),
) {
  @way.flag_for(request, whose, @order, edit batches, hurry)
}

// Adds a free request at the end of a batch.
internal inline fn Overlaps.append(
  edit self,
  id: BatchId,
  task: Size,
  access: Access,
  part: Part,
  edit batches: Batches,
) {
  proved require @order.is_sound(batches) and @order.has_admitted(access, :free, batches)
  proved require part.sectors == access.sectors()

  @way.remove(id, batches)
  @order.append(id, u32(task), access, part, edit batches)
  @way.add(id, batches)
}

// Merges two free batches into the lower.
internal inline fn Overlaps.join(edit self, lower: BatchId, upper: BatchId, edit batches: Batches) {
  proved require @order.is_sound(batches)
  claim @order.is_sound(batches) and batches.are_merged_from(old batches)
  claim @order.has_locks() == (old @order).has_locks()

  @way.remove(lower, batches)
  @way.remove(upper, batches)
  @order.join(lower, upper, edit batches)
  @way.add(lower, batches)
}

// Stops holding a request that `release` or `settle` reported as free.
internal inline fn Overlaps.let_go(edit self, id: BatchId, edit batches: Batches) {
  proved require @order.is_sound(batches)
  claim @order.is_sound(batches)
    and batches.has_changed(old batches, id)
    and not batches.is_held(id)
  claim batches.access_of(id) == (old batches).access_of(id) and batches.have_kept(old batches)

  if batches.all[id].operation is :read { @held_reads.remove(batches.all[id].task, id) }
  @way.let_go(id, batches)
  @order.let_go(id, edit batches)
}

// Forgets a batch that has completed, and adds each request that may now run to `freed`.
internal inline fn Overlaps.release(
  edit self,
  id: BatchId,
  edit freed: List<BatchId>,
  edit batches: Batches,
) {
  proved require @order.is_sound(batches)

  @way.release(id, batches)
  @order.release(id, edit freed, edit batches)
}

// Takes a task's held reads off their list. The caller has to withdraw them all.
pub fn Overlaps.take_held_reads(edit self, task: Size) -> List<BatchId> {
  @held_reads.take_all(task)
}

// Forgets a batch of reads that has been canceled. Call `settle` after the last, with the same
// `freed`.
internal inline fn Overlaps.withdraw(
  edit self,
  id: BatchId,
  edit freed: List<BatchId>,
  edit batches: Batches,
) {
  proved require @order.is_sound(batches) and (@order.has_locks() or freed.is_empty())

  if batches.all[id].is_held { @withdrawn.push(batches.all[id].access()) }
  @way.release(id, batches)
  @order.withdraw(id, edit freed, edit batches)
}

// Ends a cancel. Each unheld write that the withdrawn reads were the last to follow is given to
// `stop_hurrying`, and leaves the way. Each request that may now run is left in `freed`.
internal inline fn Overlaps.settle(
  edit self,
  edit freed: List<BatchId>,
  edit batches: Batches,
  stop_hurrying: fn(BatchId, Batches),
) {
  proved require @order.is_sound(batches) and (@order.has_locks() or freed.is_empty())
  claim @order.is_sound(batches) and batches.contents() == (old batches).contents()
  claim batches.have_kept(old batches)
  claim @order.has_freed(freed, batches) and @order.max_sectors == old @order.max_sectors

  @way.unflag_after(@withdrawn, edit batches, stop_hurrying)
  @withdrawn.clear()
  @order.settle(edit freed, edit batches)
}
