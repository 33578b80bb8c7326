// Marks the batches that are in the way: those that another task's request has to follow, directly
// or through other held requests. A batch stays in the way until it completes, since nothing that
// follows it can complete first. So each is marked once, when a request is submitted.
//
// A held request is searched from at most twice: when it's new, and when it's marked. Usually a
// search goes through the order's grid, and earns a few steps for that. If those run out, or the
// locks have replaced the grid, an index of the unmarked batches takes over for a while.
import ./batch { Batch, BatchId, Batches }
import ./index { Index, Wanted }
import ./order { Order }

const steps_per_search = 64
const max_savings = 1 << 16

// The grid is tried again after this many commands for each batch, which pays for making an index.
const commands_before_retry = 32

pub type Way {
  index: Index? = none,
  steps: Int = max_savings,
  commands_with_index: Int = 0,

  // These are scratch space for `mark_for`.
  found: List<BatchId> = [],
  to_search: List<BatchId> = [],
}

pub fn Way.new() -> Way { Way {} }

pub inline fn Way.has_index(self) -> Bool { @index is not none }

// Call this when a batch has been made, and when one has grown.
pub inline fn Way.add(edit self, id: BatchId, batches: Batches) {
  if edit @index is some(index) { enter(id, batches.all[id], edit index) }
}

// Call this before a batch grows, or is merged into another.
pub inline fn Way.remove(edit self, id: BatchId, batches: Batches) {
  if edit @index is some(index) and not batches.all[id].is_in_way {
    index.remove(id, batches.all[id].access())
  }
}

// Call this before a batch that has completed is forgotten.
pub inline fn Way.release(edit self, id: BatchId, batches: Batches) {
  if @index is none { return }
  @remove(id, batches)
  @commands_with_index += 1
  if @commands_with_index > commands_before_retry * max(batches.all.size, 128) { self = Way.new() }
}

// Marks all that a new, held request puts in the way, and gives the free ones to `hurry`.
pub inline fn Way.mark_for(
  edit self,
  request: BatchId,
  order: Order,
  edit batches: Batches,
  hurry: fn(BatchId, Batches),
) {
  claim batches.are_as(old batches)

  @to_search.push(request)
  while @to_search.pop() is some(later) {
    invariant batches.are_as(old batches)

    @search(batches.all[later], order, batches)
    while @found.pop() is some(id) {
      invariant batches.are_as(old batches)

      if batches.all[id].is_in_way { continue }
      @remove(id, batches)
      batches.all[id].is_in_way = true
      if batches.all[id].is_held { @to_search.push(id) } else { hurry(id, batches) }
    }
  }
}

// Finds the unmarked batches that a held request directly puts in the way. For a new request those
// are other tasks', and for one that's in the way itself, they're all that it follows.
fn Way.search(edit self, later: Batch, order: Order, batches: Batches) {
  wanted: Wanted = if later.is_in_way { :older_than(later.age) } else { :not_of_task(later.task) }
  if @index is none {
    @steps = min(@steps + steps_per_search, max_savings)
    is_done = order.visit_clashes(later.access(), edit @steps, batches, id => {
      other = batches.all[id]
      if not other.is_in_way and wanted.includes(other.task, age_of(other)) { @found.push(id) }
    })

    if is_done { return }
    @index = index_of(batches)
  }

  if @index is some(index) { index.search(later.access(), wanted, edit @found) }
}

fn index_of(batches: Batches) -> Index {
  var index = Index.new()
  for id, batch in batches.all {
    if batch.count > 0 { enter(u32(id), batch, edit index) }
  }

  index
}

fn enter(id: BatchId, batch: Batch, edit index: Index) {
  if not batch.is_in_way { index.add(id, batch.access(), batch.task, age_of(batch)) }
}

// A free batch came before any held request that it clashes with, whenever it joined its queue.
fn age_of(batch: Batch) -> Int {
  if batch.is_held { batch.age } else { 0 }
}
