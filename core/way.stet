// Flags the batches that are in the way: those that another task's request has to follow, directly
// or through other held requests. They're flagged when a request is submitted. A batch stays in the
// way until it's finished, unless it's an unheld write and a cancel takes the last that followed
// it.
//
// A second flag is for those in an urgent task's way. It's made in just the same way, but starts
// only from urgent tasks' requests. A task can't change class while its request is held.
//
// For each flag, a held request is searched from at most twice: when it's new, and when it's
// flagged. Usually a search goes through the order's grid, and earns a few steps for that. If those
// run out, or the locks have replaced the grid, an index of the unflagged batches takes over for a
// while.
import ./batch { Batch, BatchId, Batches, Whose }
import ./cover { Cover }
import ./index { Index, Wanted }
import ./order { Order }
import ./request { Access }

const steps_per_search = 64
const max_savings = 1 << 16

// The grid is tried again after this many commands for each batch, which pays for making an index.
const commands_before_retry = 32

pub type Way {
  finders: [Finder; 2] = [Finder { whose: :anyone }, Finder { whose: :urgent }],
  ranks: Int = 0,

  // Only a cancel of held reads needs this, so it's only kept up for a while after one.
  cover: Cover? = none,
  commands_since_cancel: Int = 0,

  // These are scratch space for `flag_for`.
  found: List<BatchId> = [],
  to_search: List<BatchId> = [],
  flagged: List<BatchId> = [],
}

// What's needed to find the batches that lack one of the flags.
type Finder {
  whose: Whose,
  index: Index? = none,
  steps: Int = max_savings,
  commands_with_index: Int = 0,
}

pub fn Way.new() -> Way { Way {} }

pub inline fn Way.has_index(self) -> Bool {
  @finders[0].index is not none or @finders[1].index is not none
}

// Call this when a batch has been made, and when one has grown.
pub inline fn Way.add(edit self, id: BatchId, batches: Batches) {
  if edit @cover is some(cover) { cover.add(id, batches.all[id]) }
  if not @has_index() { return }
  for edit finder in @finders { finder.add(id, batches.all[id]) }
}

// Call this before a batch grows, or is merged into another.
pub inline fn Way.remove(edit self, id: BatchId, batches: Batches) {
  if edit @cover is some(cover) { cover.remove(id, batches.all[id]) }
  if not @has_index() { return }
  for edit finder in @finders { finder.remove(id, batches.all[id]) }
}

// Call this before a held request is let go.
pub inline fn Way.let_go(edit self, id: BatchId, batches: Batches) {
  edit cover = @cover else return
  cover.remove(id, batches.all[id])
  cover.add(id, Batch { ..batches.all[id], is_held: false })
}

// Call this before a batch that has completed or been canceled is forgotten.
pub inline fn Way.release(edit self, id: BatchId, batches: Batches) {
  if @cover is not none { @release_from_cover(id, batches) }
  if not @has_index() { return }
  for edit finder in @finders { finder.release(id, batches) }
}

// Flags and ranks all that a new, held request puts in the way, and gives the free ones to `hurry`,
// from the oldest on.
pub inline fn Way.flag_for(
  edit self,
  request: BatchId,
  whose: Whose,
  order: Order,
  edit batches: Batches,
  hurry: fn(BatchId, Batches),
) {
  claim batches.are_as(old batches)

  edit finder = @finders[Int(whose)]
  @to_search.push(request)
  while @to_search.pop() is some(later) {
    finder.search(batches.all[later], order, batches, edit @found)
    while @found.pop() is some(id) {
      if batches.all[id].is_in_way(whose) { continue }
      finder.remove(id, batches.all[id])
      batches.all[id].ways[Int(whose)] = true
      @flagged.push(id)
      if batches.all[id].is_held { @to_search.push(id) }
    }
  }

  // The order in which they were found depends on whether the grid or an index found them.
  if @flagged.size > 1 {
    @flagged.sort_by(id => (batches.all[id].is_held, batches.all[id].age))
  }

  for id in @flagged {
    @ranks += 1
    batches.set_rank(id, whose, @ranks)
    if batches.all[id].is_held { continue }
    if whose is :anyone and edit @cover is some(cover) { cover.add(id, batches.all[id]) }
    hurry(id, batches)
  }

  @flagged.clear()
}

// Takes both flags off each unheld write that these canceled reads were the last to follow, and
// first gives it to `stop_hurrying`. The reads were held, and have all been released.
pub inline fn Way.unflag_after(
  edit self,
  canceled: [Access],
  edit batches: Batches,
  stop_hurrying: fn(BatchId, Batches),
) {
  claim batches.are_as(old batches)

  if canceled.is_empty() { return }
  var cover = @cover.take() else Cover.new(batches)
  for read in canceled {
    while cover.take_unfollowed(read, batches) is some(id) {
      stop_hurrying(id, batches)
      for edit finder in @finders { finder.unflag(id, edit batches.all[id]) }
    }
  }

  @cover = cover
  @commands_since_cancel = 0
}

// The cover is dropped after a command for each batch, which pays for making it again.
fn Way.release_from_cover(edit self, id: BatchId, batches: Batches) {
  @commands_since_cancel += 1
  if @commands_since_cancel > batches.rebuild_cost() { @cover = none }
  if edit @cover is some(cover) { cover.remove(id, batches.all[id]) }
}

inline fn Finder.unflag(edit self, id: BatchId, edit batch: Batch) {
  if replace(edit batch.ways[Int(@whose)], false) { @add(id, batch) }
}

fn Finder.add(edit self, id: BatchId, batch: Batch) {
  if edit @index is some(index) and not batch.is_in_way(@whose) {
    index.add(id, batch.access(), batch.task, age_of(batch))
  }
}

fn Finder.remove(edit self, id: BatchId, batch: Batch) {
  if edit @index is some(index) and not batch.is_in_way(@whose) { index.remove(id, batch.access()) }
}

fn Finder.release(edit self, id: BatchId, batches: Batches) {
  if @index is none { return }
  @remove(id, batches.all[id])
  @commands_with_index += 1
  if @commands_with_index > commands_before_retry * batches.rebuild_cost() {
    self = Finder { whose: @whose }
  }
}

// Finds the unflagged batches that a held request directly puts in the way. For a new request those
// are other tasks', and for one that's in the way itself, they're all that it follows.
fn Finder.search(
  edit self,
  later: Batch,
  order: Order,
  batches: Batches,
  edit found: List<BatchId>,
) {
  whose = @whose
  wanted: Wanted = if later.is_in_way(whose) {
    :older_than(later.age)
  } else {
    :not_of_task(later.task)
  }

  if @index is none {
    @steps = min(@steps + steps_per_search, max_savings)
    is_done = order.visit_clashes(later.access(), edit @steps, batches, id => {
      other = batches.all[id]
      if not other.is_in_way(whose) and wanted.includes(other.task, age_of(other)) {
        found.push(id)
      }
    })

    if is_done { return }
    @make_index(batches)
  }

  if @index is some(index) { index.search(later.access(), wanted, edit found) }
}

fn Finder.make_index(edit self, batches: Batches) {
  @index = Index.new()
  for id, batch in batches.all {
    if batch.count > 0 { @add(u32(id), batch) }
  }
}

// A free batch came before any held request that it clashes with, whenever it joined its queue.
fn age_of(batch: Batch) -> Int {
  if batch.is_held { batch.age } else { 0 }
}
