// One task's batches that are free to run. They're kept both by sector, for merging and sweeping,
// and by age, so that none is passed over for ever. Those that are in another task's way are
// hurried: they go before the rest, in the order that `Hurried` chooses. A borrowed turn takes only
// those that are in an urgent task's way.
//
// Only requests that no earlier one holds back come here, so any order of them is safe.
import ./batch { Batch, BatchId, Batches, Whose, no_batch }
import ./forest { Cursor, Forest, Tree }
import ./hurried { Forests, Hurried }
import ./request { Access }
import ./settings { Class, Settings, is_short_step_back }

// A batch that joins an empty queue stays out of the tree until a second one comes, so a task that
// makes one request at a time never needs a tree.
pub type Queue {
  tree: Tree,
  hurried: Hurried,
  oldest: BatchId = no_batch,
  newest: BatchId = no_batch,
  tails: [Tail; 2] = [Tail {}; 2],
  has_passed_oldest: Bool = false,  // Whether the task's latest turn started by doing so.
}

// The batch that the latest read, or the latest write, went into. No other batch starts between it
// and `limit`, inclusive, so it can grow that far without a search. The limit is 0 once it has
// left.
data Tail { batch: BatchId = no_batch, limit: Int = 0 }

// What all of a scheduler's queues share. No merge makes a batch of over `max_sectors`.
pub data Stock { batches: Batches, forest: Forest, hurried: Forests, max_sectors: Int }

pub fn Stock.new(max_sectors: Int) -> Stock {
  hurried = [Forest.new(), Forest.new()]
  Stock { batches: Batches.new(), forest: Forest.new(), hurried, max_sectors }
}

pub fn Queue.new() -> Queue { Queue { tree: Tree.new(), hurried: Hurried.new() } }

pub fn Queue.is_empty(self) -> Bool { @oldest == no_batch }

pub fn Queue.is_in_urgent_way(self) -> Bool { @hurried.has_any_in(:urgent) }

// Lets the next turn start as that of a new task of this class would.
pub fn Queue.start_afresh(edit self, class: Class) {
  @has_passed_oldest = false
  @hurried.start_afresh(class)
}

// Takes the batch that starts a turn. Every other turn at least starts with the oldest, so that
// neither hurrying nor a sweep can leave one behind for ever.
pub fn Queue.take_first(edit self, edit stock: Stock) -> BatchId {
  require not @is_empty()
  claim stock.batches.are_as(old stock.batches)
  claim @has_passed_oldest == (result != old @oldest)
  claim not (@has_passed_oldest and old @has_passed_oldest)

  @hurried.start_turn()
  id = if @has_passed_oldest { @oldest } else { @hurried.choose(stock.hurried) else @oldest }
  @has_passed_oldest = id != @oldest
  @hurried.note_run(id, stock.hurried)
  @remove(id, edit stock)
  id
}

// Takes the first hurried batch, or else the next of a sweep that has reached this sector.
// Returns none if there isn't one, or it has more sectors than there's room for.
pub inline fn Queue.take_next(
  edit self,
  sector: Int,
  room: Int,
  settings: Settings,
  edit stock: Stock,
) -> BatchId? {
  claim stock.batches.are_as(old stock.batches)
  claim if result is some(id) {
    stock.batches.all.get(id) is some(batch) and batch.end - batch.start <= room
  }

  if @hurried.choose(stock.hurried) is some(hurried) {
    if stock.batches.all[hurried].sectors() > room { return none }
    @hurried.note_run(hurried, stock.hurried)
    @remove(hurried, edit stock)
    return hurried
  }

  var id = @oldest
  if @tree.is_empty() {
    if id == no_batch or stock.batches.all[id].sectors() > room { return none }
  } else {
    at = @next_in_sweep(sector, settings, stock)
    id = stock.forest.after(at)?.item else panic("the tree isn't empty")
    if stock.batches.all[id].sectors() > room { return none }
    stock.forest.remove(edit @tree, at)
  }

  @leave(id, edit stock.batches)
  id
}

// Takes the first batch that's in an urgent task's way, for a borrowed turn. Returns none if there
// isn't one, or it has more sectors than there's room for.
pub fn Queue.take_borrowed(edit self, room: Int, edit stock: Stock) -> BatchId? {
  claim stock.batches.are_as(old stock.batches) and @has_passed_oldest == old @has_passed_oldest
  claim if result is some(id) {
    stock.batches.all.get(id) is some(batch) and batch.end - batch.start <= room
  }

  id = try @hurried.first_in(:urgent, stock.hurried)
  if stock.batches.all[id].sectors() > room { return none }
  @remove(id, edit stock)
  id
}

// Takes all the batches of reads, which have this many requests between them. It looks back only as
// far as the oldest, which came after any earlier call, so no write is passed over twice.
pub fn Queue.take_reads(edit self, count: Int, edit stock: Stock) -> List<BatchId> {
  claim stock.batches.are_as(old stock.batches)

  var ids = List<BatchId>(), id = @newest, left = count
  while left > 0 {
    if id == no_batch { panic("the queue has that many reads") }
    Batch { older, operation, .. } = stock.batches.all[id]
    if operation is :read {
      left -= stock.batches.all[id].count
      ids.push(id)
      @remove(id, edit stock)
    }

    id = older
  }

  ids
}

// Call this when a batch that's already in the queue has been flagged as in the way.
pub inline fn Queue.hurry(
  edit self,
  id: BatchId,
  whose: Whose,
  batches: Batches,
  edit forests: Forests,
) {
  @hurried.add_to(id, whose, batches, edit forests)
}

// Call this before a batch in the queue loses its flags.
pub inline fn Queue.stop_hurrying(edit self, id: BatchId, batches: Batches, edit forests: Forests) {
  @hurried.remove(id, batches, edit forests)
}

// Returns the batch that `add` would merge a request into, if that's quick to find and there would
// be no other merge. The caller may then append the request to it instead.
pub inline fn Queue.tail_for(self, access: Access, stock: Stock) -> BatchId? {
  tail = @tails[Int(access.operation)]
  batch = stock.batches.all[tail.batch]
  if access.end > tail.limit or batch.end != access.start { return none }
  if access.end - batch.start > stock.max_sectors { return none }
  tail.batch
}

// Adds a batch of one request, and merges it with those on each side. `merge` is given the lower
// and the upper batch, and has to leave all of their requests in the lower.
pub inline fn Queue.add(
  edit self,
  id: BatchId,
  edit stock: Stock,
  merge: fn(BatchId, BatchId, edit Batches),
) {
  merged = @place(id, edit stock, merge)
  @hurried.add(merged, stock.batches, edit stock.hurried)
}

// Returns the batch that the request ends up in. That's left out of the hurried ones, since a merge
// can change its flags and its ranks.
inline fn Queue.place(
  edit self,
  id: BatchId,
  edit stock: Stock,
  merge: fn(BatchId, BatchId, edit Batches),
) -> BatchId {
  Batch { start, end, operation, .. } = stock.batches.all[id]
  if @is_empty() {
    @link_newest(id, edit stock.batches)
    @tails[Int(operation)] = Tail { batch: id, limit: Int.max_value() }
    return id
  }

  if @tree.is_empty() {
    stock.forest.insert(
      edit @tree,
      stock.forest.seek(@tree, 0),
      stock.batches.all[@oldest].start,
      @oldest,
    )
  }

  var at = stock.forest.seek(@tree, start), lower = id
  var above = stock.forest.after(at)
  if stock.forest.before(at) is some(below)
      and end - below.key <= stock.max_sectors
      and stock.can_merge(below.item, id) {
    lower = below.item
    @stop_hurrying(lower, stock.batches, edit stock.hurried)
    merge(lower, id, edit stock.batches)
  } else {
    // A batch goes after any that start at the same sector, so that a sweep meets the oldest first.
    if above?.key == start { at = stock.forest.seek(@tree, start + 1) }
    stock.forest.insert(edit @tree, at, start, id)
    @link_newest(id, edit stock.batches)
    edit other = @tails[1 - Int(operation)]
    if start >= stock.batches.all[other.batch].start { other.limit = min(other.limit, start - 1) }
  }

  @tails[Int(operation)] = Tail { batch: lower, limit: (above?.key else Int.max_value()) - 1 }

  // Reads may overlap, and then the batch just above can start inside this request.
  if above is some(nearest) and nearest.key < end {
    above = stock.forest.after(stock.forest.seek(@tree, end))
  }

  if above is some(upper) and upper.key == end and stock.can_merge(lower, upper.item) {
    @remove_upper(lower, upper.item, edit stock)
    merge(lower, upper.item, edit stock.batches)
  }

  lower
}

inline fn Stock.can_merge(self, lower_id: BatchId, upper_id: BatchId) -> Bool {
  lower = @batches.all[lower_id]
  upper = @batches.all[upper_id]
  lower.end == upper.start
    and lower.operation == upper.operation
    and upper.end - lower.start <= @max_sectors
}

// Takes out the upper batch of a merge. If that's the older, the lower takes its age and place.
fn Queue.remove_upper(edit self, lower: BatchId, upper: BatchId, edit stock: Stock) {
  require stock.batches.all[lower].is_free()
  claim stock.batches.are_as(old stock.batches)

  edit batches = stock.batches
  if batches.all[upper].age < batches.all[lower].age {
    batches.all[lower].age = batches.all[upper].age
    @unlink(lower, edit batches)
    @link(batches.all[upper].older, lower, edit batches)
    @link(lower, upper, edit batches)
  }

  @remove(upper, edit stock)
}

// A sweep goes upward and wraps around, but first takes the nearest batch below if that carries on.
inline fn Queue.next_in_sweep(self, sector: Int, settings: Settings, stock: Stock) -> Cursor {
  at = stock.forest.seek(@tree, sector)
  if stock.forest.before(at) is some(below) and is_short_step_back(sector, below.key, settings) {
    nearest = stock.forest.seek(@tree, below.key)
    id = stock.forest.after(nearest)?.item else panic("a batch starts there")
    if stock.batches.all[id].access().carries_on(sector, settings) { return nearest }
  }

  if stock.forest.after(at) is none { stock.forest.seek(@tree, 0) } else { at }
}

fn Queue.remove(edit self, id: BatchId, edit stock: Stock) {
  claim stock.batches.are_as(old stock.batches)

  if not @tree.is_empty() { stock.forest.remove(edit @tree, stock.forest.find(id)) }
  @stop_hurrying(id, stock.batches, edit stock.hurried)
  @leave(id, edit stock.batches)
}

inline fn Queue.link_newest(edit self, id: BatchId, edit batches: Batches) {
  @link(@newest, id, edit batches)
  @link(id, no_batch, edit batches)
}

inline fn Queue.leave(edit self, id: BatchId, edit batches: Batches) {
  @unlink(id, edit batches)
  edit tail = @tails[Int(batches.all[id].operation)]
  tail.limit = if tail.batch == id { 0 } else { tail.limit }
}

inline fn Queue.unlink(edit self, id: BatchId, edit batches: Batches) {
  @link(batches.all[id].older, batches.all[id].newer, edit batches)
}

// Makes two batches neighbors by age. `no_batch` stands for that end of the queue.
inline fn Queue.link(edit self, older: BatchId, newer: BatchId, edit batches: Batches) {
  claim batches.are_as(old batches)

  batches.all[older].newer = newer
  batches.all[newer].older = older
  @oldest = if older == no_batch { newer } else { @oldest }
  @newest = if newer == no_batch { older } else { @newest }
}
