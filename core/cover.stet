// Finds the hurried writes that a cancel has left with nothing to follow them.
//
// A request has to follow an unheld write just if it's held and overlaps it. So this counts the
// held requests that *cover* each sector, and *watches* one sector of each such write. Only the
// writes whose watched sectors are uncovered have to be looked at, however many the canceled reads
// overlap.
//
// A watch starts on a write's last sector, and only moves to another that's covered. It moves again
// only if a request that starts or ends inside the write is canceled, so a request pays for at most
// a few moves. Each takes logarithmic time.
import ./avl { Avl, NodeId, Summarized, no_node }
import ./batch { Batch, BatchId, Batches, no_batch }
import ./request { Access }

// This stays far above 0, whatever counts of requests are added to it.
const unwatched = 1 << 48

// A sector at which the count changes, or that's watched. Unheld writes never overlap, so only one
// can be watched there.
data Point {
  sector: Int,
  change: Int = 0,
  write: BatchId = no_batch,

  // These cover the points below it too, as if there were no others.
  total_change: Int = 0,
  lowest_watched_count: Int = unwatched,
}

Point is Summarized {
  fn precedes(self, other: Point) -> Bool { @sector < other.sector }

  fn summarize(edit self, lower: Point, upper: Point) {
    count = lower.total_change + @change
    @total_change = count + upper.total_change
    @lowest_watched_count = min(lower.lowest_watched_count, count + upper.lowest_watched_count)
    if @write != no_batch { @lowest_watched_count = min(@lowest_watched_count, count) }
  }
}

pub type Cover {
  points: Avl<Point> = Avl.new(Point { sector: 0 }),
  root: NodeId = no_node,
  watched: List<Int> = [],  // The sector, for each batch that has one.
}

pub fn Cover.new(batches: Batches) -> Cover {
  var cover = Cover {}
  for id, batch in batches.all {
    if batch.count > 0 { cover.add(u32(id), batch) }
  }

  cover
}

pub inline fn Cover.add(edit self, id: BatchId, batch: Batch) {
  if batch.is_held { @count(batch.access(), 1) }
  if is_watched(batch) { @watch(id, batch.end - 1) }
}

// The batch has to be as it was when it was added.
pub inline fn Cover.remove(edit self, id: BatchId, batch: Batch) {
  if batch.is_held { @count(batch.access(), -1) }
  if is_watched(batch) { @unwatch(id) }
}

// Removes a hurried write that a canceled read overlapped and that nothing follows, and returns it.
// Call this for each canceled read until it returns none, once they've all been removed.
pub fn Cover.take_unfollowed(edit self, canceled: Access, batches: Batches) -> BatchId? {
  loop {
    id = try @first_uncovered(@root, canceled.start, count_before: 0)
    write = batches.all[id]
    if write.start >= canceled.end { return none }
    @unwatch(id)
    covered = @first_covered(write.access()) else return id
    @watch(id, covered)
  }
}

inline fn is_watched(batch: Batch) -> Bool {
  batch.operation is :write and not batch.is_held and batch.is_in_way(:anyone)
}

fn Cover.count(edit self, access: Access, change: Int) {
  @edit_point(access.start, (edit point) => { point.change += change })
  @edit_point(access.end, (edit point) => { point.change -= change })
}

fn Cover.watch(edit self, id: BatchId, sector: Int) {
  if id >= @watched.size { @watched.grow_to(Int(id) + 1, 0) }
  @watched[id] = sector
  @edit_point(sector, (edit point) => { point.write = id })
}

fn Cover.unwatch(edit self, id: BatchId) {
  @edit_point(@watched[id], (edit point) => { point.write = no_batch })
}

// Only the points that say something are kept.
fn Cover.edit_point(edit self, sector: Int, change: fn(edit Point)) {
  var point = @points.get(@root, Point { sector }) else Point { sector }
  change(edit point)
  is_blank = point.change == 0 and point.write == no_batch
  @root = if is_blank { @points.delete(@root, point) } else { @points.put(@root, point) }
}

// Finds the first write from this sector on whose watched sector is uncovered.
// allow(may-not-terminate): each call is one level further from the root.
fn Cover.first_uncovered(self, root: NodeId, from: Int, count_before: Int) -> BatchId? {
  ([lower, upper], point) = (@points.nodes[root].children, @points.nodes[root].item)
  if count_before + point.lowest_watched_count > 0 { return none }
  count = count_before + @points.nodes[lower].item.total_change + point.change
  if point.sector >= from {
    if @first_uncovered(lower, from, count_before) is some(id) { return id }
    if point.write != no_batch and count == 0 { return point.write }
  }

  @first_uncovered(upper, from, count)
}

// Finds the first sector of a write that's covered. The write mustn't be watched.
fn Cover.first_covered(self, write: Access) -> Int? {
  var id = @root, count = 0, next = write.end
  while id != no_node {
    ([lower, upper], point) = (@points.nodes[id].children, @points.nodes[id].item)
    if point.sector <= write.start {
      count += @points.nodes[lower].item.total_change + point.change
      id = upper
    } else {
      next = min(next, point.sector)
      id = lower
    }
  }

  if count > 0 { write.start } else if next < write.end { next } else { none }
}
