import random
import ./batch { Part }
import ./forest { checked_entries }
import ./hurried { check_hurried }
import ./request { Access }

// Returns the batches from the oldest on, after checking that the trees agree with them.
pub fn checked_queue(queue: Queue, stock: Stock) -> List<BatchId> {
  var ids = List<BatchId>(), id = queue.oldest
  while id != no_batch {
    batch = stock.batches.all[id]
    expect batch.older == (ids.last() else no_batch) and not batch.is_held
    expect batch.count == 1 or batch.sectors() <= stock.max_sectors
    ids.push(id)
    id = batch.newer
  }

  expect queue.newest == (ids.last() else no_batch)
  expect ids.map(each => stock.batches.all[each].age).is_sorted()
  expect queue.tails.all(tail => tail.limit <= 0 or ids.has(tail.batch))

  entries = checked_entries(stock.forest, queue.tree)
  expect entries.all(entry => entry.key == stock.batches.all[entry.item].start)
  expect entries.map(entry => entry.key).is_sorted()
  if ids.size != 1 or not queue.tree.is_empty() {
    expect entries.map(entry => entry.item).sorted() == ids.sorted()
  }

  check_hurried(queue.hurried, ids, stock.batches, stock.hurried)
  ids
}

fn reading(start: Int, end: Int) -> Access { Access { operation: :read, start, end } }

// Each request's tag is its place in the list.
fn Queue.add_all(edit self, requests: [Access], edit stock: Stock) {
  for tag, access in requests {
    id = stock.batches.add(0, access, Part { tag, sectors: access.sectors(), submitted: 0s })
    @add(id, edit stock, (lower, upper, edit all) => all.join(lower, upper))
  }
}

// Adds the requests, and then returns the tags of each batch, from the oldest to the newest.
fn batches(requests: [Access], max_sectors: Int = 100) -> List<List<Int>> {
  var queue = Queue.new(), stock = Stock.new(max_sectors), found = List<List<Int>>()
  queue.add_all(requests, edit stock)
  while not queue.is_empty() {
    id = queue.take_first(edit stock)
    found.push(stock.batches.map(id, (_, part) => part.tag))
  }

  expect queue.tree.is_empty()
  found
}

test "a request merges behind, in front, or between two others" {
  expect batches([reading(0, 8), reading(8, 16)]) == [[0, 1]]
  expect batches([reading(8, 16), reading(0, 8)]) == [[1, 0]]
  expect batches([reading(0, 8), reading(16, 24), reading(8, 16)]) == [[0, 2, 1]]
  expect batches([reading(8, 16), reading(2, 4), reading(0, 8)]) == [[2, 0], [1]]
}

test "requests don't merge across a gap, with another operation, or past the limit" {
  expect batches([reading(0, 8), reading(9, 16)]) == [[0], [1]]
  expect batches([reading(0, 8), Access { operation: :write, start: 8, end: 16 }]) == [[0], [1]]
  expect batches([reading(0, 8), reading(8, 16), reading(16, 17)], 16) == [[0, 1], [2]]
}

test "a merged batch is as old as its oldest request" {
  expect batches([reading(8, 16), reading(50, 58), reading(0, 8)]) == [[2, 0], [1]]
  expect batches([reading(16, 24), reading(50, 58), reading(0, 8), reading(8, 16)])
    == [[2, 3, 0], [1]]
}

test "a sweep goes upward, and wraps around" {
  starts = [0, 10, 11, 50, 51].map(sector => {
    var queue = Queue.new(), stock = Stock.new(8)
    queue.add_all([50, 10, 30].map(start => reading(start, start + 1)), edit stock)
    id = queue.take_next(sector, room: 1, Settings {}, edit stock) else panic("it has batches")
    stock.batches.all[id].start
  })

  expect starts == [10, 10, 30, 50, 10]
}

// Returns the place in the list of the request that a sweep takes once it has reached sector 1,000.
fn swept_first(requests: [Access]) -> Int {
  var queue = Queue.new(), stock = Stock.new(8)
  queue.add_all(requests + [reading(1_000, 1_100)], edit stock)
  id = queue.take_next(1_000, room: 999, Settings {}, edit stock) else panic("it fits")
  stock.batches.map(id, (_, part) => part.tag)[0]
}

test "a sweep goes back for the nearest read below, if that carries on" {
  expect swept_first([reading(872, 1_001)]) == 0
  expect swept_first([reading(871, 1_001)]) == 1
  expect swept_first([reading(900, 1_000)]) == 1
  expect swept_first([Access { operation: :write, start: 900, end: 1_001 }]) == 1
  expect swept_first([reading(900, 1_001), reading(950, 1_001)]) == 1
  expect swept_first([reading(900, 1_001), reading(950, 960)]) == 2
  expect swept_first([reading(900, 1_001), reading(900, 1_001)]) == 0
}

test "a run of blocks becomes one batch, whatever order they come in" (seed: u32) {
  var rng = random.new(seed), blocks = List.filled_by(12, n => reading(8 * n, 8 * n + 8))
  rng.shuffle(edit blocks)
  merged = batches(blocks)
  expect merged.size == 1
  expect merged[0].map(tag => blocks[tag].start) == List.filled_by(12, n => 8 * n)
}

test "taking the reads leaves the writes in order, and a later read doesn't merge with those taken" {
  var queue = Queue.new(), stock = Stock.new(100)
  writes = [100, 300, 200].map(start => Access { operation: :write, start, end: start + 8 })
  requests = [writes[0], reading(0, 8), writes[1], reading(50, 58), reading(8, 16), writes[2]]
  queue.add_all(requests, edit stock)
  taken = queue.take_reads(3, edit stock).map(id => stock.batches.map(id, (_, part) => part.tag))
  expect taken == [[3], [1, 4]]

  expect queue.tail_for(reading(16, 24), stock) is none
  expect checked_queue(queue, stock).map(id => stock.batches.all[id].access()) == writes
}
