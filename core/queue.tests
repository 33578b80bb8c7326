import random

fn reading(start: Int, end: Int) -> Access { Access { operation: :read, start, end } }

// Adds the requests, and then returns the slots of each batch, from the oldest to the newest.
fn batches(requests: [Access], max_sectors: Int = 100) -> List<List<Int>> {
  var queue = Queue.new(), chains = Chains.new(), found = List<List<Int>>()
  for slot, access in requests { queue.add(u32(slot), access, max_sectors, edit chains) }
  while queue.oldest_batch() is some(node) {
    var slots = List<Int>()
    chains.each(queue.batch(node), slot => slots.push(Int(slot)))
    found.push(slots)
    queue.remove(node)
  }

  expect queue.is_empty()
  found
}

test "a request merges behind, in front, or between two others" {
  expect batches([reading(0, 8), reading(8, 16)]) == [[0, 1]]
  expect batches([reading(8, 16), reading(0, 8)]) == [[1, 0]]
  expect batches([reading(0, 8), reading(16, 24), reading(8, 16)]) == [[0, 2, 1]]
  expect batches([reading(8, 16), reading(2, 4), reading(0, 8)]) == [[2, 0], [1]]
}

test "requests don't merge across a gap, with another operation, or past the limit" {
  expect batches([reading(0, 8), reading(9, 16)]) == [[0], [1]]
  expect batches([reading(0, 8), Access { operation: :write, start: 8, end: 16 }]) == [[0], [1]]
  expect batches([reading(0, 8), reading(8, 16), reading(16, 17)], 16) == [[0, 1], [2]]
}

test "a merged batch is as old as its oldest request" {
  expect batches([reading(8, 16), reading(50, 58), reading(0, 8)]) == [[2, 0], [1]]
  expect batches([reading(16, 24), reading(50, 58), reading(0, 8), reading(8, 16)])
    == [[2, 3, 0], [1]]
}

test "a sweep goes upward, and wraps around" {
  var queue = Queue.new(), chains = Chains.new()
  for slot, start in [50, 10, 30] {
    queue.add(u32(slot), reading(start, start + 1), 8, edit chains)
  }

  starts = [0, 10, 11, 50, 51].map(sector => {
    queue.batch(queue.batch_from(sector) else panic("it has batches")).access.start
  })

  expect starts == [10, 10, 30, 50, 10]
}

test "a run of blocks becomes one batch, whatever order they come in" (seed: u32) {
  var rng = random.new(seed), blocks = List.filled_by(12, n => reading(8 * n, 8 * n + 8))
  rng.shuffle(edit blocks)
  merged = batches(blocks)
  expect merged.size == 1
  expect merged[0].map(slot => blocks[slot].start) == List.filled_by(12, n => 8 * n)
}
