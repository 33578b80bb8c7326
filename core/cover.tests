import random
import ./avl { checked_items }
import ./batch { Part }

// Checks that a cover counts just the held requests, and watches a sector of each hurried write.
pub fn check_cover(cover: Cover, batches: Batches) {
  var changes = Map<Int, Int>(), writes = List<BatchId>()
  for id, batch in batches.all {
    if batch.count == 0 { continue }
    if is_watched(batch) { writes.push(u32(id)) }
    if batch.is_held {
      changes.get_or_insert(batch.start, 0) += 1
      changes.get_or_insert(batch.end, 0) -= 1
    }
  }

  var watched = List<BatchId>()
  for point in checked_items(cover.points, [cover.root]) {
    expect point.change == (changes.swap_remove(point.sector) else 0)
    expect point.change != 0 or point.write != no_batch
    if point.write == no_batch { continue }
    write = batches.all[point.write]
    expect write.start <= point.sector < write.end and cover.watched[point.write] == point.sector
    watched.push(point.write)
  }

  expect changes.all((_, change) => change == 0) and watched.sorted() == writes
}

fn overlap(a: Batch, b: Batch) -> Bool { a.start < b.end and b.start < a.end }

fn Batches.make(edit self, access: Access) -> BatchId {
  @add(0, access, Part { tag: 0, sectors: access.sectors(), submitted: 0s })
}

// Writes also come back with nothing to follow them, as one may that was held at a cancel.
test "the cover finds just the writes that canceled reads were the last to follow" (seed: u32) {
  set_time_limit(120s)
  var rng = random.new(seed), batches = Batches.new(), reads = List<BatchId>()
  (base, longest) = ([0, Int.max_value() - 140][rng.below(2)], [2, 6, 40][rng.below(3)])
  writes = List.filled_by(20, n => {
    (start, end) = (base + 5 * n + rng.below(2), base + 5 * n + 2 + rng.below(4))
    batches.make(Access { operation: :write, start, end })
  })

  var cover = Cover.new(batches)
  for _ in 0..50 {
    for id in writes {
      if batches.all[id].is_in_way(:anyone) or rng.chance(0.5) { continue }
      batches.all[id].ways[0] = true
      cover.add(id, batches.all[id])
    }

    for _ in 0..rng.below(8) {
      start = base + rng.below(100)
      id = batches.make(Access { operation: :read, start, end: start + 1 + rng.below(longest) })
      batches.all[id].is_held = true
      cover.add(id, batches.all[id])
      reads.push(id)
    }

    rng.shuffle(edit reads)
    ids = reads.split_off(reads.size - rng.below(reads.size / 2 + 1))
    canceled = ids.map(id => batches.all[id])
    expected = writes.filter(id => {
      write = batches.all[id]
      write.is_in_way(:anyone)
        and canceled.any(read => overlap(read, write))
        and not reads.any(read => overlap(batches.all[read], write))
    })

    for id in ids {
      cover.remove(id, batches.all[id])
      batches.remove(id)
    }

    var found = List<BatchId>()
    for read in canceled {
      while cover.take_unfollowed(read.access(), batches) is some(id) {
        batches.all[id].ways[0] = false
        found.push(id)
      }
    }

    expect found.sorted() == expected
    check_cover(cover, batches)
  }
}
