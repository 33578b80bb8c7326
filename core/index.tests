import random
import ./avl { checked_items }

// Returns the batches that an index has, after checking its trees.
pub fn checked_index(index: Index) -> List<BatchId> {
  spans = checked_items(index.spans, index.roots.flat_map(roots => copy roots[..]))
  Set.of(spans.map(span => span.batch)).keys().sorted()
}

data Entry { batch: BatchId, access: Access, task: u32, age: Int }

fn Entry.matches(self, access: Access, wanted: Wanted) -> Bool {
  overlaps = @access.start < access.end and access.start < @access.end
  overlaps and (@access.operation is :write or access.operation is :write) and match wanted {
    :older_than(age) => @age < age
    :not_of_task(task) => @task != task
  }
}

test "a search finds just the wanted batches that clash" (seed: u32) {
  set_time_limit(120s)
  var rng = random.new(seed), index = Index.new(), model = List<Entry>()
  (unit, span, sizes) = ([1, 3, 1 << 55][rng.below(3)], 1 + rng.below(120), 1 + rng.below(130))
  base = [0, Int.max_value() - 250 * unit][rng.below(2)]
  for step in 0..300 {
    start = base + rng.below(span) * unit
    operation: Operation = if rng.chance(0.5) { :write } else { :read }
    access = Access { operation, start, end: start + (1 + rng.below(sizes)) * unit }
    (task, age) = (u32(rng.below(3)), rng.below(50))

    var found = List<BatchId>()
    wanted: Wanted = if rng.chance(0.5) { :older_than(age) } else { :not_of_task(task) }
    index.search(access, wanted, edit found)
    expected = model.filter(entry => entry.matches(access, wanted)).map(entry => entry.batch)
    expect Set.of(found) == Set.of(expected) and found.size <= 2 * expected.size

    // The index grows for the first half, and shrinks for the second.
    if model.is_empty() or rng.chance(if step < 150 { 0.85 } else { 0.15 }) {
      index.add(u32(step), access, task, age)
      model.push(Entry { batch: u32(step), access, task, age })
    } else {
      entry = model.remove(rng.below(model.size))
      index.remove(entry.batch, entry.access)
    }

    if step % 10 == 0 {
      expect checked_index(index) == model.map(entry => entry.batch)
    }
  }
}
