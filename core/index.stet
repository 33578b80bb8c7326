// Finds the batches that clash with a request and are older than it, or are another task's. However
// they overlap, that takes logarithmic time for each size of batch, and for each one that's found.
//
// A batch is entered as two spans whose length is a power of two, one at each of its ends. Each
// length has a balanced (AVL) tree for reads and another for writes. All the spans in a tree are
// equally long, so those that overlap a request lie side by side.
import ./avl { Avl, NodeId, Summarized, no_node }
import ./batch { BatchId }
import ./request { Access, Operation }

pub type Wanted = older_than(Int) | not_of_task(u32)

// Enough about some batches to tell whether any of them is wanted.
data Summary { oldest: Int, lowest_task: u32, highest_task: u32 }

const of_nothing = Summary {
  oldest: Int.max_value(),
  lowest_task: u32.max_value(),
  highest_task: 0,
}

data Span {
  start: Int = 0,
  batch: BatchId = 0,
  own: Summary = of_nothing,
  whole: Summary = of_nothing,  // This covers the spans below it too.
}

Span is Summarized {
  fn precedes(self, other: Span) -> Bool { (@start, @batch) < (other.start, other.batch) }

  fn summarize(edit self, lower: Span, upper: Span) {
    @whole = @own.plus(lower.whole).plus(upper.whole)
  }
}

pub type Index {
  roots: List<[NodeId; 2]> = [],  // For each power of two, the reads and then the writes.
  spans: Avl<Span> = Avl.new(Span {}),
}

pub fn Index.new() -> Index { Index {} }

pub fn Index.add(edit self, batch: BatchId, access: Access, task: u32, age: Int) {
  (power, kind) = (power_for(access), Int(access.operation))
  if power >= @roots.size { @roots.grow_to(power + 1, [no_node; 2]) }
  own = of_one(task, age)
  for_each_span(access, start => {
    @roots[power][kind] = @spans.put(@roots[power][kind], Span { start, batch, own })
  })
}

// The access has to be the one that the batch was added with.
pub fn Index.remove(edit self, batch: BatchId, access: Access) {
  (power, kind) = (power_for(access), Int(access.operation))
  for_each_span(access, start => {
    @roots[power][kind] = @spans.delete(@roots[power][kind], Span { start, batch })
  })
}

// Adds each wanted batch that clashes with this access to `found`, once or twice.
pub fn Index.search(self, access: Access, wanted: Wanted, edit found: List<BatchId>) {
  for power, roots in @roots {
    after = access.start - (1 << power)
    @collect(roots[Int(Operation.write)], after, access.end, wanted, edit found)
    if access.operation is :write {
      @collect(roots[Int(Operation.read)], after, access.end, wanted, edit found)
    }
  }
}

pub fn Wanted.includes(self, task: u32, age: Int) -> Bool { of_one(task, age).has(self) }

fn of_one(task: u32, age: Int) -> Summary {
  Summary { oldest: age, lowest_task: task, highest_task: task }
}

fn power_for(access: Access) -> Int { access.sectors().bit_width() - 1 }

// Gives the start of each span. If the size is a power of two, one span covers it.
inline fn for_each_span(access: Access, visit: fn(Int)) {
  visit(access.start)
  last = access.end - (1 << power_for(access))
  if last != access.start { visit(last) }
}

fn Summary.has(self, wanted: Wanted) -> Bool {
  match wanted {
    :older_than(age) => @oldest < age
    :not_of_task(task) => @lowest_task < task or @highest_task > task
  }
}

fn Summary.plus(self, other: Summary) -> Summary {
  Summary {
    oldest: min(@oldest, other.oldest),
    lowest_task: min(@lowest_task, other.lowest_task),
    highest_task: max(@highest_task, other.highest_task),
  }
}

// Finds the wanted spans that start after one sector and before another.
// allow(may-not-terminate): each call is one level further from the root.
fn Index.collect(
  self,
  root: NodeId,
  after: Int,
  before: Int,
  wanted: Wanted,
  edit found: List<BatchId>,
) {
  node = @spans.nodes[root]
  span = node.item
  if not span.whole.has(wanted) { return }
  if after < span.start {
    @collect(node.children[0], after, before, wanted, edit found)
  }

  if after < span.start < before and span.own.has(wanted) { found.push(span.batch) }
  if span.start < before {
    @collect(node.children[1], after, before, wanted, edit found)
  }
}
