// One task's requests that are free to run, merged into batches. The batches are kept both by
// sector, for merging and sweeping, and by age, so that none is passed over for ever.
//
// Only requests that hold their locks come here, so any order of them is safe.
import ./request { Access, Slot }
import ./tree { Node, Tree }

// Adjacent requests that can run as one command. `Chains` leads from the first to the last.
pub data Batch { access: Access, first: Slot, last: Slot }

// Says which request comes next in each batch. All of a scheduler's queues share one.
pub type Chains { next: List<Slot> }

pub fn Chains.new() -> Chains { Chains { next: [] } }

// Visits a batch's requests in the order of their sectors.
pub fn Chains.each(self, batch: Batch, visit: fn(Slot)) {
  var slot = batch.first
  loop {
    visit(slot)
    if slot == batch.last { return }
    slot = @next[slot]
  }
}

fn Chains.join(edit self, lower: Batch, upper: Batch) -> Batch {
  @next.grow_to(Int(lower.last) + 1, 0)
  @next[lower.last] = upper.first
  access = Access { ..lower.access, end: upper.access.end }
  Batch { access, first: lower.first, last: upper.last }
}

// A batch is as old as its oldest request.
type Entry { batch: Batch, arrival: Int, older: Node?, newer: Node? }

pub type Queue { entries: Tree<Entry>, oldest: Node?, newest: Node?, arrivals: Int }

pub fn Queue.new() -> Queue {
  Queue { entries: Tree.new(), oldest: none, newest: none, arrivals: 0 }
}

pub fn Queue.is_empty(self) -> Bool { @entries.is_empty() }

pub fn Queue.oldest_batch(self) -> Node? { @oldest }

// Returns the next batch of an upward sweep that has reached this sector, and wraps around.
pub fn Queue.batch_from(self, sector: Int) -> Node? {
  @entries.around(sector).1 else @entries.first()
}

pub fn Queue.batch(self, node: Node) -> Batch { @entries.value(node).batch }

pub fn Queue.remove(edit self, node: Node) {
  @link(@entries.value(node).older, @entries.value(node).newer)
  @entries.remove(node)
}

// Adds a request, and merges it with the batches on each side if they stay within `max_sectors`.
pub fn Queue.add(edit self, slot: Slot, access: Access, max_sectors: Int, edit chains: Chains) {
  batch = Batch { access, first: slot, last: slot }
  (below, above) = @entries.around(access.start)
  node = if below is some(lower) and can_merge(@batch(lower).access, access, max_sectors) {
    @entries.value(lower).batch = chains.join(@batch(lower), batch)
    lower
  } else {
    // A batch goes after any that start at the same sector, so that a sweep meets the oldest first.
    is_tied = above is some(upper) and @entries.key(upper) == access.start
    @insert(if is_tied { @entries.around(access.start + 1).0 } else { below }, batch)
  }

  // Reads may overlap, and then the batch just above can start inside this request.
  nearest = above else return
  next = if @entries.key(nearest) < access.end { @entries.around(access.end).1 } else { nearest }
  if next is some(upper) and can_merge(@batch(node).access, @batch(upper).access, max_sectors) {
    @absorb(node, upper, edit chains)
  }
}

fn can_merge(lower: Access, upper: Access, max_sectors: Int) -> Bool {
  lower.end == upper.start
    and lower.operation == upper.operation
    and upper.end - lower.start <= max_sectors
}

fn Queue.insert(edit self, previous: Node?, batch: Batch) -> Node {
  entry = Entry { batch, arrival: @arrivals, older: none, newer: none }
  node = @entries.insert_after(previous, batch.access.start, entry)
  @arrivals += 1
  @link(@newest, node)
  @link(node, none)
  node
}

// Merges the upper batch into the lower, which takes its place in line if that's further forward.
fn Queue.absorb(edit self, lower: Node, upper: Node, edit chains: Chains) {
  @entries.value(lower).batch = chains.join(@batch(lower), @batch(upper))
  if @entries.value(upper).arrival < @entries.value(lower).arrival {
    @entries.value(lower).arrival = @entries.value(upper).arrival
    @link(@entries.value(lower).older, @entries.value(lower).newer)
    @link(@entries.value(upper).older, lower)
    @link(lower, upper)
  }

  @remove(upper)
}

// Makes two entries neighbors by age. None stands for that end of the line.
fn Queue.link(edit self, older: Node?, newer: Node?) {
  if older is some(node) { @entries.value(node).newer = newer } else { @oldest = newer }
  if newer is some(node) { @entries.value(node).older = older } else { @newest = older }
}
