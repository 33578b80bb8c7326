// Finds the batches that clash with a request and are older than it, or are another task's. However
// they overlap, that takes logarithmic time for each size of batch, and for each one that's found.
//
// A batch is entered as two spans whose length is a power of two, one at each of its ends. Each
// length has a balanced (AVL) tree for reads and another for writes. All the spans in a tree are
// equally long, so those that overlap a request lie side by side.
import ./batch { BatchId }
import ./request { Access, Operation }

type NodeId = u32

// The first node stands for an empty tree.
const no_node: NodeId = 0

pub type Wanted = older_than(Int) | not_of_task(u32)

// Enough about some batches to tell whether any of them is wanted.
data Summary { oldest: Int, lowest_task: u32, highest_task: u32 }

const of_nothing = Summary {
  oldest: Int.max_value(),
  lowest_task: u32.max_value(),
  highest_task: 0,
}

// A tree is sorted by these.
type Place = (Int, BatchId)

data Node {
  start: Int = 0,
  batch: BatchId = 0,
  height: u8 = 0,
  children: [NodeId; 2] = [no_node; 2],  // In a vacant node, the first is the next vacant one.
  own: Summary = of_nothing,
  whole: Summary = of_nothing,  // This covers the nodes below it too.
}

pub type Index {
  roots: List<[NodeId; 2]> = [],  // For each power of two, the reads and then the writes.
  nodes: List<Node> = [Node {}],
  vacant: NodeId = no_node,
}

pub fn Index.new() -> Index { Index {} }

pub fn Index.add(edit self, batch: BatchId, access: Access, task: u32, age: Int) {
  (power, kind) = (power_for(access), Int(access.operation))
  if power >= @roots.size { @roots.grow_to(power + 1, [no_node; 2]) }
  own = of_one(task, age)
  for_each_span(access, start => {
    node = @allocate(Node { start, batch, height: 1, own, whole: own })
    @roots[power][kind] = @insert(@roots[power][kind], node)
  })
}

// The access has to be the one that the batch was added with.
pub fn Index.remove(edit self, batch: BatchId, access: Access) {
  (power, kind) = (power_for(access), Int(access.operation))
  for_each_span(access, start => {
    @roots[power][kind] = @delete(@roots[power][kind], (start, batch))
  })
}

// Adds each wanted batch that clashes with this access to `found`, once or twice.
pub fn Index.search(self, access: Access, wanted: Wanted, edit found: List<BatchId>) {
  for power, roots in @roots {
    after = access.start - (1 << power)
    @collect(roots[Int(Operation.write)], after, access.end, wanted, edit found)
    if access.operation is :write {
      @collect(roots[Int(Operation.read)], after, access.end, wanted, edit found)
    }
  }
}

pub fn Wanted.includes(self, task: u32, age: Int) -> Bool { of_one(task, age).has(self) }

fn of_one(task: u32, age: Int) -> Summary {
  Summary { oldest: age, lowest_task: task, highest_task: task }
}

fn power_for(access: Access) -> Int { access.sectors().bit_width() - 1 }

// Gives the start of each span. If the size is a power of two, one span covers it.
inline fn for_each_span(access: Access, visit: fn(Int)) {
  visit(access.start)
  last = access.end - (1 << power_for(access))
  if last != access.start { visit(last) }
}

fn Summary.has(self, wanted: Wanted) -> Bool {
  match wanted {
    :older_than(age) => @oldest < age
    :not_of_task(task) => @lowest_task < task or @highest_task > task
  }
}

fn Summary.plus(self, other: Summary) -> Summary {
  Summary {
    oldest: min(@oldest, other.oldest),
    lowest_task: min(@lowest_task, other.lowest_task),
    highest_task: max(@highest_task, other.highest_task),
  }
}

fn Node.place(self) -> Place { (@start, @batch) }

// Finds the wanted spans that start after one sector and before another.
// allow(may-not-terminate): each call is one level further from the root.
fn Index.collect(
  self,
  root: NodeId,
  after: Int,
  before: Int,
  wanted: Wanted,
  edit found: List<BatchId>,
) {
  node = @nodes[root]
  if not node.whole.has(wanted) { return }
  if after < node.start {
    @collect(node.children[0], after, before, wanted, edit found)
  }

  if after < node.start < before and node.own.has(wanted) { found.push(node.batch) }
  if node.start < before {
    @collect(node.children[1], after, before, wanted, edit found)
  }
}

fn Index.allocate(edit self, node: Node) -> NodeId {
  if @vacant == no_node {
    @vacant = u32.of(@nodes.size) else panic("an index has fewer than 2^32 nodes")
    @nodes.push(Node {})
  }

  id = @vacant
  @vacant = replace(edit @nodes[id], node).children[0]
  id
}

// The functions from here on each edit a tree, and return its new root.

// allow(may-not-terminate): each call is one level further from the root.
fn Index.insert(edit self, root: NodeId, node: NodeId) -> NodeId {
  if root == no_node { return node }
  side = Int(@nodes[node].place() > @nodes[root].place())
  @nodes[root].children[side] = @insert(@nodes[root].children[side], node)
  @balance(root)
}

// allow(may-not-terminate): each call is one level further from the root.
fn Index.delete(edit self, root: NodeId, place: Place) -> NodeId {
  require root != no_node

  if place != @nodes[root].place() {
    side = Int(place > @nodes[root].place())
    @nodes[root].children[side] = @delete(@nodes[root].children[side], place)
    return @balance(root)
  }

  [lower, upper] = replace(edit @nodes[root].children, [@vacant, no_node])
  @vacant = root
  if upper == no_node { return lower }
  var next = upper
  while @nodes[next].children[0] != no_node { next = @nodes[next].children[0] }
  @nodes[next].children = [lower, @detach_first(upper)]
  @balance(next)
}

// allow(may-not-terminate): each call is one level further from the root.
fn Index.detach_first(edit self, root: NodeId) -> NodeId {
  [lower, upper] = @nodes[root].children
  if lower == no_node { return upper }
  @nodes[root].children[0] = @detach_first(lower)
  @balance(root)
}

// One of the root's children has changed, and may be two levels taller or shorter than the other.
fn Index.balance(edit self, root: NodeId) -> NodeId {
  lean = @lean(root)
  if lean.abs() < 2 { return @summarize(root) }
  side = Int(lean > 0)
  child = @nodes[root].children[side]
  if @lean(child) * lean < 0 { @nodes[root].children[side] = @rotate(child, 1 - side) }
  @rotate(root, side)
}

// Makes the child on this side the root.
fn Index.rotate(edit self, root: NodeId, side: Int) -> NodeId {
  child = @nodes[root].children[side]
  @nodes[root].children[side] = @nodes[child].children[1 - side]
  @nodes[child].children[1 - side] = @summarize(root)
  @summarize(child)
}

inline fn Index.summarize(edit self, root: NodeId) -> NodeId {
  [lower, upper] = @nodes[root].children
  @nodes[root].height = max(@nodes[lower].height, @nodes[upper].height) + 1
  @nodes[root].whole = @nodes[root].own.plus(@nodes[lower].whole).plus(@nodes[upper].whole)
  root
}

// How much taller the root's upper child is than its lower.
inline fn Index.lean(self, root: NodeId) -> Int {
  [lower, upper] = @nodes[root].children
  Int(@nodes[upper].height) - Int(@nodes[lower].height)
}
