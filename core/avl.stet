// Balanced (AVL) trees whose nodes all share one list. Each item keeps a summary of those below it,
// so that a search can skip a whole subtree.

pub type NodeId = u32

// The first node stands for an empty tree.
pub const no_node: NodeId = 0

pub trait Summarized {
  // A tree is sorted by this, and no two of its items may tie.
  precedes(self, other: Self) -> Bool

  // Brings its summary up to date, from the items at the tops of its two subtrees.
  summarize(edit self, lower: Self, upper: Self)
}

pub data Node<Item: Plain> {
  item: Item,
  height: u8 = 0,
  children: [NodeId; 2] = [no_node; 2],  // In a vacant node, the first is the next vacant one.
}

pub type Avl<Item: Plain + Summarized> { pub readonly nodes: List<Node<Item>>, vacant: NodeId }

// The blank item has the summary of an empty tree.
pub fn Avl.new(blank: Item) -> Avl<Item> { Avl { nodes: [Node { item: blank }], vacant: no_node } }

// Returns the item that this one ties with.
pub fn Avl.get(self, root: NodeId, item: Item) -> Item? {
  var id = root
  while id != no_node {
    side = @side_for(item, id) else return @nodes[id].item
    id = @nodes[id].children[side]
  }

  none
}

// The functions from here on each edit a tree, and return its new root.

// Adds an item, in place of any that it ties with.
// allow(may-not-terminate): each call is one level further from the root.
pub fn Avl.put(edit self, root: NodeId, item: Item) -> NodeId {
  if root == no_node { return @summarize(@allocate(item)) }
  side = @side_for(item, root) else {
    @nodes[root].item = item
    return @summarize(root)
  }

  @nodes[root].children[side] = @put(@nodes[root].children[side], item)
  @balance(root)
}

// Removes the item that this one ties with.
// allow(may-not-terminate): each call is one level further from the root.
pub fn Avl.delete(edit self, root: NodeId, item: Item) -> NodeId {
  require root != no_node

  if @side_for(item, root) is some(side) {
    @nodes[root].children[side] = @delete(@nodes[root].children[side], item)
    return @balance(root)
  }

  [lower, upper] = replace(edit @nodes[root].children, [@vacant, no_node])
  @vacant = root
  if upper == no_node { return lower }
  var next = upper
  while @nodes[next].children[0] != no_node { next = @nodes[next].children[0] }
  @nodes[next].children = [lower, @detach_first(upper)]
  @balance(next)
}

// allow(may-not-terminate): each call is one level further from the root.
fn Avl.detach_first(edit self, root: NodeId) -> NodeId {
  [lower, upper] = @nodes[root].children
  if lower == no_node { return upper }
  @nodes[root].children[0] = @detach_first(lower)
  @balance(root)
}

// One of the root's children has changed, and may be two levels taller or shorter than the other.
fn Avl.balance(edit self, root: NodeId) -> NodeId {
  lean = @lean(root)
  if lean.abs() < 2 { return @summarize(root) }
  side = Int(lean > 0)
  child = @nodes[root].children[side]
  if @lean(child) * lean < 0 { @nodes[root].children[side] = @rotate(child, 1 - side) }
  @rotate(root, side)
}

// Makes the child on this side the root.
fn Avl.rotate(edit self, root: NodeId, side: Int) -> NodeId {
  child = @nodes[root].children[side]
  @nodes[root].children[side] = @nodes[child].children[1 - side]
  @nodes[child].children[1 - side] = @summarize(root)
  @summarize(child)
}

inline fn Avl.summarize(edit self, root: NodeId) -> NodeId {
  [lower, upper] = @nodes[root].children
  @nodes[root].height = max(@nodes[lower].height, @nodes[upper].height) + 1
  @nodes[root].item.summarize(@nodes[lower].item, @nodes[upper].item)
  root
}

fn Avl.allocate(edit self, item: Item) -> NodeId {
  if @vacant == no_node {
    @nodes.push(Node { item })
    return u32.of(@nodes.size - 1) else panic("there are fewer than 2^32 nodes")
  }

  id = @vacant
  @vacant = replace(edit @nodes[id], Node { item }).children[0]
  id
}

// Which of the root's children an item belongs under, or none if it ties with the root's.
inline fn Avl.side_for(self, item: Item, root: NodeId) -> Int? {
  other = @nodes[root].item
  if item.precedes(other) { 0 } else if other.precedes(item) { 1 } else { none }
}

// How much taller the root's upper child is than its lower.
inline fn Avl.lean(self, root: NodeId) -> Int {
  [lower, upper] = @nodes[root].children
  Int(@nodes[upper].height) - Int(@nodes[lower].height)
}
