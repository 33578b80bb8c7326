// B+ trees of numbered items, whose nodes all share one list. Every operation takes logarithmic
// time in the worst case. Keys may repeat, and an item is in at most one tree.
//
// A node's entries stay in whichever slots they were put in, and one word lists the slots in order.
// So an edit moves no entries, and neither an edit nor a search has a branch that's hard to
// predict.

pub type Item = u32
pub type Key = Int where 0 <= it < 0x7fff_ffff_ffff_ffff
pub type Bound = Int where it >= 0

const width = 16

type NodeId = u32
type Rank = Int where 0 <= it <= width

// The first node stays empty, and stands for the root of an empty tree.
const no_node: NodeId = 0

// No search counts a vacant slot's key, and every search counts that of a branch's first child.
const vacant_key = Int.max_value()
const first_key = -1

// In a branch, the items are its children. A child's key is no greater than any key below it, and
// no less than any below the child before. A branch has at least two children, and a leaf has at
// least one item.
type Node {
  keys: [Int; width] = [vacant_key; width],
  items: [u32; width] = [0; width],
  order: u64 = 0xfedc_ba98_7654_3210,  // Four bits for each slot, with the vacant ones last.
  size: u8 = 0,
  parent: NodeId = no_node,
  previous: NodeId = no_node,  // Only leaves have neighbors.
  next: NodeId = no_node,      // In a vacant node, this is the next vacant one.
}

pub type Tree { root: NodeId = no_node, height: u8 = 0 }

// A place between two entries, or at one end. Any edit of its tree makes it stale.
pub type Cursor { leaf: NodeId, rank: Rank }

pub data Entry { key: Int, item: Item }

pub type Forest { nodes: List<Node>, leaves: List<NodeId>, vacant: NodeId }

pub fn Tree.new() -> Tree { Tree {} }

pub fn Tree.is_empty(self) -> Bool { @root == no_node }

pub fn Forest.new() -> Forest { Forest { nodes: [Node {}], leaves: [], vacant: no_node } }

// Returns the place after all the keys that are less than this one.
pub inline fn Forest.seek(self, tree: Tree, key: Bound) -> Cursor {
  var id = tree.root
  for _ in 0..tree.height {
    branch = @nodes[id]
    id = branch.item(branch.count_below(key) - 1)
  }

  Cursor { leaf: id, rank: @nodes[id].count_below(key) }
}

// Returns the place just before an item.
pub fn Forest.find(self, item: Item) -> Cursor {
  leaf = @leaves[item]
  Cursor { leaf, rank: @nodes[leaf].rank_of(item) }
}

pub inline fn Forest.before(self, at: Cursor) -> Entry? {
  if at.rank > 0 { return @nodes[at.leaf].entry(at.rank - 1) }
  previous = @nodes[at.leaf].previous
  if previous == no_node { none } else { @nodes[previous].entry(Int(@nodes[previous].size) - 1) }
}

pub inline fn Forest.after(self, at: Cursor) -> Entry? {
  if at.rank < @nodes[at.leaf].size { return @nodes[at.leaf].entry(at.rank) }
  next = @nodes[at.leaf].next
  if next == no_node { none } else { @nodes[next].entry(0) }
}

// Moves past the next entry, which has to exist.
pub inline fn Forest.step(self, at: Cursor) -> Cursor {
  leaf = @nodes[at.leaf]
  if at.rank < leaf.size {
    Cursor { ..at, rank: at.rank + 1 }
  } else {
    Cursor { leaf: leaf.next, rank: 1 }
  }
}

// Adds an item at the place that `seek` gave for its key, or for the next key up.
pub inline fn Forest.insert(edit self, edit tree: Tree, at: Cursor, key: Key, item: Item) {
  var leaf = at.leaf, rank = at.rank
  if leaf == no_node {
    leaf = @allocate()
    tree.root = leaf
  } else if @nodes[leaf].size == width {
    (leaf, rank) = @make_room(edit tree, leaf, rank, level: 0)
  }

  @nodes[leaf].insert(rank, key, item)
  if item >= @leaves.size { @leaves.grow_to(Int(item) + 1, no_node) }
  @leaves[item] = leaf
}

// Removes the entry after a cursor, and returns its item.
pub inline fn Forest.remove(edit self, edit tree: Tree, at: Cursor) -> ignorable Item {
  var leaf = at.leaf, rank = at.rank
  if rank == @nodes[leaf].size { (leaf, rank) = (@nodes[leaf].next, 0) }
  item = @nodes[leaf].remove(rank).item
  if @nodes[leaf].size == 0 { @remove_leaf(edit tree, leaf) }
  item
}

inline fn Node.count_below(self, key: Bound) -> Rank {
  var count = 0
  for slot in 0..width {
    count += if @keys[slot] < key { 1 } else { 0 }
  }

  count
}

inline fn Node.slot(self, rank: Int) -> Int {
  require 0 <= rank < width

  Int((@order >> (4 * rank)) & 15)
}

inline fn Node.item(self, rank: Int) -> u32 { @items[@slot(rank)] }

inline fn Node.entry(self, rank: Int) -> Entry {
  Entry { key: @keys[@slot(rank)], item: @item(rank) }
}

fn Node.rank_of(self, item: u32) -> Rank {
  for rank in 0..width {
    if @item(rank) == item { return rank }
  }

  panic("an item is in the node that it's recorded in")
}

// Takes the last slot in the order, which is vacant, and moves it to this rank.
inline fn Node.insert(edit self, rank: Int, key: Int, item: u32) {
  require 0 <= rank < width

  slot = @order >> 60
  lower = (u64(1) << (4 * rank)) - 1
  @order = (@order & lower) | (slot << (4 * rank)) | ((@order & ~lower) <<% 4)
  @keys[Int(slot)] = key
  @items[Int(slot)] = item
  @size += 1
}

inline fn Node.remove(edit self, rank: Int) -> ignorable Entry {
  require 0 <= rank < width

  entry = @entry(rank)
  slot = @slot(rank)
  lower = (u64(1) << (4 * rank)) - 1
  @order = (@order & lower) | ((@order >> 4) & ~lower) | (u64(slot) << 60)
  @keys[slot] = vacant_key
  @size -= 1
  entry
}

fn Node.set_first_key(edit self, key: Int) { @keys[@slot(0)] = key }

fn Forest.allocate(edit self) -> NodeId {
  if @vacant == no_node {
    @vacant = u32.of(@nodes.size) else panic("a forest has fewer than 2^32 nodes")
    @nodes.push(Node {})
  }

  id = @vacant
  @vacant = replace(edit @nodes[id].next, no_node)
  @nodes[id].previous = no_node
  @nodes[id].parent = no_node
  id
}

fn Forest.free(edit self, id: NodeId) {
  @nodes[id].next = @vacant
  @vacant = id
}

// Splits a full node, and returns the half and the rank that a place in it has become. A leaf's
// level is 0.
// allow(may-not-terminate): each call is one level nearer the root.
fn Forest.make_room(
  edit self,
  edit tree: Tree,
  lower: NodeId,
  rank: Rank,
  level: Int,
) -> (NodeId, Rank) {
  half = width / 2
  upper = @allocate()
  for moved in 0..half {
    entry = @nodes[lower].remove(half)
    @nodes[upper].insert(moved, entry.key, entry.item)
    if level == 0 { @leaves[entry.item] = upper } else { @nodes[entry.item].parent = upper }
  }

  key = @nodes[upper].entry(0).key
  if level == 0 {
    @link(upper, @nodes[lower].next)
    @link(lower, upper)
  } else {
    @nodes[upper].set_first_key(first_key)
  }

  if lower == tree.root {
    tree = Tree { root: @allocate(), height: tree.height + 1 }
    @adopt(edit tree, tree.root, 0, Entry { key: first_key, item: lower }, level + 1)
  }

  parent = @nodes[lower].parent
  @adopt(
    edit tree,
    parent,
    @nodes[parent].rank_of(lower) + 1,
    Entry { key, item: upper },
    level + 1,
  )
  if rank <= half { (lower, rank) } else { (upper, rank - half) }
}

fn Forest.adopt(edit self, edit tree: Tree, branch: NodeId, rank: Rank, child: Entry, level: Int) {
  is_full = @nodes[branch].size == width
  (parent, place) = if is_full {
    @make_room(edit tree, branch, rank, level)
  } else {
    (branch, rank)
  }

  @nodes[parent].insert(place, child.key, child.item)
  @nodes[child.item].parent = parent
}

fn Forest.link(edit self, previous: NodeId, next: NodeId) {
  if previous != no_node { @nodes[previous].next = next }
  if next != no_node { @nodes[next].previous = previous }
}

fn Forest.remove_leaf(edit self, edit tree: Tree, leaf: NodeId) {
  var branch = @nodes[leaf].parent, level = 1
  @link(@nodes[leaf].previous, @nodes[leaf].next)
  @free(leaf)
  if leaf == tree.root {
    tree.root = no_node
    return
  }

  @nodes[branch].remove(@nodes[branch].rank_of(leaf))
  @nodes[branch].set_first_key(first_key)
  while @nodes[branch].size == 1 {
    parent = @nodes[branch].parent
    child = @nodes[branch].remove(0).item
    @free(branch)
    if branch == tree.root {
      tree = Tree { root: child, height: tree.height - 1 }
      return
    }

    @give_to_sibling(edit tree, parent, @nodes[parent].rank_of(branch), child, level)
    (branch, level) = (parent, level + 1)
  }
}

// Removes the branch at this rank, and gives its only child to the branch beside it.
fn Forest.give_to_sibling(
  edit self,
  edit tree: Tree,
  parent: NodeId,
  rank: Rank,
  child: NodeId,
  level: Int,
) {
  key = @nodes[parent].remove(rank).key
  if rank > 0 {
    sibling = @nodes[parent].item(rank - 1)
    @adopt(edit tree, sibling, @nodes[sibling].size, Entry { key, item: child }, level)
  } else {
    sibling = @nodes[parent].entry(0)
    @nodes[parent].set_first_key(first_key)
    @nodes[sibling.item].set_first_key(sibling.key)
    @adopt(edit tree, sibling.item, 0, Entry { key: first_key, item: child }, level)
  }
}
