// An AVL tree whose nodes live in one list. Every operation takes logarithmic time in the worst
// case, which a SortedMap doesn't promise, and a node keeps its number until it's removed, so
// other structures can link to it. Keys may repeat.

// Refers to an entry until that's removed. After that the number may be reused.
pub type Node = u32

// Links aren't optionals, so that a node's key and links fit in 24 bytes.
const no_node: Node = 0xffff_ffff

// The other side from s is 1 - s.
type Side = Int where 0 <= it <= 1

const left = 0
const right = 1

type Links {
  key: Int,
  children: [Node; 2],
  parent: Node,  // In a vacant node, this is the next vacant one.
  balance: i32,  // The right subtree's height minus the left's.
}

// The values are kept apart from the links, so that a search touches less memory.
pub type Tree<V: Owned> { links: List<Links>, values: List<V>, root: Node, vacant: Node }

pub fn Tree.new() -> Tree<V> {
  Tree { links: [], values: [], root: no_node, vacant: no_node }
}

pub fn Tree.is_empty(self) -> Bool { @root == no_node }

pub fn Tree.key(self, node: Node) -> Int { @links[node].key }

pub fn Tree.value(self, node: Node) -> edit V { @values[node] }

// Returns the last entry whose key is less than `key`, and the first whose key isn't.
pub fn Tree.around(self, key: Int) -> (Node?, Node?) {
  var below = no_node, above = no_node, node = @root
  while node != no_node {
    links = @links[node]
    is_below = links.key < key
    below = if is_below { node } else { below }
    above = if is_below { above } else { node }
    node = links.children[Int(is_below)]
  }

  (present(below), present(above))
}

pub fn Tree.first(self) -> Node? { @leftmost(try present(@root)) }

pub fn Tree.next(self, node: Node) -> Node? {
  if present(@links[node].children[right]) is some(child) { return @leftmost(child) }

  var child = node
  loop {
    parent = try present(@links[child].parent)
    if @links[parent].children[left] == child { return parent }
    child = parent
  }
}

// Adds an entry just after `previous`, or at the front. Callers have always just searched for the
// place, so this doesn't search again, and it's up to them to keep the keys in order.
pub fn Tree.insert_after(edit self, previous: Node?, key: Int, take value: V) -> Node {
  var parent = previous else no_node, side: Side = right
  subtree = if parent == no_node { @root } else { @links[parent].children[right] }
  if subtree != no_node { (parent, side) = (@leftmost(subtree), left) }

  node = @allocate(Links { key, children: [no_node; 2], parent, balance: 0 }, value)
  @attach(parent, side, node)
  @rebalance_after_growth(node)
  node
}

// The entry's value stays in memory until its node is reused.
pub fn Tree.remove(edit self, node: Node) {
  links = @links[node]
  if links.children[left] != no_node and links.children[right] != no_node {
    @replace_with_successor(node)
  } else {
    child = links.children[Int(links.children[left] == no_node)]
    side = @side_of(node)
    @replace(node, child)
    @rebalance_after_shrinking(links.parent, side)
  }

  @links[node].parent = @vacant
  @vacant = node
}

fn present(node: Node) -> Node? {
  if node == no_node { none } else { node }
}

// The balance of a node that's one level taller on this side.
fn lean(side: Side) -> i32 {
  if side == right { 1 } else { -1 }
}

fn Tree.leftmost(self, top: Node) -> Node {
  var node = top
  while @links[node].children[left] != no_node { node = @links[node].children[left] }
  node
}

// Which child of its parent a node is. The root counts as a left child.
fn Tree.side_of(self, node: Node) -> Side {
  parent = @links[node].parent
  Int(parent != no_node and @links[parent].children[right] == node)
}

fn Tree.allocate(edit self, links: Links, take value: V) -> Node {
  node = present(@vacant) else {
    if @links.size >= no_node { panic("a tree has fewer than 2^32 entries") }
    @links.push(links)
    @values.push(value)
    return u32(@links.size - 1)
  }

  @vacant = @links[node].parent
  @links[node] = links
  @values[node] = value
  node
}

fn Tree.attach(edit self, parent: Node, side: Side, child: Node) {
  if parent == no_node { @root = child } else { @links[parent].children[side] = child }
  if child != no_node { @links[child].parent = parent }
}

// Hangs `other` where `node` hangs now.
fn Tree.replace(edit self, node: Node, other: Node) {
  @attach(@links[node].parent, @side_of(node), other)
}

// The successor is relinked and not copied, since its number has to stay the same.
fn Tree.replace_with_successor(edit self, node: Node) {
  links = @links[node]
  successor = @leftmost(links.children[right])
  var shrunk = successor, side: Side = right
  if successor != links.children[right] {
    (shrunk, side) = (@links[successor].parent, left)
    @attach(shrunk, left, @links[successor].children[right])
    @attach(successor, right, links.children[right])
  }

  @replace(node, successor)
  @attach(successor, left, links.children[left])
  @links[successor].balance = links.balance
  @rebalance_after_shrinking(shrunk, side)
}

fn Tree.rebalance_after_growth(edit self, leaf: Node) {
  var grown = leaf
  while present(@links[grown].parent) is some(node) {
    side = @side_of(grown)
    @links[node].balance += lean(side)
    if @links[node].balance == 0 { return }
    if @links[node].balance != lean(side) {
      _ = @restore_balance(node, side)
      return
    }

    grown = node
  }
}

fn Tree.rebalance_after_shrinking(edit self, lowest: Node, shrunk_side: Side) {
  var node = lowest, side = shrunk_side
  while node != no_node {
    @links[node].balance -= lean(side)
    if @links[node].balance == -2 * lean(side) { node = @restore_balance(node, 1 - side) }
    if @links[node].balance != 0 { return }  // The subtree is as tall as it was.
    side = @side_of(node)
    node = @links[node].parent
  }
}

// Rotates a subtree that's two levels taller on one side, and returns its new top.
fn Tree.restore_balance(edit self, node: Node, tall: Side) -> Node {
  child = @links[node].children[tall]
  tilt = lean(tall)
  if @links[child].balance != -tilt {
    @lift_child(node, tall)
    @links[child].balance -= tilt
    @links[node].balance = -@links[child].balance
    return child
  }

  grandchild = @links[child].children[1 - tall]
  balance = @links[grandchild].balance
  @lift_child(child, 1 - tall)
  @lift_child(node, tall)
  @links[node].balance = if balance == tilt { -tilt } else { 0 }
  @links[child].balance = if balance == -tilt { tilt } else { 0 }
  @links[grandchild].balance = 0
  grandchild
}

fn Tree.lift_child(edit self, node: Node, side: Side) {
  child = @links[node].children[side]
  @replace(node, child)
  @attach(node, side, @links[child].children[1 - side])
  @attach(child, 1 - side, node)
}
