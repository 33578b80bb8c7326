import random

// Returns a subtree's height, after checking its links and that it's balanced.
fn checked_height(tree: Tree<Int>, node: Node, parent: Node) -> Int {
  if node == no_node { return 0 }

  links = tree.links[node]
  left_height = checked_height(tree, links.children[left], node)
  right_height = checked_height(tree, links.children[right], node)
  expect links.parent == parent
  expect links.balance == right_height - left_height and -1 <= links.balance <= 1
  1 + max(left_height, right_height)
}

fn Tree.insert(edit self, key: Int, take value: V) -> Node {
  @insert_after(@around(key + 1).0, key, value)
}

data Entry { key: Int, value: Int, node: Node }

fn entries(tree: Tree<Int>) -> List<Entry> {
  var found = List<Entry>(), at = tree.first()
  while at is some(node) {
    found.push(Entry { key: tree.key(node), value: tree.value(node), node })
    at = tree.next(node)
  }

  found
}

test "it stays balanced, and agrees with a sorted list" (seed: u32) {
  var rng = random.new(seed), tree = Tree<Int>.new(), model = List<Entry>()
  for step in 0..240 {
    // The tree grows for the first half, and shrinks for the second.
    key = rng.below(60)
    if model.is_empty() or rng.chance(if step < 120 { 0.8 } else { 0.2 }) {
      node = tree.insert(key, step)
      model.insert(model.count(entry => entry.key <= key), Entry { key, value: step, node })
    } else {
      tree.remove(model.remove(rng.below(model.size)).node)
    }

    _ = checked_height(tree, tree.root, no_node)
    expect entries(tree) == model and tree.is_empty() == model.is_empty()
    (below, above) = tree.around(key)
    expect below == model.last_where(entry => entry.key < key)?.node
    expect above == model.first_where(entry => entry.key >= key)?.node
  }
}

test "keys that are in order, or all the same, make a shallow tree" {
  stride = each(1, 0, -1)
  var tree = Tree<Int>.new()
  for n in 0..4095 { _ = tree.insert(n * stride, n) }
  expect checked_height(tree, tree.root, no_node) == 12
}

test "a steady turnover needs no more memory" {
  var tree = Tree<Int>.new()
  for n in 0..100 { tree.remove(tree.insert(n, n)) }
  expect tree.links.size == 1
}
