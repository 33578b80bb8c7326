import random

// Adds a subtree's leaves to a list, after checking its shape and that its keys are in this range.
fn Forest.check(self, id: NodeId, height: Int, low: Int, high: Int, edit leaves: List<NodeId>) {
  node = @nodes[id]
  size = Int(node.size)
  expect size >= if height == 0 { 1 } else { 2 }
  expect node.keys.count(key => key != vacant_key) == size
  if height == 0 {
    leaves.push(id)
    expect low <= node.entry(0).key and node.entry(size - 1).key <= high
    return
  }

  expect node.entry(0).key == first_key
  for rank in 0..size {
    child = node.entry(rank)
    expect @nodes[child.item].parent == id
    limit = if rank + 1 < size { node.entry(rank + 1).key } else { high }
    @check(child.item, height - 1, if rank == 0 { low } else { child.key }, limit, edit leaves)
  }
}

// Returns a tree's entries in order, after checking that it's balanced and its links are right.
pub fn checked_entries(forest: Forest, tree: Tree) -> List<Entry> {
  var leaves = List<NodeId>(), entries = List<Entry>()
  if not tree.is_empty() {
    forest.check(tree.root, tree.height, 0, vacant_key, edit leaves)
  }

  for at, leaf in leaves {
    expect forest.nodes[leaf].previous == (leaves.get(at - 1) else no_node)
    expect forest.nodes[leaf].next == (leaves.get(at + 1) else no_node)
    for rank in 0..Int(forest.nodes[leaf].size) { entries.push(forest.nodes[leaf].entry(rank)) }
  }

  expect entries.all(entry => leaves.has(forest.leaves[entry.item]))
  entries
}

fn Forest.add(edit self, edit tree: Tree, key: Int, item: Int) {
  @insert(edit tree, @seek(tree, key + 1), key, u32(item))
}

test "two trees stay balanced, and agree with sorted lists" (seed: u32) {
  var rng = random.new(seed), forest = Forest.new(), trees = [Tree.new(); 2]
  var models: List<List<Entry>> = [[], []]
  keys = [3, 200, 100_000][rng.below(3)]
  for step in 0..1200 {
    which = Int(rng.chance(0.1))
    edit tree = trees[which]
    edit model = models[which]
    key = rng.below(keys)
    rank = model.partition_point(entry => entry.key < key)
    at = forest.seek(tree, key)
    expect forest.before(at) == model.get(rank - 1) and forest.after(at) == model.get(rank)
    if rank < model.size { expect forest.after(forest.step(at)) == model.get(rank + 1) }

    // The trees grow for the first half, and shrink for the second.
    if model.is_empty() or rng.chance(if step < 600 { 0.9 } else { 0.1 }) {
      forest.add(edit tree, key, step)
      model.insert(model.partition_point(entry => entry.key <= key), Entry { key, item: u32(step) })
    } else if rank < model.size and rng.chance(0.5) {
      expect forest.remove(edit tree, at) == model.remove(rank).item
    } else {
      item = model.remove(rng.below(model.size)).item
      expect forest.remove(edit tree, forest.find(item)) == item
    }

    if step % 20 == 0 { expect checked_entries(forest, tree) == model }
  }
}

test "a deep tree gets shallow again, whichever entries are left" {
  (stride, spacing) = (each(1, 0, -1), each(1_000, 2_999))
  var forest = Forest.new(), tree = Tree.new(), rng = random.new(1)
  for n in 0..3_000 { forest.add(edit tree, 3_000 + n * stride, n) }
  expect tree.height == 3

  var items = List.filled_by(3_000, n => n)
  if spacing == 1_000 { rng.shuffle(edit items) }
  for at, item in items {
    if item % spacing != 0 { forest.remove(edit tree, forest.find(u32(item))) }
    if at % 300 == 0 {
      expect checked_entries(forest, tree).map(entry => entry.key).is_sorted()
    }
  }

  expect tree.height == 1 and checked_entries(forest, tree).size == 3_000.ceil_div(spacing)
}

test "a steady turnover needs no more memory" {
  var forest = Forest.new(), tree = Tree.new()
  for n in 0..1_000 {
    if n >= 40 { forest.remove(edit tree, forest.seek(tree, 0)) }
    forest.add(edit tree, n, n % 40)
  }

  expect forest.nodes.size <= 8
}
