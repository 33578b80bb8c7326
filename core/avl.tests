// Returns the items of all of the trees, after checking each tree, and that no node is lost.
pub fn checked_items<Item: Plain + Summarized + Equal>(
  avl: Avl<Item>,
  roots: [NodeId],
) -> List<Item> {
  items = roots.flat_map(root => checked_tree(avl, root))
  var nodes = 1 + items.size, vacant = avl.vacant
  while vacant != no_node {
    vacant = avl.nodes[vacant].children[0]
    nodes += 1
  }

  expect nodes == avl.nodes.size
  items
}

// Returns a tree's items, after checking that it's sorted and balanced, and its summaries are
// right.
fn checked_tree<Item: Plain + Summarized + Equal>(avl: Avl<Item>, root: NodeId) -> List<Item> {
  if root == no_node { return [] }
  node = avl.nodes[root]
  (lower, upper) = (avl.nodes[node.children[0]], avl.nodes[node.children[1]])
  expect avl.lean(root).abs() <= 1 and node.height == max(lower.height, upper.height) + 1
  var summarized = node.item
  summarized.summarize(lower.item, upper.item)
  expect summarized == node.item

  (below, above) = (checked_tree(avl, node.children[0]), checked_tree(avl, node.children[1]))
  expect below.all(item => item.precedes(node.item)) and above.all(item => node.item.precedes(item))
  below + [node.item] + above
}
