import ./forest { checked_entries }

// Checks that each tree has just the queued batches that are in its way, by their ranks.
pub fn check_hurried(hurried: Hurried, queued: [BatchId], batches: Batches, forests: Forests) {
  for whose in Whose.all {
    entries = checked_entries(forests[Int(whose)], hurried.trees[Int(whose)])
    in_way = queued.filter(id => batches.all[id].is_in_way(whose))
    expect entries.map(entry => entry.item) == in_way.sorted_by(id => batches.rank(id, whose))
    expect entries.all(entry => entry.key == batches.rank(entry.item, whose))
  }
}
