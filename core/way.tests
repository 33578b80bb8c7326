import ./index { checked_index }

// Checks that any index has just the batches that aren't marked.
pub fn check_way(way: Way, batches: Batches) {
  index = way.index else return
  ids = List.filled_by(batches.all.size, id => u32(id))
  expect checked_index(index)
    == ids.filter(id => batches.all[id].count > 0 and not batches.all[id].is_in_way)
}

// These bring on the index at the next search, and end it at the next release.
pub fn use_up_savings(edit way: Way) { way.steps = -steps_per_search }
pub fn outlast_index(edit way: Way) { way.commands_with_index = 1 << 40 }
