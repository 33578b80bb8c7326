import ./cover { check_cover }
import ./index { checked_index }

// Checks that any index has just the batches that lack its flag, and that any cover is right.
pub fn check_way(way: Way, batches: Batches) {
  ids = List.filled_by(batches.all.size, id => u32(id)).filter(id => batches.all[id].count > 0)
  if way.cover is some(cover) { check_cover(cover, batches) }
  for finder in way.finders {
    index = finder.index else continue
    expect checked_index(index) == ids.filter(id => not batches.all[id].is_in_way(finder.whose))
  }
}

// These bring on an index at the next search, and end it at the next release.
pub fn use_up_savings(edit way: Way, whose: Whose) {
  way.finders[Int(whose)].steps = -steps_per_search
}

pub fn outlast_index(edit way: Way, whose: Whose) {
  way.finders[Int(whose)].commands_with_index = 1 << 40
}

// This drops any cover at the next release.
pub fn outlast_cover(edit way: Way) { way.commands_since_cancel = 1 << 40 }
