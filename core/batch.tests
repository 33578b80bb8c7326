// Returns the batches that are in use, after checking that every batch and every part is either in
// use or vacant, and that no two batches share a part.
pub fn checked_batches(batches: Batches) -> List<BatchId> {
  var in_use = List<BatchId>(), is_taken = List.filled(batches.parts.size, false)
  for id, batch in batches.all {
    if batch.count == 0 { continue }
    in_use.push(u32(id))
    var part = batch.first, sectors = 0
    for n in 1..=Int(batch.count) {
      expect not replace(edit is_taken[part], true)
      expect (part == batch.last) == (n == batch.count)
      sectors += batches.parts[part].sectors
      part = batches.next_parts[part]
    }

    expect sectors == batch.sectors()
  }

  var part = batches.vacant_part
  while part != no_part {
    expect not replace(edit is_taken[part], true)
    part = batches.next_parts[part]
  }

  var id = batches.vacant, vacancies = 0
  while id != no_batch {
    expect batches.all[id].count == 0 and vacancies < batches.all.size
    vacancies += 1
    id = batches.all[id].newer
  }

  expect not is_taken[no_part] and not is_taken[1..].has(false)
  expect in_use.size + vacancies == batches.all.size - 1
  in_use
}
