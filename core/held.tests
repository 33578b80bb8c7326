import random

test "each task's list has just what was added to it and not removed" (seed: u32) {
  var rng = random.new(seed), held = HeldReads.new(), model = List<(Size, BatchId)>()
  for _ in 0..200 {
    (task, id) = (rng.below(4), u32(1 + rng.below(30)))
    if rng.chance(0.05) {
      expect held.take_all(task).reversed()
        == model.filter(each => each.0 == task).map(each => each.1)
      model.retain(each => each.0 != task)
    } else if model.find_where(each => each.1 == id) is some(at) {
      held.remove(model.remove(at).0, id)
    } else {
      held.add(task, id)
      model.push((task, id))
    }
  }
}
