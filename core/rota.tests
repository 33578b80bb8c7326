import random

// Returns the tasks in order of their numbers, after checking the heap and the slots.
pub fn tasks_on(rota: Rota) -> List<Size> {
  for at, place in rota.places {
    expect rota.slots[place.task] == at
    expect at == 0 or is_ahead(rota.places[(at - 1) / 2], place)
  }

  rota.places.map(place => place.task).sorted()
}

test "the lowest mark goes next, and ties in order of joining, whoever has left" (seed: u32) {
  var rng = random.new(seed), rota = Rota.new(), model = List<(Size, Mark)>()
  (tasks, spread) = (1 + rng.below(60), 1 + rng.below(50))
  rota.make_room_for(tasks)
  for _ in 0..300 {
    task = rng.below(tasks)
    at = model.find_where(((each, _)) => each == task)
    expect rota.has(task) == (at is not none)
    if rng.chance(0.15) {
      first = model.find_min_by(((_, mark)) => mark)
      expect rota.advance() == first.map(index => model[index].0)
      if first is some(index) { expect rota.current == model.remove(index).1 }
    } else if at is some(index) {
      rota.leave(task)
      model.remove(index)
    } else {
      mark = rota.current + rng.below(spread) - 2
      rota.join(task, mark)
      model.push((task, max(mark, rota.current)))
    }

    expect tasks_on(rota) == model.map(((each, _)) => each).sorted()
  }
}
