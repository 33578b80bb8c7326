// Chooses whose turn is next, by start-time fair queueing. Each task has a mark, which moves
// forward by what it's charged, and the task with the lowest mark goes next. Ties go to whoever
// joined first.

// A mark counts sectors. It only grows, so it has room for any number of the largest requests.
pub type Mark = i128

pub data Place { mark: Mark, arrival: Int, task: Size }

pub type Rota {
  places: Heap<Place>,
  arrivals: Int,
  pub readonly current: Mark,  // The mark of the task that had the latest turn.
}
  claim is_heap(@places.items(), is_ahead)
  claim @current >= 0 and every place in @places.items() { place.mark >= @current }

pub spec fn Rota.waiting(self) -> [Place] { @places.items() }

// Whether this is the earlier rota, with one more place for this task.
pub spec fn Rota.has_added(self, before: Rota, task: Size, mark: Mark) -> Bool {
  place = Place { mark: max(mark, before.current), arrival: before.arrivals, task }
  @current == before.current and is_permutation(@waiting(), before.waiting() + [place])
}

pub fn Rota.new() -> Rota { Rota { places: Heap(), arrivals: 0, current: 0 } }

// Call this as tasks are added, so that `join` never has to grow the heap during a dispatch.
pub fn Rota.make_room_for(edit self, tasks: Size) { @places.reserve(tasks - @places.size) }

// A task that has been quiet starts from the current mark, so it can't save up turns.
pub fn Rota.join(edit self, task: Size, mark: Mark) {
  claim @has_added(old self, task, mark)

  @places.push(Place { mark: max(mark, @current), arrival: @arrivals, task }, is_ahead)
  @arrivals += 1
}

// Takes the next task off the rota.
pub fn Rota.advance(edit self) -> Size? {
  claim (result is none) == (old self).waiting().is_empty()
  claim @current >= old @current

  // It's one with the lowest mark, and nobody else loses their place.
  claim if result is some(task) {
    first = (old self).waiting()[0]
    first.task == task
      and first.mark == @current
      and is_permutation(@waiting() + [first], (old self).waiting())
      and every place in @waiting() { place.mark >= first.mark }
  }

  place = try @places.pop(is_ahead)
  @current = place.mark
  place.task
}

fn is_ahead(a: Place, b: Place) -> Bool { (a.mark, a.arrival) < (b.mark, b.arrival) }
