// Chooses whose turn is next, by start-time fair queueing. Each task has a mark, which moves
// forward by what it's charged, and the task with the lowest mark goes next. Ties go to whoever
// joined first.

// A mark counts sectors. It only grows, so it has room for any number of the largest requests.
pub type Mark = i128

pub data Place { mark: Mark, arrival: Int, task: Size }

// std's Heap can't take out an item from the middle in logarithmic time, so this has its own.
pub type Rota {
  places: List<Place>,
  slots: List<u32>,  // Where each task's place is. It's stale for a task that has none.
  arrivals: Int,
  pub readonly current: Mark,  // The mark of the task that had the latest turn.
}
  claim is_heap(@places, is_ahead)
  claim @current >= 0 and every place in @places { place.mark >= @current }

pub spec fn Rota.waiting(self) -> [Place] { @places }

// Whether this is the earlier rota, with one more place for this task.
pub spec fn Rota.has_added(self, before: Rota, task: Size, mark: Mark) -> Bool {
  place = Place { mark: max(mark, before.current), arrival: before.arrivals, task }
  @current == before.current and is_permutation(@waiting(), before.waiting() + [place])
}

// Whether this is the earlier rota, with one place fewer for this task.
pub spec fn Rota.has_dropped(self, before: Rota, task: Size) -> Bool {
  at = before.slots.get(task) else return false
  place = before.places.get(at) else return false
  place.task == task
    and @current == before.current
    and is_permutation(@waiting() + [place], before.waiting())
}

pub fn Rota.new() -> Rota { Rota { places: [], slots: [], arrivals: 0, current: 0 } }

// Call this as tasks are added, so that `join` never has to grow a list during a dispatch.
pub fn Rota.make_room_for(edit self, tasks: Size) {
  @places.reserve(tasks - @places.size)
  @slots.grow_to(tasks, 0)
}

pub fn Rota.is_empty(self) -> Bool { @places.is_empty() }

pub fn Rota.has(self, task: Size) -> Bool {
  @slots.get(task) is some(slot) and @places.get(slot)?.task == task
}

// A task that has been quiet starts from the current mark, so it can't save up turns.
pub fn Rota.join(edit self, task: Size, mark: Mark) {
  claim @has_added(old self, task, mark)

  @slots[task] = u32(@places.size)
  @places.push(Place { mark: max(mark, @current), arrival: @arrivals, task })
  @arrivals += 1
  raise(@places.size - 1, edit @places, edit @slots)
}

// Takes a task off the rota without giving it a turn.
pub fn Rota.leave(edit self, task: Size) {
  require @has(task)
  claim @has_dropped(old self, task)

  remove(@slots[task], edit @places, edit @slots)
}

// Takes the next task off the rota.
pub fn Rota.advance(edit self) -> Size? {
  claim (result is none) == (old self).waiting().is_empty()
  claim @current >= old @current

  // It's one with the lowest mark, and nobody else loses their place.
  claim if result is some(task) {
    first = (old self).waiting()[0]
    first.task == task
      and first.mark == @current
      and is_permutation(@waiting() + [first], (old self).waiting())
      and every place in @waiting() { place.mark >= first.mark }
  }

  place = copy try @places.first()
  remove(0, edit @places, edit @slots)
  @current = place.mark
  place.task
}

fn is_ahead(a: Place, b: Place) -> Bool { (a.mark, a.arrival) < (b.mark, b.arrival) }

// The gap sinks to the bottom of the heap, where the last place fills it.
fn remove(slot: Size, edit places: List<Place>, edit slots: List<u32>) {
  proved require slot < places.size and is_heap(places, is_ahead)
  claim is_heap(places, is_ahead)
  claim is_permutation(places + [(old places)[slot]], old places)

  spec gone = places[slot]
  var gap = slot
  while 2 * gap + 1 < places.size {
    invariant gap < places.size and is_heap(places, is_ahead)
    invariant is_permutation(places.with_item_at(gap, gone), old places)

    left = 2 * gap + 1
    child = left + Int(left + 1 < places.size and is_ahead(places[left + 1], places[left]))
    put(places[child], gap, edit places, edit slots)
    gap = child
  }

  last = places.pop() else panic("the heap has the gap")
  if gap == places.size { return }
  put(last, gap, edit places, edit slots)
  raise(gap, edit places, edit slots)
}

// Moves a place up the heap, past any that it's ahead of.
inline fn raise(slot: Size, edit places: List<Place>, edit slots: List<u32>) {
  proved require is_heap_once_raised(places, slot)
  claim is_heap(places, is_ahead) and is_permutation(places, old places)

  var at = slot
  while at > 0 and is_ahead(places[at], places[(at - 1) / 2]) {
    // Only the place that's being raised is ever out of order.
    invariant is_heap_once_raised(places, at) and is_permutation(places, old places)

    parent = (at - 1) / 2
    (upper, lower) = (places[at], places[parent])
    put(upper, parent, edit places, edit slots)
    put(lower, at, edit places, edit slots)
    at = parent
  }
}

// Whether this is a heap, except that one place may be ahead of those above it.
spec fn is_heap_once_raised(places: [Place], slot: Int) -> Bool {
  0 <= slot < places.size and every at in 1..places.size {
    parent = (at - 1) / 2
    (at == slot or not is_ahead(places[at], places[parent]))
      and if parent == slot and slot > 0 { not is_ahead(places[at], places[(slot - 1) / 2]) }
  }
}

inline fn put(place: Place, slot: Size, edit places: List<Place>, edit slots: List<u32>) {
  places[slot] = place
  slots[place.task] = u32(slot)
}
