import random

fn clash(a: Access, b: Access) -> Bool {
  a.start < b.end and b.start < a.end and (a.operation is :write or b.operation is :write)
}

data Unfinished { id: BatchId, access: Access, may_run: Bool }

test "a request may run exactly when no earlier one clashes with it" (seed: u32) {
  var rng = random.new(seed), locks = Locks.new(), model = List<Unfinished>()
  var vacant = List.filled_by(60, n => u32(n))
  span = 1 + rng.below(60)
  writes = rng.float()
  for step in 0..160 {
    if step < 100 and rng.chance(0.6) and vacant.pop() is some(id) {
      start = rng.below(span)
      operation: Operation = if rng.chance(writes) { :write } else { :read }
      access = Access { operation, start, end: start + 1 + rng.below(12) }
      model.push(Unfinished { id, access, may_run: locks.acquire(id, access) })
    } else if rng.choice(model.filter(each => each.may_run)) is some(done) {
      var freed = List<BatchId>()
      locks.release(done.access, edit freed)
      model.retain(each => each.id != done.id)
      vacant.push(done.id)
      for id in freed {
        edit waiter = model.first_where(each => each.id == id) else panic("it's unfinished")
        expect not waiter.may_run
        waiter.may_run = true
      }
    }

    for at, later in model {
      expect later.may_run != model[..at].any(earlier => clash(earlier.access, later.access))
    }
  }

  expect model.is_empty() and locks.tree.is_empty()
}

test "a read can't pass a write that's waiting for another read" {
  var locks = Locks.new(), freed = List<BatchId>()
  reading = Access { operation: :read, start: 0, end: 8 }
  writing = Access { operation: :write, start: 7, end: 9 }
  expect locks.acquire(0, reading)
  expect not locks.acquire(1, writing) and not locks.acquire(2, reading)

  locks.release(reading, edit freed)
  expect freed == [1]
  locks.release(writing, edit freed)
  expect freed == [1, 2]
}
