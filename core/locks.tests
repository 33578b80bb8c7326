import random
import ./batch { Batches }
import ./clashes { Unfinished, check_may_run, note_freed }
import ./forest { checked_entries }

// Returns the requests that are waiting, after checking that each piece is held by just the free
// batches that cover it, and that each request is counted as missing from all of its waitlists.
pub fn checked_lock_waiters(locks: Locks, batches: Batches) -> List<BatchId> {
  var waitlists = Map<BatchId, Int>(), end = 0
  for entry in checked_entries(locks.forest, locks.tree) {
    piece = locks.pieces[entry.item]
    expect end <= entry.key < piece.end
    end = piece.end

    covering =
      batches.all.filter(each => each.count > 0 and each.start < end and entry.key < each.end)
    waitlist = piece.waitlist.filter(waiter => not locks.tickets[waiter.ticket].is_void())
    holding = covering.size - waitlist.size
    expect holding > 0 and piece.holders == holding
    for waiter in waitlist { waitlists.increment(locks.tickets[waiter.ticket].id) }
  }

  expect waitlists.all((id, count) => locks.tickets[locks.ticket_of[id]].missing == count)
  waitlists.keys()
}

test "the locks let a request run just when no earlier one clashes with it" (seed: u32) {
  check_against_model(seed, cancels: 0.0)
}

test "the locks hold just what clashes, as held reads are withdrawn and ids reused" (seed: u32) {
  check_against_model(seed, cancels: 0.3)
}

fn check_against_model(seed: Int, cancels: F64) {
  var rng = random.new(seed), locks = Locks.new(), model = List<Unfinished>()
  var vacant = List.filled_by(60, n => u32(n))
  span = 1 + rng.below(60)
  writes = rng.float()
  for step in 0..160 {
    var freed = List<BatchId>()
    held_reads = model.filter(each => not each.may_run and each.access.operation is :read)
    if cancels > 0.0 and rng.chance(cancels) and rng.choice(held_reads) is some(gone) {
      at = model.find(gone) else panic("it's unfinished")
      locks.withdraw(gone.id, gone.access, edit freed, id => model[at..].any(each => each.id == id))
      model.remove(at)
      vacant.push(gone.id)
    } else if step < 100 and rng.chance(0.6) and vacant.pop() is some(id) {
      start = rng.below(span)
      operation: Operation = if rng.chance(writes) { :write } else { :read }
      access = Access { operation, start, end: start + 1 + rng.below(12) }
      model.push(Unfinished { id, access, may_run: locks.acquire(id, access) })
    } else if rng.choice(model.filter(each => each.may_run)) is some(done) {
      locks.release(done.access, edit freed)
      model.retain(each => each.id != done.id)
      vacant.push(done.id)
    }

    note_freed(edit model, freed)
    check_may_run(model)
  }

  expect model.is_empty() and locks.tree.is_empty()
}

test "a read can't pass a write that's waiting for another read" {
  var locks = Locks.new(), freed = List<BatchId>()
  reading = Access { operation: :read, start: 0, end: 8 }
  writing = Access { operation: :write, start: 7, end: 9 }
  expect locks.acquire(0, reading)
  expect not locks.acquire(1, writing) and not locks.acquire(2, reading)

  locks.release(reading, edit freed)
  expect freed == [1]
  locks.release(writing, edit freed)
  expect freed == [1, 2]
}

test "a withdrawn read gives up what it holds, and its place doesn't pass to its id's next owner" {
  var locks = Locks.new(), freed = List<BatchId>()
  (lower, upper) = (
    Access { operation: :write, start: 0, end: 8 },
    Access { operation: :write, start: 8, end: 16 },
  )
  reading = Access { operation: :read, start: 0, end: 16 }
  expect locks.acquire(0, lower) and not locks.acquire(1, reading)
  expect not locks.acquire(2, lower) and not locks.acquire(3, upper)

  locks.withdraw(1, reading, edit freed, id => id > 1)
  expect freed == [3] and not locks.acquire(1, lower)
  locks.release(lower, edit freed)
  expect freed == [3, 2]
}
