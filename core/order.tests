import random { Rng }
import ./batch { Part }
import ./clashes { Unfinished, check_may_run, clash, note_freed }
import ./grid { check_grid }
import ./locks { checked_lock_waiters }
import ./request { Operation }

// Returns the requests that wait in a ring or for a lock, once for each place that they wait in.
pub fn checked_waiters(order: Order, batches: Batches) -> List<BatchId> {
  if order.locks is some(held) { return checked_lock_waiters(held, batches) }
  check_grid(order.grid, batches)
  var waiters = List<BatchId>()
  expect batches.all[no_batch].ring == no_batch
  for at, blocker in batches.all {
    if blocker.count == 0 or blocker.ring == no_batch { continue }
    var id = blocker.ring, ahead = u32(at)
    loop {
      id = batches.all[id].newer
      expect batches.all[id].older == replace(edit ahead, id)
      expect clash(blocker.access(), batches.all[id].access()) and waiters.size < batches.all.size
      expect not blocker.is_held or blocker.age < batches.all[id].age
      waiters.push(id)
      if id == blocker.ring { break }
    }
  }

  waiters
}

pub fn is_locking(order: Order) -> Bool { order.locks is not none }

// These bring on the change to locks at the next search, and the change back at the next release.
pub fn use_up_steps(edit order: Order) { order.steps = -steps_per_request - 1 }
pub fn outlast_locks(edit order: Order) { order.commands_with_locks = 1 << 40 }

// An order, and a list of its requests from the oldest on. Merged requests have the same id.
type Rig { order: Order, batches: Batches, model: List<Unfinished> = [] }

fn Rig.new(max_sectors: Int = 2_048) -> Rig {
  var batches = Batches.new()
  order = Order.new(max_sectors, edit batches)
  Rig { order, batches }
}

fn Rig.submit(edit self, operation: Operation, start: Int, sectors: Int) -> ignorable BatchId {
  access = Access { operation, start, end: start + sectors }
  verdict = @order.admit(access, @batches)
  id = @order.add(0, access, Part { tag: 0, sectors, submitted: 0s }, verdict, edit @batches)
  @model.push(Unfinished { id, access, may_run: @batches.all[id].is_free() })
  id
}

fn Rig.complete(edit self, id: BatchId) {
  var freed = List<BatchId>()
  @order.release(id, edit freed, edit @batches)
  @model.retain(each => each.id != id)
  @let_go(freed)
}

fn Rig.cancel(edit self, ids: [BatchId]) {
  var freed = List<BatchId>()
  for id in ids { @order.withdraw(id, edit freed, edit @batches) }
  @order.settle(edit freed, edit @batches)
  @model.retain(each => not ids.has(each.id))
  @let_go(freed)
  expect checked_waiters(@order, @batches).sorted()
    == @model.filter(each => not each.may_run).map(each => each.id).sorted()
}

// Cancels about a third of the batches of reads, in any order.
fn Rig.cancel_some(edit self, edit rng: Rng) {
  reads = Set.of(@model.filter(each => each.access.operation is :read).map(each => each.id))
  var ids = reads.keys().filter(_ => rng.chance(0.3))
  rng.shuffle(edit ids)
  @cancel(ids)
}

fn Rig.let_go(edit self, freed: [BatchId]) {
  note_freed(edit @model, freed)
  for id in freed { @order.let_go(id, edit @batches) }
}

fn Rig.merge_upward(edit self, lower: BatchId) {
  batch = @batches.all[lower]
  upper = @model.first_where(each => {
    other = @batches.all[each.id]
    is_adjacent = other.start == batch.end and other.operation == batch.operation
    each.may_run and is_adjacent and other.end - batch.start <= @order.max_sectors
  })?.id else return

  @order.join(lower, upper, edit @batches)
  for edit each in @model {
    if each.id == upper { each.id = lower }
  }
}

fn Rig.any_free(self, edit rng: Rng) -> BatchId? {
  rng.choice(@model.filter(each => each.may_run))?.id
}

test "the order lets a request run just when no earlier one clashes with it" (seed: u32) {
  check_against_model(seed, cancels: 0.0)
}

test "the order holds just what clashes, as held, free and merged reads are canceled" (seed: u32) {
  check_against_model(seed, cancels: 0.1)
}

fn check_against_model(seed: Int, cancels: F64) {
  var rng = random.new(seed)
  unit = [1, 5, 64, 333, 1 << 55][rng.below(5)]
  var rig = Rig.new(max_sectors: unit * (1 + rng.below(40))), next = 0
  (span, write_share) = (1 + rng.below(200), rng.float())
  base = [0, 2_040, (1 << 17) - 50, Int.max_value() - 212 * unit][rng.below(4)]
  for step in 0..200 {
    if step < 120 and rng.chance(0.6) {
      start = if next < span and rng.chance(0.6) { next } else { rng.below(span) }
      next = start + 1 + rng.below(12)
      operation: Operation = if rng.chance(write_share) { :write } else { :read }
      rig.submit(operation, base + start * unit, (next - start) * unit)
    } else if rig.any_free(edit rng) is some(id) {
      rig.complete(id)
    }

    if rig.any_free(edit rng) is some(id) { rig.merge_upward(id) }
    if cancels > 0.0 and rng.chance(cancels) { rig.cancel_some(edit rng) }

    if rng.chance(0.02) { use_up_steps(edit rig.order) }
    if rng.chance(0.1) { outlast_locks(edit rig.order) }
    check_may_run(rig.model)
  }

  while rig.any_free(edit rng) is some(id) { rig.complete(id) }
  expect rig.model.is_empty()
}

test "a request that reaches one sector into another cell still clashes" {
  (sectors, edge) = (each(2, 32, 33, 2_048, 2_049), each(4_096, 4_352))
  var rig = Rig.new()
  first = rig.submit(each(Operation.all), edge + 1 - sectors, sectors)
  rig.submit(:write, edge, 1)
  rig.submit(:write, edge + 1, 1)
  expect rig.model.map(each => each.may_run) == [true, false, true]
  rig.complete(first)
  check_may_run(rig.model)
}

// A batch has to be found from its last sector, even if it starts on the last sector of a fine
// cell, a row, a large cell or a region. A request that only touches it has to be let through.
test "a batch is found from either end, wherever it lies on a seam of the grid" {
  (seam, sectors) = (each(256, 2_048, 8_192, 1 << 17), each(1, 2, 31, 32, 33, 2_048, 8_192))
  for start in [seam - sectors, seam + 1 - sectors, seam - 2, seam - 1, seam] {
    if start < 1 { continue }
    for first in Operation.all {
      for second in Operation.all {
        for sector in [start - 1, start, start + sectors - 1, start + sectors] {
          var rig = Rig.new()
          rig.submit(first, start, sectors)
          rig.submit(second, sector, 1)
          check_may_run(rig.model)
        }
      }
    }
  }
}

test "a stream that looked ahead still waits for what has come into its path" {
  (seam, sectors) = (each(4_352, 6_144, 1 << 17), each(8, 64))
  (streaming, other, comes_after) = (each(Operation.all), each(Operation.all), each(0, 1, 3))
  var rig = Rig.new()
  for n in 0..8 {
    if n == comes_after { rig.submit(other, seam + each(-1, 0), 1) }
    rig.submit(streaming, seam + (n - 4) * sectors, sectors)
  }

  check_may_run(rig.model)
}

test "locks take over from a crowded grid, and give way when it's quiet again" {
  var rig = Rig.new()
  for _ in 0..300 { rig.submit(:read, 0, 8) }
  for _ in 0..600 { rig.complete(rig.submit(:write, 8, 8)) }
  expect rig.order.locks is not none

  while rig.model.first() is some(oldest) { rig.complete(oldest.id) }
  for _ in 0..15_000 { rig.complete(rig.submit(:write, 8, 8)) }
  expect rig.order.locks is none
}

test "a read can leave a ring from any place in it" {
  var rig = Rig.new()
  write = rig.submit(:write, 0, 8)
  reads = List.filled_by(3, _ => rig.submit(:read, 0, 8))
  rig.submit(:write, 4, 8)
  for id in reads {
    if each(false, true) { rig.cancel([id]) }
  }

  rig.complete(write)
  check_may_run(rig.model)
}

// The locks keep a canceled read's places on the waitlists, so they mustn't last for ever on a
// stalled disk.
test "the locks give way after enough cancels, even if nothing completes" {
  var rig = Rig.new()
  use_up_steps(edit rig.order)
  rig.submit(:write, 0, 8)
  expect rig.order.locks is not none
  for _ in 0..5_000 { rig.cancel([rig.submit(:read, 0, 8)]) }
  expect rig.order.locks is none
}
