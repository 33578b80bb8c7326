// A task cancels the reads that haven't started.
import diskturns { Class, Command, Request, Settings, TaskId, Totals }
import random
import ./rig { Rig, full, small, spot }

fn tags(requests: [Request]) -> List<Int> { requests.map(request => request.tag).sorted() }

test "a viewer that skips ahead doesn't wait for its read-ahead" {
  cancels = each(true, false)
  var rig = Rig.new()
  p = rig.add_task(:urgent)
  rig.read_spots(p, 0, 100, full)
  _ = rig.run(12ms)
  if cancels {
    expect rig.cancel(p).map(request => request.sector).sorted()
      == List.filled_by(99, n => spot(0, n + 1))
  }

  rig.read(p, spot(0, 200))
  if not cancels { _ = rig.run_many(99, 12ms) }
  [done] = rig.finish(rig.start(), 12ms) else panic("the command has one read")
  expect done.request.sector == spot(0, 200) and done.delay == if cancels { 12ms } else { 1.2s }
  if cancels {
    expect rig.results(p).totals
      is Totals { requests: 2, sectors: 16_392, canceled_reads: 99, delay_micros: 24_000, .. }
  }
}

test "merged reads come back one by one, and the running command completes" {
  var rig = Rig.new()
  a = rig.add_task()
  reads = List.filled_by(600, tag => Request {
    task: a,
    operation: :read,
    sector: small * tag,
    sectors: small,
    tag,
  })

  for request in reads { rig.scheduler.submit(0s, request) }
  command = rig.start()
  expect command.sectors == 2_048
  expect rig.cancel(a).sorted_by(request => request.tag) == reads[256..]
  expect rig.scheduler.remove_task(0s, a) fails :unfinished_requests

  expect rig.finish(command, 12ms).map(done => done.request) == reads[..256]
  expect rig.dispatch() is :idle
  expect rig.scheduler.remove_task(rig.now, a).totals.canceled_reads == 344
}

test "a cancel leaves the writes and other tasks' reads, and a second finds nothing" {
  var rig = Rig.new()
  (a, b) = (rig.add_task(), rig.add_task())
  for tag in 1..=6 {
    if tag % 2 == 1 {
      rig.read(a, spot(0, tag), tag: tag)
    } else {
      rig.write(a, spot(0, tag), tag: tag)
    }
  }

  rig.read_spots(b, 1, 2, small)
  expect tags(rig.cancel(a)) == [1, 3, 5] and rig.cancel(a).is_empty()
  expect rig.run_many(5, 12ms) == [spot(0, 2), spot(0, 4), spot(0, 6), spot(1, 0), spot(1, 1)]
  expect rig.dispatch() is :idle
}

test "a write no longer waits for a read that has been canceled" {
  var rig = Rig.new()
  (a, b) = (rig.add_task(), rig.add_task())
  rig.read(a, 0)
  rig.write(b, 0)
  expect rig.cancel(a).size == 1
  expect rig.run(12ms).task == b and rig.dispatch() is :idle
  expect rig.results(b).totals.max_delay == 12ms
}

test "a write is no reason to borrow once the read behind it is canceled" {
  var rig = Rig.new()
  others = rig.add_busy_tasks(16)
  (a, p) = (rig.add_task(), rig.add_task(:urgent))
  rig.write_spots(a, 0, 1_000, small)
  rig.read(p, spot(0, 999), tag: 7)
  expect tags(rig.cancel(p)) == [7]

  commands = rig.run_up_to(a)
  expect commands.map(command => command.task) == others + [a] and commands[16].sector == spot(0, 0)
  expect rig.results(a).totals is Totals { turns: 0, borrowed_turns: 0, .. }
}

// Runs the writer's turn, and returns its first sector and whether it was borrowed.
fn Rig.first_turn_of(edit self, writer: TaskId) -> (Int, Bool) {
  sector = @run_up_to(writer).last()?.sector else panic("it ran")
  while @results(writer).totals.turns == 0 { _ = @run(12ms) }
  (sector, @results(writer).totals.borrowed_turns == 1)
}

test "a write stays in both ways until the last read that follows it is canceled" {
  var rig = Rig.new()
  (a, b, p) = (rig.add_task(), rig.add_task(), rig.add_task(:urgent))
  rig.write_spots(a, 0, 1_000, small)
  for task in [p, b] { rig.read(task, spot(0, 999)) }
  cancelers = [[p].list(), [b], [p, b], [b, p]][each(0..4)]
  for task in cancelers { _ = rig.cancel(task) }
  expect rig.first_turn_of(a)
    == if cancelers.size == 1 { (spot(0, 999), true) } else { (spot(0, 0), false) }
}

test "a write stays in the way for its own task's read, or one that follows what it's merged with" {
  var rig = Rig.new()
  (a, b, p) = (rig.add_task(), rig.add_task(), rig.add_task(:urgent))
  rig.write_spots(a, 0, 100, small)
  rig.write(a, spot(0, 99) + small)
  rig.read(p, spot(0, 99))
  follower = each(a, b)
  rig.read(follower, spot(0, 99) + each(0, small))
  _ = rig.cancel(p)
  is_last_canceled = each(false, true)
  if is_last_canceled { _ = rig.cancel(follower) }
  expect rig.first_turn_of(a) == if is_last_canceled { (0, false) } else { (spot(0, 99), true) }
}

test "a write that was held stays in the way, even if the same cancel frees it" {
  var rig = Rig.new()
  (a, p) = (rig.add_task(), rig.add_task(:urgent))
  rig.write_spots(a, 0, 100, small)
  rig.read(p, spot(1, 0))
  rig.write(a, spot(1, 0))
  rig.read(p, spot(1, 0))
  expect rig.cancel(p).size == 2
  expect rig.first_turn_of(a) == (spot(1, 0), true)
}

test "a write that a new request puts back in the way goes behind those that are there" {
  var rig = Rig.new()
  (a, b, c) = (rig.add_task(), rig.add_task(), rig.add_task())
  rig.write_spots(a, 0, 100, small)
  rig.read(b, spot(0, 50))
  rig.read(c, spot(0, 70))
  _ = rig.cancel(b)
  rig.read(b, spot(0, 50))
  expect rig.run_many(3) == [70, 50, 51].map(n => spot(0, n))
}

test "a viewer that skips through queued footage only waits for the write that it now reads" {
  class = each(Class.all)
  var rig = Rig.new()
  (a, p) = (rig.add_task(), rig.add_task(class))
  for n in 0..1_024 { rig.write(a, 512 * n, 512) }
  for n in 0..1_024 { rig.read(p, 512 * n, 512) }
  expect rig.cancel(p).size == 1_024
  rig.read(p, 512 * 1_023, 512)

  commands = rig.run_up_to(p)
  expect (commands.size, rig.results(p).totals.max_delay)
    == if class is :urgent { (2, 24ms) } else { (9, 108ms) }
  expect commands[0] is Command { operation: :write, sector: 522_240, sectors: 2_048, .. }
}

// Recorders queue footage, none of it held, and a copier follows some. A viewer may read ahead and
// cancel, a few times over, and then it reads in earnest. Returns the commands.
fn commands_after_skipping(seed: Int, reads_ahead: Bool) -> List<Command> {
  var rng = random.new(seed), end = 0
  unit = [1, 9, 700, 1 << 20][rng.below(4)]
  var rig = Rig.new(Settings { budget: 20 * unit, max_merge: (1 + rng.below(12)) * unit })
  recorders = List.filled_by(1 + rng.below(3), _ => rig.add_task(Class.all[rng.below(2)]))
  class = Class.all[rng.below(2)]
  (copier, viewer) = (rig.add_task(class), rig.add_task(class))
  for _ in 0..60 {
    (start, sectors) = (end + Int(rng.chance(0.3)) * unit, (1 + rng.below(4)) * unit)
    rig.write(recorders[rng.below(recorders.size)], start, sectors)
    end = start + sectors
  }

  for _ in 0..rng.below(4) { rig.read(copier, rng.below(end), 1 + rng.below(10 * unit)) }
  for _ in 0..3 {
    for _ in 0..rng.below(30) {
      (start, sectors) = (rng.below(end), 1 + rng.below(20 * unit))
      if reads_ahead { rig.read(viewer, start, sectors) }
    }

    _ = rig.cancel(viewer)
  }

  rig.read(viewer, rng.below(end))
  rig.drain()
}

test "a canceled read-ahead over queued writes might as well never have been made" (seed: u32) {
  expect commands_after_skipping(seed, reads_ahead: true)
    == commands_after_skipping(seed, reads_ahead: false)
}

test "a cancel drops no debt" {
  var rig = Rig.new()
  (a, b) = (rig.add_task(), rig.add_task())
  rig.read(a, spot(0, 0), 65_536)
  rig.read(a, spot(0, 1), tag: 7)
  rig.read_spots(b, 1, 10, full)
  expect rig.run_named(2, [a, b], "AB") == "AB"
  expect tags(rig.cancel(a)) == [7]
  rig.read(a, spot(0, 2))
  expect rig.run_named(6, [a, b], "AB") == "BBBABB"
}

test "a cancel is refused for an unknown task, or a time that goes back" {
  var rig = Rig.new()
  (a, b) = (rig.add_task(), rig.add_task())
  rig.scheduler.remove_task(0s, b)
  rig.now = 1s
  rig.read(a, 0)
  expect rig.scheduler.cancel_reads(0s, a) fails :time_went_back
  expect rig.scheduler.cancel_reads(1s, b) fails :unknown_task
  expect rig.run(12ms).task == a
}

test "a cancel that finds nothing still moves the clock" {
  var rig = Rig.new()
  expect rig.scheduler.cancel_reads(1s, rig.add_task()).is_empty()
  expect rig.dispatch() fails :time_went_back
}

test "a task that's left with nothing can change class or be removed, in its own turn or not" {
  (has_turn, is_removed) = (each(false, true), each(false, true))
  var rig = Rig.new()
  (a, p) = (rig.add_task(), rig.add_task(:urgent))
  rig.read_spots(a, 0, 2, small)
  rig.write(p, spot(0, 0), 200_000)  // This puts A in both lines.
  if has_turn { expect rig.run(12ms).task == a }
  expect rig.cancel(a).size == 2 - Int(has_turn) and rig.results(a).totals.turns == 0
  if is_removed {
    rig.scheduler.remove_task(rig.now, a)
  } else {
    rig.scheduler.set_class(rig.now, a, :urgent)
  }

  expect rig.run(12ms).task == p and rig.dispatch() is :idle
}

test "a task keeps its place in line for a write that only its canceled read was holding" {
  var rig = Rig.new()
  (a, b) = (rig.add_task(), rig.add_task())
  rig.read(a, 0)
  rig.write(a, 0)
  rig.read(b, spot(1, 0))
  expect rig.cancel(a).size == 1
  expect rig.run_named(2, [a, b], "AB") == "AB" and rig.dispatch() is :idle
}

test "a borrower keeps its place for a write that a cancel frees, even if it frees another first" {
  var rig = Rig.new()
  (a, b, p) = (rig.add_task(), rig.add_task(), rig.add_task(:urgent))
  rig.read_spots(a, 0, 2, small)
  rig.write_spots(a, 0, 2, small)
  rig.write(b, spot(1, 0))
  for sector in [spot(0, 1), spot(1, 0)] { rig.read(p, sector) }
  expect rig.cancel(a).size == 2
  expect rig.run_many(2, 12ms) == [spot(0, 1), spot(1, 0)]
}

test "the lead goes back to 0 if a cancel empties the ordinary line between turns" {
  var rig = Rig.new()
  (a, p, q) = (rig.add_task(), rig.add_task(:urgent), rig.add_task(:urgent))
  rig.read(a, spot(0, 0))
  rig.read(p, spot(1, 0), 3 * full)
  expect rig.run(12ms).task == p
  rig.scheduler.remove_task(rig.now, p)

  cancels = each(false, true)
  if cancels { expect rig.cancel(a).size == 1 }
  rig.read(a, spot(0, 1))
  rig.read(q, spot(2, 0))
  expect rig.run(12ms).task == if cancels { q } else { a }
}

test "canceled reads stay in the history, and only a completion starts a pause" {
  is_running = each(false, true)
  var rig = Rig.new()
  a = rig.add_task()
  rig.read(a, spot(1, 0))
  command = rig.start()
  for n in 0..7 { rig.read(a, small * n) }
  if not is_running { _ = rig.finish(command) }
  expect rig.cancel(a).size == 7 and rig.results(a).is_sequential
  if is_running { _ = rig.finish(command) }

  rig.now += 5ms
  rig.read(a, small * 7)
  expect rig.results(a).pause == if is_running { 5ms } else { none }
}
