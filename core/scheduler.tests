// Looks inside the scheduler, for what a driver would only notice later or not at all.
import random
import ./batch { Batch, checked_batches }
import ./line { checked_line }
import ./order { is_locking }
import ./overlaps { Changeovers, checked_held, force_changeovers }
import ./queue { checked_queue }
import ../tests/plain { clash, in_the_way, in_urgent_way, was_last_followed_by }
import ../tests/traffic { Event, Scale, Trace, random_trace }

pub fn uses_locks(scheduler: Scheduler) -> Bool { is_locking(scheduler.overlaps.order) }
pub fn uses_index(scheduler: Scheduler) -> Bool { scheduler.overlaps.has_index() }

// The tags of the requests that were in each kind of way at some cancel, and stayed there.
type Staying = [Set<Int>; 2]

const none_staying: Staying = [Set(), Set()]

// Checks that each of these requests is in exactly one place, and that there are no others. The
// places are a queue, a ring, the locks, the awaited slot and the disk.
fn Scheduler.check(self, unfinished: [Request], staying: Staying = none_staying) {
  batches = @stock.batches
  var placed = checked_held(@overlaps, @tasks.size, batches), due = [List<Size>(), List<Size>()]
  for index, task in @tasks {
    queued = checked_queue(task.queue, @stock)
    expect queued.all(id => batches.all[id].task == index)
    expect task.unfinished == unfinished.count(request => request.task.index == index)
    is_borrower = task.class is :ordinary and queued.any(id => batches.all[id].is_in_way(:urgent))
    for line in Class.all {
      is_due = if @turn is some(turn) and turn.task == index {
        // It was in the ordinary line when it borrowed a turn, and may be in the urgent one.
        line != turn.line
          and task.class is :ordinary
          and (line is :ordinary or @lines.urgent.rota.has(index))
      } else if line == task.class {
        not queued.is_empty()
      } else {
        is_borrower
      }

      if is_due { due[Int(line)].push(index) }
    }

    placed.extend(queued)
  }

  if @running is some(running) and @awaited is none { placed.push(running.batch) }
  expect placed.sorted() == checked_batches(batches)
  expect [checked_line(@lines.ordinary), checked_line(@lines.urgent)] == due

  var found = placed.flat_map(id => @requests_of(id))
  if @awaited is some(awaited) and @turn is some(turn) {
    found.push(@request_at(turn.task, :read, awaited.access.start, awaited.part))
  }

  expect found.sorted_by(request => request.tag) == unfinished
  @check_flags(placed, @tags_in_way(unfinished, staying))
}

fn Scheduler.tags_in_way(self, unfinished: [Request], staying: Staying) -> [Set<Int>; 2] {
  batches = @stock.batches
  held =
    checked_batches(batches).filter(id => batches.all[id].is_held).flat_map(id => @requests_of(id))
  urgent_tasks =
    held.map(request => request.task).filter(task => @tasks[task.index].class is :urgent)
  [
    in_the_way(unfinished, held).union(staying[0]),
    in_urgent_way(unfinished, held, urgent_tasks).union(staying[1]),
  ]
}

// Returns the tags that stay in each way once these reads have been canceled.
fn Scheduler.staying_after(
  self,
  reads: [Request],
  unfinished: [Request],
  staying: Staying,
) -> Staying {
  batches = @stock.batches
  unheld =
    checked_batches(batches).filter(id => not batches.all[id].is_held).map(id => @requests_of(id))
  leaving = unheld.filter(requests => was_last_followed_by(requests, reads, unfinished))
  tags = Set.of(leaving.flat_map(requests => requests.map(request => request.tag)))
  ways = @tags_in_way(unfinished, staying)
  [ways[0].difference(tags), ways[1].difference(tags)]
}

// A batch is flagged just if one of its requests is in the way.
fn Scheduler.check_flags(self, ids: [BatchId], tags: [Set<Int>; 2]) {
  batches = @stock.batches
  for id in ids {
    requests = @requests_of(id)
    for whose in Whose.all {
      expect batches.all[id].is_in_way(whose)
        == requests.any(request => tags[Int(whose)].has(request.tag))
    }
  }
}

fn Scheduler.requests_of(self, id: BatchId) -> List<Request> {
  Batch { task, operation, .. } = @stock.batches.all[id]
  @stock.batches.map(id, (sector, part) => @request_at(task, operation, sector, part))
}

fn Scheduler.request_at(
  self,
  index: Size,
  operation: Operation,
  sector: Int,
  part: Part,
) -> Request {
  task = TaskId { index, generation: @tasks[index].generation }
  Request { task, operation, sector, sectors: part.sectors, tag: part.tag }
}

// Makes a recorded call again, and expects the same answer.
fn Scheduler.repeat(edit self, event: Event, edit unfinished: List<Request>) {
  match event.action {
    :added(task, class) => expect @add_task(class) == task
    :set_class(task, class) => @set_class(event.now, task, class)
    :removed(task, _) => _ = @remove_task(event.now, task)
    :submitted(request) => {
      @submit(event.now, request)
      unfinished.push(request)
    }
    :canceled(task, reads) => {
      expect @cancel_reads(event.now, task) == reads
      unfinished.retain(request => not reads.has(request))
    }
    :decided(decision) => expect @dispatch(event.now) == decision
    :completed(command, completions) => {
      expect @running_requests() == completions.map(done => done.request)
      expect @complete(event.now, command) == completions
      unfinished.retain(request => not completions.any(done => done.request == request))
    }
  }
}

// Repeats a trace while the locks and the index take over from the grid and give way again. Returns
// how often the grid came back from the locks with requests unfinished.
fn repeat_with_changes(trace: Trace, seed: Int) -> ignorable Int {
  var scheduler = Scheduler.new(trace.drive, trace.settings), rng = random.new(seed)
  var unfinished = List<Request>(), staying = none_staying, returns = 0
  chances = Changeovers {
    to_locks: [0.0, 0.02, 0.3][rng.below(3)],
    to_grid: [0.02, 0.3][rng.below(2)],
    to_index: [0.0, 0.02, 0.3][rng.below(3)],
    from_index: [0.0, 0.02, 0.3][rng.below(3)],
  }

  for event in trace.events {
    force_changeovers(edit scheduler.overlaps, chances, edit rng)
    had_locks = uses_locks(scheduler)
    if event.action is :canceled(_, reads) {
      staying = scheduler.staying_after(reads, unfinished, staying)
    }

    scheduler.repeat(event, edit unfinished)
    scheduler.check(unfinished, staying)
    returns += Int(had_locks and not uses_locks(scheduler) and not unfinished.is_empty())
  }

  returns
}

test "each request is in exactly one place, as the grid and the locks change over" (seed: u32) {
  set_time_limit(120s)
  repeat_with_changes(random_trace(seed, Scale { length: 100ms }), seed)
}

test "each request is in exactly one place, with deep queues and large requests" (seed: u32) {
  set_time_limit(120s)
  unit = [7, 64, 700, 1 << 30][Int(seed % 4)]
  repeat_with_changes(random_trace(seed, Scale { unit, depth: 5, length: 20ms }), seed)
}

test "each request has one place and the right flags, when some tasks are urgent" (seed: u32) {
  set_time_limit(120s)
  scale = [Scale { length: 80ms }, Scale { unit: 700, depth: 5, length: 20ms }][Int(seed % 2)]
  repeat_with_changes(random_trace(seed, scale.with_classes()), seed)
}

test "each request has one place and the right flags, as tasks cancel their reads" (seed: u32) {
  set_time_limit(120s)
  scale = [Scale { length: 60ms }, Scale { unit: 700, depth: 5, length: 20ms }][Int(seed % 2)]
  repeat_with_changes(random_trace(seed, scale.with_cancels(seed)), seed)
}

test "the random traffic does come back from the locks to the grid" {
  returns =
    [1, 2, 3, 4].sum(seed => repeat_with_changes(random_trace(seed, Scale { length: 100ms }), seed))
  expect returns >= 20
}

// Nothing here is forced. Reads and writes pile up on two blocks until the grid's steps run out,
// and then a light load lasts long enough for the grid to be tried again.
test "a crowd brings on the locks, and the grid comes back with requests still waiting" {
  set_time_limit(120s)
  var scheduler = Scheduler.new(Drive { sectors: 1_000 }), rng = random.new(1)
  var unfinished = List<Request>(), changes = 0
  tasks = List.filled_by(4, _ => scheduler.add_task())
  for tag in 0..100_000 {
    had_locks = uses_locks(scheduler)
    operation: Operation = if rng.chance(0.3) { :write } else { :read }
    (task, sector) = (tasks[rng.below(4)], 4 * rng.below(if changes == 0 { 4 } else { 30 }))
    unfinished.push(Request { task, operation, sector, sectors: 8, tag })
    scheduler.submit(scheduler.now, unfinished[unfinished.size - 1])
    while unfinished.size > if changes == 0 { 300 } else { 12 } {
      scheduler.run_one(edit unfinished)
    }

    has_changed = uses_locks(scheduler) != had_locks
    if has_changed or tag % 500 == 0 { scheduler.check(unfinished) }
    changes += Int(has_changed)
    if changes == 2 { break }
  }

  expect changes == 2 and not unfinished.is_empty()
  while not unfinished.is_empty() { scheduler.run_one(edit unfinished) }
  scheduler.check([])
}

// Runs one command, and checks that each of its requests was unfinished and overtook no clash.
fn Scheduler.run_one(edit self, edit unfinished: List<Request>) {
  var decision = @dispatch(@now)
  if decision is :wait(until) { decision = @dispatch(until) }
  :run(command) = decision else panic("a request is ready")
  for done in @complete(@now, command) {
    later = done.request
    at = unfinished.find(later) else panic("a request completes once")
    expect not unfinished[..at].any(earlier => clash(earlier, later))
    unfinished.remove(at)
  }
}
