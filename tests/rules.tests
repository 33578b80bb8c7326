// Checks the rules in NOTES.md on random traffic, from what a driver can see.
import diskturns { Command, Request, Settings, TaskId }
import random
import ./plain { count_in_sequence }
import ./rig { Rig }
import ./traffic { Scale, Trace, random_trace }

test "every request completes exactly once, in a command that covers it" (seed: u32) {
  check_completions(random_trace(seed))
}

fn check_completions(trace: Trace) {
  var unfinished = Map<Int, (Request, Duration)>()
  for event in trace.events {
    match event.action {
      :submitted(request) => unfinished[request.tag] = (request, event.now)
      :completed(command, completions) => {
        var sector = command.sector
        for done in completions {
          request = done.request
          expect unfinished.swap_remove(request.tag) == (request, event.now - done.delay)
          expect request.task == command.task and request.operation == command.operation
          expect request.sector == sector
          sector += request.sectors
        }

        expect sector == command.sector + command.sectors
      }
      :canceled(task, reads) => for request in reads {
        expect request.task == task and request.operation is :read
        expect unfinished.swap_remove(request.tag)?.0 == request
      }
      :decided(:idle) => expect unfinished.is_empty()
      else => {}
    }
  }

  expect unfinished.is_empty()
}

test "the disk reads and ends up as if the requests had run in order" (seed: u32) {
  check_order(random_trace(seed))
}

fn check_order(trace: Trace) {
  // Each disk maps a sector to the tag of the last write there.
  var in_order = Map<Int, Int>(), actual = Map<Int, Int>(), found = Map<Int, List<Int?>>()
  for event in trace.events {
    if event.action is :submitted(request) { found[request.tag] = apply(edit in_order, request) }
    if event.action is :completed(_, completions) {
      for done in completions {
        expect apply(edit actual, done.request) == found.get(done.request.tag)
      }
    }
  }

  expect actual == in_order
}

// Returns what the request's sectors held before it ran.
fn apply(edit disk: Map<Int, Int>, request: Request) -> List<Int?> {
  var before = List<Int?>()
  for sector in request.sector..request.sector + request.sectors {
    before.push(disk.get(sector))
    if request.operation is :write { disk[sector] = request.tag }
  }

  before
}

test "the disk waits only for a sequential reader, and never beyond the limit" (seed: u32) {
  check_waits(random_trace(seed))
}

fn check_waits(trace: Trace) {
  var reads = List<Request>(), last: (Command, Duration)? = none
  for event in trace.events {
    if event.action is :submitted(request) and request.operation is :read { reads.push(request) }
    if event.action is :completed(command, _) { last = (command, event.now) }
    if event.action is :decided(:wait(until)) {
      (command, finished) = last else panic("a wait follows a command")
      expect event.now < until <= finished + trace.settings.max_wait

      expect count_in_sequence(reads.filter(each => each.task == command.task), trace.settings) >= 6
    }
  }
}

test "a turn keeps to its budget, and a wasted one is charged all of it" (seed: u32) {
  check_budgets(random_trace(seed))
}

fn check_budgets(trace: Trace) {
  budget = trace.settings.budget
  var moved = 0, requests = 0
  for at in 1..trace.events.size {
    event = trace.events[at]
    if event.action is :completed(command, completions) {
      moved += command.sectors
      requests += completions.size
      expect moved <= budget or requests == 1
    }

    for task, before in trace.events[at - 1].totals {
      after = event.totals.get(task) else {
        // The task was removed, which ends its turn if it has one.
        if is_last_to_run(trace.events[..at], task) { (moved, requests) = (0, 0) }
        continue
      }

      if after.turns == before.turns { continue }
      charge = after.charged - before.charged
      expect moved <= charge <= max(moved, budget)
      if after.wasted_turns > before.wasted_turns { expect charge >= budget }
      (moved, requests) = (0, 0)
    }
  }
}

fn is_last_to_run(events: [traffic.Event], task: TaskId) -> Bool {
  events.last_where(event => event.action is :decided(:run(_)))?.action
      is some(:decided(:run(command)))
    and command.task == task
}

test "completions, order, waits and budgets keep their rules in both classes" (seed: u32) {
  set_time_limit(120s)
  trace = random_trace(seed, Scale {}.with_classes())
  check_completions(trace)
  check_order(trace)
  check_waits(trace)
  check_budgets(trace)
}

// A canceled read that still ran would complete, or come back twice, and either is noticed.
test "completions, order, waits and budgets keep their rules as tasks cancel" (seed: u32) {
  set_time_limit(120s)
  trace = random_trace(seed, Scale {}.with_cancels(seed))
  check_completions(trace)
  check_order(trace)
  check_waits(trace)
  check_budgets(trace)
}

test "busy tasks are charged equally, and none is kept off the disk" (seed: u32) {
  settings = Settings { budget: 64, turn_limit: 20ms, max_merge: 16 }
  longest_command = 9ms
  var rng = random.new(seed), rig = Rig.new(settings)
  var last_served = Map<TaskId, Duration>()
  for n in 0..2 + rng.below(4) {
    (task, sectors, stride) = (rig.add_task(), 1 + rng.below(64), [1, 1, 100][rng.below(3)])
    for at in 0..100 {
      rig.read(task, n * 100_000_000 + at * sectors * stride, sectors)
    }

    last_served[task] = 0s
  }

  // Each of the others may catch up on its charges, and then start one more turn.
  longest_gap = (last_served.size - 1) * 2 * (settings.turn_limit + longest_command)
  while last_served.all((task, _) => rig.results(task).totals.requests < 100) {
    command = rig.run(taking: rng.below(10) * 1ms)
    last_served[command.task] = rig.now
    expect last_served.all((_, time) => rig.now - time <= longest_gap)
    charges = last_served.map((task, _) => rig.results(task).totals.charged)
    expect charges.all(a => charges.all(b => a - b <= 2 * settings.budget))
  }
}
