// Checks the charges and their effect on random traffic, with writes, held requests, waits, and
// tasks that come and go. It works out each turn's price from the commands that the driver saw, and
// takes from the scheduler only the moment that a turn ends, and whether it was borrowed.
import diskturns { Class, Command, Request, TaskId }
import ./plain { clash, follows, in_urgent_way, was_last_followed_by }
import ./traffic { Event, Scale, Trace, random_trace, with_debts }

data Turn { task: TaskId, started: Duration, sectors: Int = 0, seeks: Int = 0 }
data Bill { task: TaskId, line: Class, price: Int, is_wasted: Bool }

// What a driver can tell from its own calls.
type Watcher {
  trace: Trace,
  turn: Turn? = none,
  classes: Map<TaskId, Class> = Map(),
  turns: Map<TaskId, Int> = Map(),
  borrowed_turns: Map<TaskId, Int> = Map(),
  positions: Map<TaskId, Int> = Map(),
  head: Int = 0,
  unfinished: List<Request> = [],
  stay_in_urgent_way: Set<Int> = Set(),  // The tags of those that stayed in it at some cancel.
}

// Returns the bill for any turn that this event ended.
fn Watcher.see(edit self, event: Event) -> Bill? {
  bill = @end_turn(event)
  match event.action {
    :added(task, class) | :set_class(task, class) => @classes[task] = class
    :submitted(request) => @unfinished.push(request)
    :canceled(_, reads) => {
      @stay_in_urgent_way = @tags_in_urgent_way().difference(@tags_leaving_way(reads))
      @unfinished.retain(each => not reads.has(each))
    }
    :decided(:run(command)) => @start(command, event.now)
    :completed(_, done) => @unfinished.retain(each => not done.any(one => one.request == each))
    else => {}
  }

  bill
}

fn Watcher.start(edit self, command: Command, now: Duration) {
  var turn = @turn else Turn { task: command.task, started: now }
  expect turn.task == command.task
  turn.sectors += command.sectors
  if @positions.get(command.task) is some(position) {
    Command { operation, sector, sectors, .. } = command
    ends = [@head, position]
    turn.seeks += Int(
      not ends.any(end => follows(end, operation, sector, sectors, @trace.settings))
    )
  }

  @turn = turn
  @head = command.sector + command.sectors
  @positions[command.task] = @head
}

fn Watcher.end_turn(edit self, event: Event) -> Bill? {
  Turn { task, started, sectors, seeks } = try @turn
  totals = if event.action is :removed(removed, final) and removed == task {
    final
  } else {
    event.totals.get(task) else panic("the task is still there")
  }

  if totals.turns == (@turns.get(task) else 0) { return none }
  is_borrowed = totals.borrowed_turns > (@borrowed_turns.get(task) else 0)
  line: Class = if is_borrowed or @classes.get(task) == :urgent { :urgent } else { :ordinary }
  @turns.increment(task)
  @borrowed_turns[task] = totals.borrowed_turns
  @turn = none

  (drive, budget, limit) = (@trace.drive, @trace.settings.budget, @trace.settings.turn_limit)
  is_wasted = drive.seek_time * seeks > 1s * sectors / drive.sectors_per_second
  held = if is_wasted { limit } else { min(event.now - started, limit) }
  price = max(sectors, (budget * held.micros()).ceil_div(limit.micros()))
  Bill { task, line, price, is_wasted }
}

// A task is busy if it has the turn, or a request that no earlier one holds back.
fn Watcher.is_busy(self, task: TaskId) -> Bool {
  @turn?.task == task or any at, request in @unfinished {
    request.task == task and not @unfinished[..at].any(earlier => clash(earlier, request))
  }
}

fn Watcher.tags_in_urgent_way(self) -> Set<Int> {
  urgent = @classes.keys().filter(task => @classes.get(task) == :urgent)
  in_urgent_way(@unfinished, @unfinished, urgent).union(@stay_in_urgent_way)
}

// The unheld writes that these reads were the last to follow. A driver can't see what those are
// merged with, so this also has the same task's that are near enough.
fn Watcher.tags_leaving_way(self, reads: [Request]) -> Set<Int> {
  unheld = @unfinished.filter(write => {
    is_held = @unfinished.any(earlier => earlier.tag < write.tag and clash(earlier, write))
    write.operation is :write and not is_held
  })

  leaving = unheld.filter(write => was_last_followed_by([write], reads, @unfinished))
  near = unheld.filter(write => leaving.any(other => {
    other.task == write.task and (other.sector - write.sector).abs() < @trace.settings.max_merge
  }))

  Set.of(near.map(write => write.tag))
}

// Returns the busy tasks of this class. The urgent line also has any task with a request that's in
// an urgent task's way, and isn't held.
fn Watcher.busy_in(self, line: Class) -> Set<TaskId> {
  var busy = Set.of(@classes.keys().filter(task => @classes.get(task) == line and @is_busy(task)))
  if line is :ordinary { return busy }
  tags = @tags_in_urgent_way()
  for at, request in @unfinished {
    if tags.has(request.tag) and not @unfinished[..at].any(earlier => clash(earlier, request)) {
      busy.add(request.task)
    }
  }

  busy
}

test "a turn that's seen to be wasted is counted, and charged the whole budget" (seed: u32) {
  check_charges(random_trace(seed))
}

test "urgent and borrowed turns have the usual charges" (seed: u32) {
  check_charges(random_trace(seed, Scale {}.with_classes()))
}

fn check_charges(trace: Trace) {
  var watcher = Watcher { trace }
  for at, event in trace.events {
    bill = watcher.see(event) else continue
    after = event.totals.get(bill.task) else continue  // The task was removed.
    before = trace.events[at - 1].totals.get(bill.task) else panic("it had the turn")
    expect after.wasted_turns - before.wasted_turns == Int(bill.is_wasted)
    expect after.charged - before.charged == bill.price
    if bill.is_wasted {
      expect after.charged - before.charged >= trace.settings.budget
    }
  }
}

test "while a task is busy, no other gets two budgets ahead of it" (seed: u32) {
  set_time_limit(120s)
  check_gains(random_trace(seed, Scale { depth: 1 + Int(seed % 2) }), :ordinary)
}

test "in either line, no task gets two budgets ahead of a busy task or borrower" (seed: u32) {
  set_time_limit(120s)
  trace = random_trace(seed, Scale { length: 150ms }.with_classes())
  for line in Class.all { check_gains(trace, line) }
}

fn check_gains(trace: Trace, line: Class) {
  var watcher = Watcher { trace }, largest = trace.settings.budget

  // For each busy task, the most that each other has gained on it over any time that ends now.
  var gains = Map<TaskId, Map<TaskId, Int>>()
  for event in trace.events {
    if event.action is :submitted(request) { largest = max(largest, request.sectors) }
    is_change = event.action is :set_class(task, class) and watcher.classes.get(task) != class
    if watcher.see(event) is some(bill) and bill.line == line {
      for task, edit others in gains {
        if task != bill.task {
          others.get_or_insert(bill.task, 0) += bill.price
        } else {
          for _, edit gain in others { gain = max(0, gain - bill.price) }
        }

        expect others.all((_, gain) => gain <= 2 * largest)
      }
    }

    // A task that has changed class starts as a new one.
    if is_change and event.action is :set_class(task, _) {
      for _, edit others in gains { others[task] = 0 }
    }

    busy = watcher.busy_in(line)
    gains.retain((task, _) => busy.has(task))
    for task in busy {
      if not gains.has(task) { gains[task] = Map() }
    }
  }
}

test "while an ordinary task is busy, the urgent line gets no more than its ratio" (seed: u32) {
  set_time_limit(120s)
  check_ratio(random_trace(seed, Scale {}.with_classes()))
  check_ratio(random_trace(seed, with_debts.with_classes()))
}

fn check_ratio(trace: Trace) {
  (ratio, budget) = (trace.settings.ratio, trace.settings.budget)

  // For each busy ordinary task, the most by which the urgent line's charges have exceeded the
  // ratio times the ordinary line's, over any time that ends now.
  var watcher = Watcher { trace }, excesses = Map<TaskId, Int>()
  for event in trace.events {
    if watcher.see(event) is some(bill) {
      for _, edit excess in excesses {
        if bill.line is :urgent {
          excess += bill.price
          expect excess <= ratio * budget + bill.price
        } else {
          excess = max(0, excess - ratio * bill.price)
        }
      }
    }

    excesses = Map.of(watcher.busy_in(:ordinary).keys(), task => (task, excesses.get(task) else 0))
  }
}

test "canceling gets a task no cheaper turn, and no more than its share" (seed: u32) {
  set_time_limit(120s)
  trace = random_trace(seed, Scale { length: 150ms }.with_cancels(seed))
  check_charges(trace)
  check_ratio(trace)
  for line in Class.all { check_gains(trace, line) }
}

// Each new task could otherwise take its two budgets, and so keep an old one waiting for ever.
test "a task that's added while another waits doesn't go before it" (seed: u32) {
  set_time_limit(120s)
  check_newcomers(random_trace(seed))
  check_newcomers(random_trace(seed, with_debts))
}

fn check_newcomers(trace: Trace) {
  var watcher = Watcher { trace }, prices = Map<TaskId, Int>()
  var ahead_of = Map<TaskId, List<TaskId>>()
  for event in trace.events {
    if watcher.see(event) is some(bill) { prices[bill.task] = bill.price }
    if event.action is :decided(:idle) { prices.clear() }
    if event.action is :added(newcomer, _) {
      // One that has just moved more than a budget in a single request has that to pay off, unless
      // the disk has been idle since.
      ahead_of[newcomer] = event.totals.keys().filter(task => {
        is_waiting = watcher.is_busy(task) and watcher.turn?.task != task
        is_waiting and (prices.get(task) else 0) <= trace.settings.budget
      })
    }

    if event.action is :decided(:run(command)) {
      expect ahead_of.get(command.task)?.size == 0
      for _, edit elders in ahead_of { elders.retain(task => task != command.task) }
    }
  }
}
