// A plain version of the scheduler, which keeps everything in lists and searches them from the
// start. The real one has to make the same decisions, and charge the same amounts.
import diskturns { Class, Command, Decision, Drive, Operation, Request, Settings, TaskId }
import ./traffic { Scale, Trace, random_trace, with_debts }

data Batch { requests: List<Request>, arrival: Int }

fn Batch.start(self) -> Int { @requests[0].sector }
fn Batch.sectors(self) -> Int { @requests.sum(request => request.sectors) }
fn Batch.end(self) -> Int { @start() + @sectors() }

data Task {
  class: Class,
  batches: List<Batch> = [],  // These are sorted by their first sectors.
  reads: List<Request> = [],
  pauses: List<Duration> = [],
  last_read_finished: Duration? = none,
  position: Int? = none,
  charged: Int = 0,
  borrowed: List<Int> = [],         // What each borrowed turn was charged.
  has_passed_oldest: Bool = false,  // Whether its latest turn started by doing so.
  owes_turn: Bool = false,          // Whether its next turn doesn't put urgent tasks first.
  puts_urgent_first: Bool = false,  // Whether its latest one did.
}

// The tasks that are in it are in the order that they joined. Every task has a mark.
data Line { tasks: List<TaskId> = [], marks: Map<TaskId, Int> = Map(), current_mark: Int = 0 }

fn Line.mark(self, task: TaskId) -> Int { @marks.get(task) else panic("the task was added") }

fn Line.join(edit self, task: TaskId) {
  if @tasks.has(task) { return }
  @tasks.push(task)
  @marks[task] = max(@mark(task), @current_mark)
}

fn Line.set_presence(edit self, task: TaskId, is_present: Bool) {
  if is_present { @join(task) } else { @tasks.retain(each => each != task) }
}

data Turn {
  task: TaskId,
  line: Class,
  started: Duration,
  batches: List<Batch> = [],
  seeks: Int = 0,
}

// When a request came into a way: the tag of the request that put it there, and then, for ties,
// whether it was held and how old it was.
type Entry = (Int, Bool, Int)

type Plain {
  drive: Drive,
  settings: Settings,
  tasks: Map<TaskId, Task> = Map(),
  unfinished: List<Request> = [],
  held: List<Request> = [],
  way: Map<Int, Entry> = Map(),  // The keys are tags.
  urgent_way: Map<Int, Entry> = Map(),
  ordinary: Line = Line {},
  urgent: Line = Line {},
  lead: Int = 0,
  turn: Turn? = none,
  is_running: Bool = false,
  last_finished: Duration = 0s,
  head: Int = 0,
  commands: Int = 0,
  arrivals: Int = 0,
}

fn Plain.task(self, id: TaskId) -> edit Task { @tasks.get(id) else panic("the task was added") }

fn Plain.line(self, class: Class) -> edit Line {
  if class is :urgent { @urgent } else { @ordinary }
}

fn Plain.add_task(edit self, task: TaskId, class: Class) {
  @tasks[task] = Task { class }
  @start_afresh(task)
}

fn Plain.set_class(edit self, now: Duration, task: TaskId, class: Class) {
  if @task(task).class == class { return }
  if @turn?.task == task { @end_turn(now) }
  @task(task).class = class
  @start_afresh(task)
}

fn Plain.start_afresh(edit self, task: TaskId) {
  @task(task).has_passed_oldest = false
  @task(task).owes_turn = false
  for each in Class.all {
    @line(each).marks[task] = @line(each).current_mark + @settings.budget
  }
}

// Whether a request or a command follows on from one that ended at this sector.
pub fn follows(
  end: Int,
  operation: Operation,
  sector: Int,
  sectors: Int,
  settings: Settings,
) -> Bool {
  if sector >= end { return sector <= end + settings.max_gap }
  operation is :read and sector >= end - settings.max_gap and sector + sectors > end
}

// How many of the last eight reads followed on from the one before.
pub fn count_in_sequence(reads: [Request], settings: Settings) -> Int {
  recent = reads.last_items(9)
  var count = 0
  for at in 1..recent.size {
    end = recent[at - 1].sector + recent[at - 1].sectors
    count += Int(follows(end, :read, recent[at].sector, recent[at].sectors, settings))
  }

  count
}

fn Plain.follows(self, end: Int, batch: Batch) -> Bool {
  follows(end, batch.requests[0].operation, batch.start(), batch.sectors(), @settings)
}

pub fn clash(a: Request, b: Request) -> Bool {
  overlap = a.sector < b.sector + b.sectors and b.sector < a.sector + a.sectors
  overlap and (a.operation is :write or b.operation is :write)
}

fn Plain.submit(edit self, now: Duration, request: Request) {
  if request.operation is :read {
    is_reading = @unfinished.any(each => each.task == request.task and each.operation is :read)
    edit task = @task(request.task)
    task.reads.push(request)
    if not is_reading and task.last_read_finished is some(then) { task.pauses.push(now - then) }
  }

  @unfinished.push(request)
  @held.push(request)
  @free_held_requests()
  urgent = @tasks.keys().filter(id => @task(id).class is :urgent)
  @way = @with_entries(@way, in_the_way(@unfinished, @held), request)
  @urgent_way = @with_entries(@urgent_way, in_urgent_way(@unfinished, @held, urgent), request)

  // Any new borrowers join from the one with the oldest batch on.
  pressing = @tasks.filter_map((id, task) => {
    if id != @turn?.task and @can_borrow(id) {
      task.batches[try @find_in_urgent_way(id)]
    } else {
      none
    }
  })

  for batch in pressing.sorted_by(each => each.arrival) { @urgent.join(batch.requests[0].task) }
}

// Returns a way with an entry for each of these tags. Those that it lacked came in for this
// request.
fn Plain.with_entries(
  self,
  way: Map<Int, Entry>,
  tags: Set<Int>,
  cause: Request,
) -> Map<Int, Entry> {
  Map.of_pairs(@unfinished.filter_map(request => {
    if way.get(request.tag) is some(entry) { return (request.tag, entry) }
    if not tags.has(request.tag) { return none }
    batch = @task(request.task).batches.first_where(each => each.requests.has(request))
    (request.tag, (cause.tag, batch is none, batch?.arrival else request.tag))
  }))
}

// Returns the reads in the order that they were submitted.
fn Plain.cancel_reads(edit self, task: TaskId) -> List<Request> {
  started = if @is_running { @last_batch().requests } else { [] }
  reads = @unfinished.filter(
    each => each.task == task and each.operation is :read and not started.has(each)
  )
  if reads.is_empty() { return [] }

  for batch in @tasks.values().flat_map(each => each.batches) {
    if not was_last_followed_by(batch.requests, reads, @unfinished) { continue }
    for write in batch.requests {
      @way.swap_remove(write.tag)
      @urgent_way.swap_remove(write.tag)
    }
  }

  @unfinished.retain(request => not reads.has(request))
  @held.retain(request => not reads.has(request))
  @task(task).batches.retain(batch => batch.requests[0].operation is :write)
  @task(task).last_read_finished = none
  @free_held_requests()
  for id in @tasks.keys() {
    if @turn?.task != id { @line_up(id) }
  }

  if @turn is none and @ordinary.tasks.is_empty() { @lead = 0 }
  reads
}

// Whether these reads are the last that have to follow any of some unheld requests.
pub fn was_last_followed_by(unheld: [Request], reads: [Request], unfinished: [Request]) -> Bool {
  followers =
    unfinished.filter(later => unheld.any(each => each.tag < later.tag and clash(each, later)))
  not followers.is_empty() and followers.all(follower => reads.has(follower))
}

fn Plain.last_batch(self) -> Batch { @turn?.batches.last() else panic("a turn has a command") }

fn Plain.free_held_requests(edit self) {
  for request in copy @held {
    if @unfinished.any(other => other.tag < request.tag and clash(other, request)) { continue }
    @held.retain(other => other != request)
    @enqueue(request)
  }
}

fn Plain.enqueue(edit self, request: Request) {
  var batches = copy @task(request.task).batches
  batch = Batch { requests: [request], arrival: @arrivals }
  @arrivals += 1

  var at = batches.count(each => each.start() < request.sector) - 1
  if at >= 0 and @merged(batches[at], batch) is some(both) {
    batches[at] = both
  } else {
    at = batches.count(each => each.start() <= request.sector)
    batches.insert(at, batch)
  }

  if batches.find_where(each => each.start() >= batch.end()) is some(upper) {
    if @merged(batches[at], batches[upper]) is some(both) {
      batches[at] = both
      batches.remove(upper)
    }
  }

  @task(request.task).batches = batches
  if @turn?.task == request.task { return }
  @line(@task(request.task).class).join(request.task)
  if @can_borrow(request.task) { @urgent.join(request.task) }
}

fn Plain.merged(self, lower: Batch, upper: Batch) -> Batch? {
  both = Batch {
    requests: lower.requests + upper.requests,
    arrival: min(lower.arrival, upper.arrival),
  }

  fits = both.sectors() <= @settings.max_merge and both.sectors() <= @settings.budget
  is_alike = lower.requests[0].operation == upper.requests[0].operation
  if fits and is_alike and lower.end() == upper.start() { both } else { none }
}

// Returns the tags of the requests that another task's has to follow, directly or through others.
// Only those that are held can follow another.
pub fn in_the_way(unfinished: [Request], held: [Request]) -> Set<Int> {
  var followers = Map<Int, Set<TaskId>>(), tags = Set<Int>()
  for request in reverse unfinished {
    var tasks = Set<TaskId>()
    for later in held {
      if later.tag <= request.tag or not clash(request, later) { continue }
      tasks.add(later.task)
      tasks.add_all(followers.get(later.tag) else panic("the later requests were done first"))
    }

    if tasks.any(task => task != request.task) { tags.add(request.tag) }
    followers[request.tag] = tasks
  }

  tags
}

// Returns the tags of the other tasks' requests that an urgent task's has to follow, and of all
// that those have to follow in turn.
pub fn in_urgent_way(unfinished: [Request], held: [Request], urgent: [TaskId]) -> Set<Int> {
  var tags = Set<Int>()
  for request in reverse unfinished {
    is_in_way = held.any(later => {
      is_urgent = urgent.has(later.task) and later.task != request.task
      later.tag > request.tag and clash(request, later) and (is_urgent or tags.has(later.tag))
    })

    if is_in_way { tags.add(request.tag) }
  }

  tags
}

fn Plain.find_hurried(self, task: TaskId) -> Size? {
  if @task(task).puts_urgent_first and @find_in_urgent_way(task) is some(at) { return at }
  @find_first_in(@way, task)
}

fn Plain.find_in_urgent_way(self, task: TaskId) -> Size? { @find_first_in(@urgent_way, task) }

fn Plain.can_borrow(self, task: TaskId) -> Bool {
  @task(task).class is :ordinary and @find_in_urgent_way(task) is not none
}

fn Plain.is_borrowed(self, turn: Turn) -> Bool { turn.line != @task(turn.task).class }

// Finds the batch that has the earliest of a task's requests in this way.
fn Plain.find_first_in(self, way: Map<Int, Entry>, task: TaskId) -> Size? {
  batches = @task(task).batches
  hurried = batches.flat_map(batch => batch.requests.filter(request => way.has(request.tag)))
  first = try hurried.min_by(request => way.get(request.tag) else panic("it's in the way"))
  batches.find_where(batch => batch.requests.has(first))
}

fn Plain.dispatch(edit self, now: Duration) -> Decision {
  if @is_running { return :busy }
  if @turn is some(turn) and now < turn.started + @settings.turn_limit {
    room = @settings.budget - turn.batches.sum(batch => batch.sectors())
    batches = @task(turn.task).batches
    if @is_borrowed(turn) {
      if @find_in_urgent_way(turn.task) is some(next) and batches[next].sectors() <= room {
        return @run(next)
      }
    } else {
      next = @find_hurried(turn.task) else @find_in_sweep(batches)
      if next < batches.size and batches[next].sectors() <= room { return @run(next) }
      if @wait_until(turn, room) is some(until) and now < until { return :wait(until) }
    }
  }

  @end_turn(now)
  for each in Class.all {
    if not @line(each).tasks.is_empty() { continue }
    limit = @line(each).current_mark + @settings.budget
    for _, edit mark in @line(each).marks { mark = min(mark, limit) }
  }

  class = @next_line() else return :idle
  edit line = @line(class)
  task = line.tasks.remove(line.tasks.find_min_by(id => line.mark(id)) else panic("it has a task"))
  line.current_mark = line.mark(task)
  @turn = Turn { task, line: class, started: now }
  if class != @task(task).class {
    return @run(@find_in_urgent_way(task) else panic("it borrowed"))
  }

  @task(task).puts_urgent_first = class is :urgent and not @task(task).owes_turn
  oldest = @task(task).batches.find_min_by(batch => batch.arrival) else panic("it has a batch")
  start = if @task(task).has_passed_oldest { oldest } else { @find_hurried(task) else oldest }
  @task(task).has_passed_oldest = start != oldest
  @run(start)
}

fn Plain.find_in_sweep(self, batches: [Batch]) -> Size {
  nearest = batches.last_where(each => each.start() < @head)?.start()
  below = batches.find_where(each => each.start() == nearest)
  if below is some(at) and @follows(@head, batches[at]) { return at }
  batches.find_where(each => each.start() >= @head) else 0
}

fn Plain.next_line(self) -> Class? {
  match (@urgent.tasks.is_empty(), @ordinary.tasks.is_empty()) {
    (true, true) => none
    (true, false) => :ordinary
    (false, true) => :urgent
    (false, false) => if @lead < @settings.ratio * @settings.budget { :urgent } else { :ordinary }
  }
}

fn Plain.wait_until(self, turn: Turn, room: Int) -> Duration? {
  last = turn.batches[turn.batches.size - 1]
  if last.requests[0].operation is :write or last.sectors() > room { return none }
  if @unfinished.any(request => request.task == turn.task) { return none }

  in_sequence = count_in_sequence(@task(turn.task).reads, @settings)
  window = min(@settings.max_wait, @drive.seek_time)
  pauses = @task(turn.task).pauses.last_items(8)
  time_idle = pauses.sum(pause => min(pause, window).micros())
  time_saved = pauses.count(pause => pause <= window) * @drive.seek_time.micros()
  if in_sequence < 6 or time_saved <= time_idle { return none }
  min(@last_finished + window, turn.started + @settings.turn_limit)
}

fn Plain.run(edit self, at: Int) -> Decision {
  var turn = @turn.take() else panic("there's a turn")
  if at == @find_in_urgent_way(turn.task) { @task(turn.task).owes_turn = true }
  if at == @find_first_in(@way, turn.task) { @task(turn.task).owes_turn = false }
  batch = @task(turn.task).batches.remove(at)
  if @task(turn.task).position is some(position) {
    turn.seeks += Int(not (@follows(position, batch) or @follows(@head, batch)))
  }

  @task(turn.task).position = batch.end()
  @head = batch.end()
  turn.batches.push(batch)
  @turn = turn
  @is_running = true
  @commands += 1
  :run(Command {
    number: @commands - 1,
    task: turn.task,
    operation: batch.requests[0].operation,
    sector: batch.start(),
    sectors: batch.sectors(),
  })
}

fn Plain.end_turn(edit self, now: Duration) {
  turn = @turn.take() else return
  moved = turn.batches.sum(batch => batch.sectors())
  is_wasted = @drive.seek_time * turn.seeks > 1s * moved / @drive.sectors_per_second
  for_time =
    (@settings.budget * (now - turn.started).micros()).ceil_div(@settings.turn_limit.micros())
  charge = max(moved, if is_wasted { @settings.budget } else { min(for_time, @settings.budget) })
  @task(turn.task).charged += charge
  @line(turn.line).marks.get_or_insert(turn.task, 0) += charge
  if @is_borrowed(turn) { @task(turn.task).borrowed.push(charge) }

  @line_up(turn.task)
  @lead = if turn.line is :urgent { @lead + charge } else { @lead - charge * @settings.ratio }
  if @lead < 0 or @ordinary.tasks.is_empty() { @lead = 0 }
}

fn Plain.line_up(edit self, task: TaskId) {
  class = @task(task).class
  is_busy = not @task(task).batches.is_empty()
  @line(class).set_presence(task, is_busy)
  if class is :ordinary { @urgent.set_presence(task, @can_borrow(task)) }
}

fn Plain.complete(edit self, now: Duration) -> List<Request> {
  turn = @turn else panic("there's a turn")
  requests = copy turn.batches[turn.batches.size - 1].requests
  if requests[0].operation is :read { @task(turn.task).last_read_finished = now }
  @is_running = false
  @last_finished = now
  @unfinished.retain(request => not requests.has(request))
  @free_held_requests()
  requests
}

test "the scheduler agrees with the plain version" (seed: u32) { compare(random_trace(seed)) }

// These fill several nodes of a queue's tree, and span the grid's cells and regions.
test "the scheduler agrees with the plain version on deep queues and large requests" (seed: u32) {
  set_time_limit(120s)
  unit = [7, 64, 700, 1 << 30][Int(seed % 4)]
  compare(random_trace(seed, Scale { unit, depth: 5, length: 80ms }))
}

test "the scheduler agrees with the plain version on debts, as the disk goes idle" (seed: u32) {
  set_time_limit(120s)
  compare(random_trace(seed, with_debts))
}

test "the scheduler agrees with the plain version when some tasks are urgent" (seed: u32) {
  set_time_limit(120s)
  compare(random_trace(seed, Scale { length: 150ms }.with_classes()))
  compare(random_trace(seed, with_debts.with_classes()))
}

test "the scheduler agrees with the plain version when tasks cancel their reads" (seed: u32) {
  set_time_limit(120s)
  compare(random_trace(seed, Scale { length: 150ms }.with_cancels(seed)))
  compare(random_trace(seed, Scale { ..with_debts, bursts: 10 }.with_cancels(seed)))
}

test "the random traffic does cancel reads" {
  canceled = List.filled_by(20, seed => {
    results = random_trace(seed, Scale {}.with_cancels(seed)).results
    results.values().sum(each => each.totals.canceled_reads)
  })

  expect canceled.sum() >= 500 and canceled.count(reads => reads > 0) >= 15
}

test "the random traffic does borrow turns" {
  borrowed = List.filled_by(20, seed => {
    results = random_trace(seed, Scale {}.with_classes()).results
    results.values().sum(each => each.totals.borrowed_turns)
  })

  expect borrowed.sum() >= 100 and borrowed.count(turns => turns > 0) >= 10
}

fn compare(trace: Trace) {
  var plain = Plain { drive: trace.drive, settings: trace.settings }
  for event in trace.events {
    match event.action {
      :added(task, class) => plain.add_task(task, class)
      :set_class(task, class) => plain.set_class(event.now, task, class)
      :removed(task, _) => if plain.turn?.task == task { plain.end_turn(event.now) }
      :submitted(request) => plain.submit(event.now, request)
      :canceled(task, reads) => expect reads.sorted_by(each => each.tag) == plain.cancel_reads(task)
      :decided(decision) => expect decision == plain.dispatch(event.now)
      :completed(_, done) => expect done.map(each => each.request) == plain.complete(event.now)
    }

    for id, totals in event.totals {
      task = plain.task(id)
      expect totals.charged == task.charged and totals.borrowed_charge == task.borrowed.sum()
      expect totals.borrowed_turns == task.borrowed.size
    }
  }
}
