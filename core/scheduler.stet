// The scheduler itself. Its `pub` methods are the package's interface.
part proofs/scheduler

import ./batch { BatchId, Content, Part, Stored, Whose, no_batch, stored }
import ./history { History }
import ./lines { Lines }
import ./order { Verdict }
import ./overlaps { Overlaps }
import ./queue { Stock }
import ./request { Access, Operation, Sector, Time, follows_on }
import ./results { DiskTotals, Results, Tally, Totals }
import ./settings { Class, Drive, Settings }
import ./task { Task }
import ./turn { Finished, Turn }

// Refers to a task. Use it only with the scheduler that it came from. A removed task's place is
// reused, but its id never refers to another.
pub type TaskId { index: Size, generation: Int }

pub TaskId is Equal

pub data Request {
  task: TaskId,
  operation: Operation,
  sector: Int,   // The first sector.
  sectors: Int,  // How many there are.
  tag: Int = 0,  // This is the caller's own, such as a buffer's number. It comes back unchanged.
}

// One transfer for the disk, made of one or more of a task's requests. Commands are numbered
// from 0.
pub data Command { number: Int, task: TaskId, operation: Operation, sector: Int, sectors: Int }

pub type Decision =
  | run(Command)    // Start this on the disk, and pass it to `complete` when it's done.
  | wait(Duration)  // Leave the disk idle, and ask again at this time or after the next `submit`.
  | busy            // The last command hasn't completed yet.
  | idle            // There's nothing to do.

// The delay is from the request's `submit` to its `complete`.
pub data Completion { request: Request, delay: Duration }

// A call that's refused changes nothing.
pub type Refusal =
  | unknown_task
  | no_sectors
  | outside_disk
  | time_went_back
  | not_running
  | unfinished_requests

Refusal is Shown {
  fn text(self) -> Text {
    match self {
      :unknown_task => "the scheduler has no such task"
      :no_sectors => "a request needs at least one sector"
      :outside_disk => "the request isn't within the disk"
      :time_went_back => "the time is negative, or earlier than in a previous call"
      :not_running => "that command isn't the one that's running"
      :unfinished_requests => "the task still has unfinished requests"
    }
  }
}

// The read that the disk was waiting for. It has usually completed before any other request comes,
// so it's kept here, and only becomes a batch if another does come or its turn is over.
data Awaited { access: Access, part: Part }

// The batch is `no_batch` if the command is the awaited read.
data Running { command: Command, batch: BatchId, started: Time }
data Waiting { task: Size, since: Time, until: Time }

// A request first waits in `overlaps` for any earlier ones that it clashes with. Then it goes to
// its task's queue, where it's hurried if it's in the way, and the task waits in `lines` for a
// turn.
pub type Scheduler {
  pub readonly drive: Drive,
  pub readonly settings: Settings,
  tasks: List<Task> = [],
  vacant_tasks: List<Size> = [],
  stock: Stock,
  freed: List<BatchId> = [],  // Scratch space for `complete` and `cancel_reads`.
  overlaps: Overlaps,
  lines: Lines,
  turn: Turn? = none,
  running: Running? = none,
  waiting: Waiting? = none,
  awaited: Awaited? = none,
  totals: DiskTotals = DiskTotals {},  // These and the tasks' totals leave out the tally.
  tally: Tally = Tally {},
  head: Sector = 0,  // Where the last command ended.
  commands: Int = 0,
  now: Time = 0s,
}
  claim every task in @tasks {
    task.history.past.drive == @drive and task.history.past.settings == @settings
  }

  // A place is offered for reuse just once, and only while no task has it.
  claim every index in @vacant_tasks { index < @tasks.size and @tasks[index].is_vacant }
  claim every at, index in @vacant_tasks {
    every before in 0..at { @vacant_tasks[before] != index }
  }

  // Each line goes by the budget, and has a mark for every task.
  claim @lines.ordinary.budget == @lines.urgent.budget == @settings.budget
  claim @lines.ordinary.marks.size == @lines.urgent.marks.size == @tasks.size

  // No turn can end or start while there are debts to drop.
  claim if @lines.has_debts_to_drop() and @running is none { @turn is none and @are_lines_empty() }

  // No urgent or borrowed turn starts once the lead has reached the ratio times the budget. It's
  // back at 0 whenever there's no ordinary task waiting.
  claim @lines.lead >= 0 and if @turn?.line == :urgent { @is_urgent_due() }
  claim if @turn is none and @lines.ordinary.rota.waiting().is_empty() { @lines.lead == 0 }

  // Whatever is running, waited for or awaited belongs to the open turn.
  claim if @turn is some(turn) { turn.task < @tasks.size }
  claim if @turn is some(turn) and @running is some(running) {
    running.command.task.index == turn.task
  }
  claim if @waiting is some(waiting) { @turn?.task == waiting.task and @running is none }
  claim if @awaited is not none { @turn is some(turn) and @tasks[turn.task].unfinished > 0 }
  claim if @awaited is not none and @running is some(running) { @runs_whole(running.command) }

  // The order knows of every batch, and the awaited read could become one at any time.
  claim @overlaps.order.is_sound(@stock.batches)
  claim @overlaps.order.max_sectors == @stock.max_sectors <= @settings.budget
  claim if @awaited is some(awaited) {
    @overlaps.order.has_admitted(awaited.access, :free, @stock.batches)
      and awaited.part.sectors == awaited.access.sectors()
  }

  // Only `submit` holds a request, only `complete` and `cancel_reads` let one go, and only those
  // three change what's unfinished.
  claim every pub method except [complete, cancel_reads] {
    @stock.batches.keeps_held(old @stock.batches)
  }
  claim every pub method except [submit] { (old @stock.batches).keeps_held(@stock.batches) }
  claim every pub method except [submit, complete, cancel_reads] {
    @covers_as(old self) and @keeps_requests(old self)
  }

  // A task's class is only changed by asking.
  claim every pub method except [add_task, remove_task, set_class] { @keeps_classes(old self) }

  // Only `add_task` and `remove_task` change which ids are known.
  claim every pub method except [add_task, remove_task] { @keeps_tasks(old self) }

  // A command stays running until it completes.
  claim every pub method except [complete] {
    if old @running is some(running) { @running?.command == running.command }
  }

  // Only starting a command, ending a turn or going idle changes what a turn or a task has to pay.
  // `cancel_reads` has a claim of its own, since it may also clear the lead.
  claim every pub method except [add_task, remove_task, set_class, dispatch, cancel_reads] {
    @keeps_accounts(old self)
  }
  claim every pub method except [dispatch] {
    @keeps_forgiven(old self) or not @lines.has_debts_to_drop()
  }

  // Only a task's own reads are learned from, and only `complete` says when a command finished.
  claim every pub method except [submit, remove_task] { @keeps_pasts(old self) }
  claim every pub method except [complete] {
    if @turn?.finished is some(last) {
      @turn?.task == old @turn?.task and last == old @turn?.finished
    }
  }

pub fn Scheduler.new(drive: Drive, settings: Settings = Settings {}) -> Scheduler {
  claim result.drive == drive and result.settings == settings and result.turn is none
  claim every request: Stored { result.copies(request) == 0 }
  claim every task: TaskId { not result.has_task(task) }

  var stock = Stock.new(min(settings.max_merge, settings.budget))
  overlaps = Overlaps.new(stock.max_sectors, edit stock.batches)
  Scheduler { drive, settings, stock, overlaps, lines: Lines.new(settings.budget) }
}

pub fn Scheduler.add_task(edit self, class: Class = :ordinary) -> TaskId {
  // The id isn't that of any other task, and no other id becomes known or unknown.
  claim not (old self).has_task(result)
  claim every task: TaskId {
    @has_task(task) == ((old self).has_task(task) or task == result)
  }

  claim @turn == old @turn and @head == old @head and @keeps_lines(old self)
  claim result.index < @tasks.size and @starts_afresh(result.index, class)
  claim result.index < old @tasks.size or @tasks[result.index].history.past.reads.is_empty()
  claim @keeps_others(old self, result.index)

  index = @vacant_tasks.pop() else {
    @tasks.push(Task { generation: 0, history: History.new(@drive, @settings) })
    @lines.make_room()
    @tasks.size - 1
  }

  @tasks[index].is_vacant = false
  @start_in(class, index)
  TaskId { index, generation: @tasks[index].generation }
}

// Forgets a task whose requests are all finished, and returns its final results. This ends any
// wait for it, so call `dispatch` afterward.
pub fn Scheduler.remove_task(edit self, now: Duration, task: TaskId) -> ignorable Results
    fails Refusal {
  claim succeeds == (old self).can_change(now, task)
  claim if fails { identical(self, old self) }

  // Its id is no longer known, and no other id becomes known or unknown.
  claim if succeeds {
    every other: TaskId {
      @has_task(other) == ((old self).has_task(other) and other != task)
    }
  }

  claim if succeeds {
    task.index < @tasks.size and @tasks[task.index].history.past.reads.is_empty()
  }

  // Any other task's turn and records are left alone.
  claim @tasks.size == old @tasks.size and @head == old @head and @keeps_currents(old self)
  claim if old @turn?.task != task.index { @turn == old @turn and @keeps_lines(old self) }
  claim @keeps_others(old self, task.index)

  index = @index_of(task)
  if @tasks[index].unfinished > 0 { fail :unfinished_requests }
  @advance_to(now)
  @end_any_turn_of(index)

  final = @results(task)
  @tasks[index] = Task { generation: task.generation + 1, history: History.new(@drive, @settings) }
  @vacant_tasks.push(index)
  final
}

// Moves a task whose requests are all finished to another class, where it starts as a new task
// would. This ends any wait for it, so call `dispatch` afterward.
pub fn Scheduler.set_class(edit self, now: Duration, task: TaskId, class: Class) fails Refusal {
  claim succeeds == (old self).can_change(now, task)
  claim if fails { identical(self, old self) }

  // Setting the class that it already has only moves the clock.
  claim if succeeds {
    if (old @tasks)[task.index].class == class {
      identical(self, Scheduler { ..old self, now: @now })
    } else {
      @starts_afresh(task.index, class) and @turn?.task != task.index
    }
  }

  // Any other task's turn and records are left alone.
  claim @tasks.size == old @tasks.size and @head == old @head and @keeps_currents(old self)
  claim if old @turn?.task != task.index { @turn == old @turn and @keeps_lines(old self) }
  claim @keeps_others(old self, task.index)

  index = @index_of(task)
  if @tasks[index].unfinished > 0 { fail :unfinished_requests }
  @advance_to(now)
  if @tasks[index].class == class { return }
  @end_any_turn_of(index)
  @start_in(class, index)
}

// Accepts a request, which a later `complete` or `cancel_reads` will return.
pub inline fn Scheduler.submit(edit self, now: Duration, request: Request) fails Refusal {
  claim succeeds == (old self).can_accept(now, request)
  claim if fails { identical(self, old self) }

  // It's unfinished once more than it was, and no other request is lost or copied.
  claim if succeeds { @has_gained(old self, as_stored(request, now)) }

  // Unless the locks decide, a request is held just if it clashes with one that's unfinished.
  claim if succeeds {
    @has_accepted(old self, request.operation, request.sector, request.sector + request.sectors)
  }

  // A read goes into its own task's history, and nothing else goes into any.
  claim every index, task in old @tasks {
    reads = @tasks[index].history.past.reads
    if succeeds and request.operation is :read and index == request.task.index {
      reads.size == task.history.past.reads.size + 1
        and task.history.past.reads.is_prefix_of(reads)
        and reads[reads.size - 1].start == request.sector
        and reads[reads.size - 1].sectors() == request.sectors
    } else {
      @tasks[index].history.past == task.history.past
    }
  }

  index = @index_of(request.task)
  if request.sectors < 1 { fail :no_sectors }
  if not 0 <= request.sector <= @drive.sectors - request.sectors { fail :outside_disk }
  @advance_to(now)
  @lines.drop_debts()
  if @awaited is not none { @store_awaited() }

  // Each operation gets its own copy of the code, with fewer tests in it.
  (start, end) = (request.sector, request.sector + request.sectors)
  match request.operation {
    :read => @accept(index, Access { operation: :read, start, end }, request.tag)
    :write => @accept(index, Access { operation: :write, start, end }, request.tag)
  }
}

// Cancels all of a task's reads that haven't started, and returns them in no set order. They're
// then finished, and never reach the disk. This may free writes, so call `dispatch` afterward.
pub fn Scheduler.cancel_reads(edit self, now: Duration, task: TaskId) -> List<Request>
    fails Refusal {
  claim succeeds == ((old self).has_task(task) and now >= old @now)
  claim if fails { identical(self, old self) }

  // It returns only the task's own reads that were unfinished, as they were submitted. Those no
  // longer are, and all other requests still are.
  claim if succeeds { @has_canceled(old self, task, result) }

  // No write is ever taken away, and nor is another task's request.
  claim every request: Stored {
    if request.operation is :write or request.task != task.index {
      @copies(request) == (old self).copies(request)
    }
  }

  // Unless the locks decide, a request is only let go once nothing that's left holds it back. If a
  // read is awaited, `store_awaited` and `withdraw` claim that between them.
  claim old @awaited is not none or @overlaps.order.has_locks() or @keeps_order(old self, task)

  // With nothing to cancel, it only moves the clock.
  claim if succeeds and result.is_empty() { identical(self, Scheduler { ..old self, now }) }

  // It ends no turn and drops no debt. The lead is only cleared, and only between turns.
  claim @keeps_accounts_but_lead(old self)
  claim @lines.lead == old @lines.lead
    or (@lines.lead == 0 and @turn is none and @lines.ordinary.rota.waiting().is_empty())

  // The reads are counted, and change no other total and start no pause.
  claim if succeeds { @has_counted_canceled(old self, task.index, result.size) }

  index = @index_of(task)
  @advance_to(now)
  count = @tasks[index].history.unfinished - @running_reads(task)
  if count == 0 {
    prove @has_canceled_just(old self, task, [], Gone { requests: [] })
    return []
  }

  @lines.drop_debts()
  if @awaited is not none { @store_awaited() }

  var ids = @overlaps.take_held_reads(index), writers = List<Size>()
  ids.append(@tasks[index].queue.take_reads(count - ids.size, edit @stock))
  spec before = self
  reads = @withdraw(task, ids, edit writers)
  spec after = self
  if reads.size != count {
    panic("a task's unfinished reads are running, held or queued")
  }

  @note_canceled(index, count)
  @lines.end_cancel(index, writers, @tasks, @turn)
  proof only_requests_matter(old self, before, after, self, task, reads)
  reads
}

// Decides what the disk should do now.
pub fn Scheduler.dispatch(edit self, now: Duration) -> Decision fails Refusal {
  claim fails == (now < old @now)
  claim if fails { identical(self, old self) }
  claim if succeeds { (result is :busy) == (old @running is not none) }

  // The disk waits only for a sequential reader, in a turn that isn't borrowed, and only within the
  // limit from its last command.
  claim if succeeds and result is :wait(until) { @may_wait(now, until) }

  // A command is counted in the turn that's open if that has room, and otherwise starts another.
  claim if succeeds and result is :run(command) {
    @running?.command == command
      and (@has_continued(old self, command, now) or @has_changed_turn(old self, command, now))
  }

  // The disk is never idle while a task is in line for a turn.
  claim if succeeds and result is :idle { (old self).has_nobody_waiting() and @are_lines_empty() }

  // Once it's idle, no task is further back than one that has just had a full turn.
  claim if succeeds and result is :idle {
    every line: Class { @has_no_debts_in(line) }
  }

  // The same holds in a line that's empty when a turn starts from the other. No other debt is
  // dropped, and none comes back.
  claim if succeeds and result is :run(command) {
    @has_continued(old self, command, now)
      or (@has_forgiven_empty_line() and not (old self).lines.has_debts_to_drop())
  }

  claim if succeeds and result is :idle { @turn is none and @has_billed(old self, now) }
  claim if succeeds and result is :wait(_) | :busy { @keeps_accounts(old self) }

  // What runs isn't held, and if it's larger than the budget, then it's a single request.
  claim if succeeds and result is :run(command) { @runs_whole(command) }

  @advance_to(now)
  if @running is not none { return :busy }
  was_waiting = @stop_waiting()
  if edit @turn is some(turn) {
    task = @tasks[turn.task]
    if @awaited is some(awaited) {
      if awaited.part.sectors <= turn.room(@now, @settings) {
        return :run(@start_command(no_batch, awaited.access))
      }

      @store_awaited()
      return @change_turn()
    }

    if task.unfinished > 0 or task.borrows_from(turn.line) { return @continue_turn() }
    if turn.wait_until(@now, task.history, @drive, @settings) is some(until) {
      @tally.waits += Int(not was_waiting)
      @waiting = Waiting { task: turn.task, since: @now, until }
      return :wait(until)
    }
  }

  @change_turn()
}

// Returns the requests that make up the running command, in the order of their sectors, so that a
// driver can find their buffers.
pub fn Scheduler.running_requests(self) -> List<Request> {
  running = @running else return []
  if @awaited is some(awaited) {
    return [request_in(running.command, awaited.access.start, awaited.part)]
  }

  @stock.batches.map(running.batch, (sector, part) => request_in(running.command, sector, part))
}

// Records that the disk has finished a command, and returns its requests in the order of their
// sectors.
pub fn Scheduler.complete(edit self, now: Duration, command: Command) -> List<Completion>
    fails Refusal {
  // Only the running command can complete, and then it's no longer running.
  claim succeeds == (old @running?.command == command and now >= old @now)
  claim if succeeds { @running is none and @turn?.task == command.task.index }
  claim if succeeds { @turn?.finished?.at == now }

  // It returns only requests that were unfinished, with their true delays. Those no longer are, and
  // all the others still are.
  claim if succeeds { @has_returned(old self, result, now) }

  // Unless the locks decide, a request is only let go once nothing earlier clashes with it.
  claim if succeeds { @has_released(old self, command) }
  claim if fails { identical(self, old self) }

  running = @running else fail :not_running
  if running.command != command { fail :not_running }
  @advance_to(now)
  @lines.drop_debts()
  (batch, started) = (running.batch, running.started)
  @running = none
  awaited = @awaited.take() else return @complete_batch(batch, command, started)
  @note_finished(awaited.access, 1, started)
  done = completion(command, awaited.access.start, awaited.part, @now)
  @tally.add_request(done.delay)
  [done]
}

// A task's share of the disk and its delays so far, and what has been learned of its reads.
pub fn Scheduler.results(self, task: TaskId) -> Results fails Refusal {
  claim succeeds == @has_task(task)

  found = @tasks[@index_of(task)]
  var totals = found.totals
  if @turn?.task == task.index { results.add_tally(edit totals, @tally) }
  results.summarize(found.class, totals, found.history, @totals.plus(@tally))
}

fn Scheduler.index_of(self, task: TaskId) -> Size fails Refusal {
  found = @tasks.get(task.index) else fail :unknown_task
  if found.is_vacant or found.generation != task.generation { fail :unknown_task }
  task.index
}

fn Scheduler.advance_to(edit self, now: Duration) fails Refusal {
  if now < @now { fail :time_went_back }
  @now = now
}

fn Scheduler.start_in(edit self, class: Class, index: Size) {
  @tasks[index].class = class
  @tasks[index].queue.start_afresh(class)
  @lines.start_afresh(index)
}

inline fn Scheduler.accept(edit self, index: Size, access: Access, tag: Int) {
  spec added = Part { tag, sectors: access.end - access.start, submitted: old @now }
  proved require @awaited is none and not @lines.has_debts_to_drop() and access.start < access.end
  claim @has_gained(old self, stored(index, access, added))
  claim @has_accepted(old self, access.operation, access.start, access.end)
  claim @stock.batches.keeps_held(old @stock.batches) and @keeps_accounts(old self)
  claim every other, task in old @tasks {
    past = @tasks[other].history.past
    if other == index and access.operation is :read {
      past.reads == task.history.past.reads + [access]
    } else {
      past == task.history.past
    }
  }

  edit task = @tasks[index]
  task.unfinished += 1
  if access.operation is :read { task.history.note_read(@now, access, @drive, @settings) }
  part = Part { tag, sectors: access.sectors(), submitted: @now }
  verdict = @overlaps.admit(access, @stock.batches)
  if verdict is :free {
    is_awaited = access.operation is :read and task.unfinished == 1 and @waiting?.task == index
    if is_awaited and can_store_quickly(access, @stock, @overlaps) {
      @awaited = Awaited { access, part }
      return
    }

    if task.queue.tail_for(access, @stock) is some(tail) {
      @overlaps.append(tail, index, access, part, edit @stock.batches)
      return
    }
  }

  @add_batch(index, access, part, verdict)
}

simd fn Scheduler.add_batch(edit self, index: Size, access: Access, part: Part, verdict: Verdict) {
  proved require @awaited is none and @overlaps.order.has_admitted(access, verdict, @stock.batches)
  proved require part.sectors == access.sectors() and not @lines.has_debts_to_drop()
  claim @has_gained(old self, stored(index, access, part))
  claim @has_accepted(old self, access.operation, access.start, access.end)
    and @stock.batches.keeps_held(old @stock.batches)

  id = @overlaps.add(index, access, part, verdict, edit @stock.batches)
  if not @stock.batches.all[id].is_held { return @enqueue(id) }
  @hurry_for(id, :anyone)
  if @tasks[index].class is :urgent { @hurry_for(id, :urgent) }
}

// Hurries whatever a new, held request puts in the way. A batch that's held itself is only flagged,
// and is hurried when it joins its queue.
fn Scheduler.hurry_for(edit self, request: BatchId, whose: Whose) {
  proved require not @lines.has_debts_to_drop()
  claim @stock.batches.are_as(old @stock.batches)

  @overlaps.put_in_way(request, whose, edit @stock.batches, (id, batches) => {
    if id != @running?.batch {
      index = Int(batches.all[id].task)
      @tasks[index].queue.hurry(id, whose, batches, edit @stock.hurried)
      if whose is :urgent { @lines.note_more_work(index, @tasks[index], @turn) }
    }
  })
}

// `dispatch` may have to store an awaited read, and has no time to grow a list or an index, or
// to remake the grid.
inline fn can_store_quickly(access: Access, stock: Stock, overlaps: Overlaps) -> Bool {
  stock.batches.has_spare() and access.sectors() <= stock.max_sectors and not overlaps.has_index()
}

// Makes a batch of the awaited read, as of any other request. That's quick even while there's a
// cover, which only has held requests and writes.
fn Scheduler.store_awaited(edit self) {
  claim @keeps_accounts(old self) and @keeps_pasts(old self) and @keeps_rotas(old self)
  claim @keeps_classes(old self) and @keeps_totals(old self)
  claim @awaited is none
    and @keeps_requests(old self)
    and @covers_as(old self)
    and @holds_as(old self)

  awaited = @awaited.take() else return
  turn = @turn else panic("a read is awaited within a turn")
  if @overlaps.has_index() {
    panic("no read is awaited while there's an index to add it to")
  }

  id = @overlaps.add(turn.task, awaited.access, awaited.part, :free, edit @stock.batches)
  if edit @running is some(running) { running.batch = id } else { @enqueue(id) }
}

// How many of this task's reads are in the running command.
fn Scheduler.running_reads(self, task: TaskId) -> Int {
  running = @running else return 0
  if running.command.task != task or running.command.operation is :write { return 0 }
  if @awaited is none { @stock.batches.all[running.batch].count } else { 1 }
}

// Forgets some batches of a task's reads and returns their requests. The writes that only those
// were holding join their queues. Any that only those had to follow stop being hurried, and their
// tasks are added to `writers`.
fn Scheduler.withdraw(
  edit self,
  task: TaskId,
  ids: [BatchId],
  edit writers: List<Size>,
) -> List<Request> {
  require not @lines.has_debts_to_drop() and @freed.is_empty()
  proved require @awaited is none
  claim @has_canceled(old self, task, result) and @keeps_accounts(old self)
  claim @keeps_totals(old self)
  claim (old @stock.batches).keeps_held(@stock.batches)
  claim @overlaps.order.has_locks() or @keeps_order(old self, task)

  var reads = List<Request>()
  spec var gone = List<Stored>()
  for id in ids {
    invariant @has_lost(old self, gone) and are_reads_of(task, reads, gone)
    invariant every other: BatchId {
      content = @stock.batches.content(other)
      content == (old @stock.batches).content(other)
        or (content is none and (old self).can_cancel(task, other))
    }

    if @stock.batches.all[id].task != task.index or id == @running?.batch {
      panic("a canceled read is the task's own, and hasn't started")
    }

    reads.append(@stock.batches.map(id, (sector, part) => read_of(task, sector, part)))
    spec gone = gone + @stock.batches.requests_in(id)
    @overlaps.withdraw(id, edit @freed, edit @stock.batches)
  }

  @overlaps.settle(edit @freed, edit @stock.batches, (id, batches) => {
    if id != @running?.batch {
      index = Int(batches.all[id].task)
      @tasks[index].queue.stop_hurrying(id, batches, edit @stock.hurried)
      writers.push(index)
    }
  })

  @enqueue_freed()
  reads
}

fn read_of(task: TaskId, sector: Int, part: Part) -> Request {
  Request { task, operation: :read, sector, sectors: part.sectors, tag: part.tag }
}

fn Scheduler.note_canceled(edit self, index: Size, count: Int) {
  proved require @awaited is none

  edit task = @tasks[index]
  task.unfinished -= count
  task.history.note_canceled_reads(count)
  task.totals.canceled_reads += count
}

inline fn Scheduler.complete_batch(
  edit self,
  id: BatchId,
  command: Command,
  started: Time,
) -> List<Completion> {
  require @stock.batches.all[id].access() == access_for_command(command)
  require @stock.batches.all[id].task == command.task.index
  proved require @awaited is none and not @lines.has_debts_to_drop()

  @note_finished(@stock.batches.all[id].access(), @stock.batches.all[id].count, started)
  completions = @stock.batches.map(id, (sector, part) => completion(command, sector, part, @now))
  for done in completions { @tally.add_request(done.delay) }
  spec requests = @stock.batches.requests_in(id)
  prove completions.map(done => returned(done, @now)) == requests
  @overlaps.release(id, edit @freed, edit @stock.batches)
  if not @freed.is_empty() { @enqueue_freed() }
  completions
}

inline fn Scheduler.note_finished(edit self, access: Access, requests: Int, started: Time) {
  proved require @awaited is none

  edit turn = @turn else panic("a command runs within a turn")
  turn.finished = Finished { access, at: @now }
  @tally.add_command(requests, access.sectors(), @now.micros() - started.micros())
  edit task = @tasks[turn.task]
  task.unfinished -= requests
  if access.operation is :read { task.history.note_finished_reads(requests, @now) }
}

inline fn completion(command: Command, sector: Int, part: Part, now: Time) -> Completion {
  Completion { request: request_in(command, sector, part), delay: now - part.submitted }
}

inline fn access_for_command(command: Command) -> Access {
  Access {
    operation: command.operation,
    start: command.sector,
    end: command.sector + command.sectors,
  }
}

fn request_in(command: Command, sector: Int, part: Part) -> Request {
  Request {
    task: command.task,
    operation: command.operation,
    sector,
    sectors: part.sectors,
    tag: part.tag,
  }
}

// Requests that were freed together join their queues in the order that they were submitted.
simd fn Scheduler.enqueue_freed(edit self) {
  proved require @awaited is none and not @lines.has_debts_to_drop()
  claim @keeps_requests(old self) and @covers_as(old self) and @has_freed_only(old self, old @freed)

  @freed.sort_with((a, b) => @stock.batches.all[a].age < @stock.batches.all[b].age)
  for at in 0..@freed.size {
    invariant @keeps_requests(old self)
      and @covers_as(old self)
      and @has_freed_only(old self, old @freed)

    id = @freed[at]
    @overlaps.let_go(id, edit @stock.batches)
    @enqueue(id)
  }

  @freed.clear()
}

// Passes a request that nothing holds back to its task's queue.
inline fn Scheduler.enqueue(edit self, id: BatchId) {
  proved require @awaited is none and not @lines.has_debts_to_drop()
  claim @stock.batches.are_merged_from(old @stock.batches)
  claim @overlaps.order.has_locks() == (old @overlaps.order).has_locks()

  // A task that had nothing queued, or gets something in an urgent way, joins its class's line at
  // its mark, unless it's having its turn or still has a place.
  claim old @stock.batches.all.get(id)?.task is some(index)
    and old @tasks.get(index) is some(task)
    and if (task.queue.is_empty() or (old @stock).batches.all[id].is_in_way(:urgent))
        and @turn?.task != index
        and not (old @lines).of(task.class).rota.has(index) {
          @has_joined(old self, index, task.class)
        } else {
          identical(@lines.of(task.class).rota, (old @lines).of(task.class).rota)
        }

  index = Int(@stock.batches.all[id].task)
  edit task = @tasks[index]

  // Most requests only lengthen a queue, and it's quicker not to tell the lines of those.
  is_news = task.queue.is_empty() or @stock.batches.all[id].is_in_way(:urgent)
  task.queue.add(id, edit @stock, (lower, upper, edit batches) => {
    // The proof takes the merges one at a time.
    prove batches.are_merged_from(old @stock.batches)
    @overlaps.join(lower, upper, edit batches)
    prove batches.are_merged_from(old @stock.batches)
  })

  if not is_news { return }
  if task.queue.is_empty() { panic("a queue keeps what it's given") }
  @lines.note_more_work(index, task, @turn)
}

// Adds any wait to its task's totals, and returns whether there was one. Time after its end isn't
// the task's doing, since the driver should have asked again by then.
inline fn Scheduler.stop_waiting(edit self) -> Bool {
  waiting = @waiting else return false
  @tally.waited_micros += min(@now, waiting.until).micros() - waiting.since.micros()
  @waiting = none
  true
}

// The turn is borrowed, or its task has unfinished requests. If they're all held behind other
// tasks', waiting would only hold those up.
simd fn Scheduler.continue_turn(edit self) -> Decision {
  proved require @running is none and @waiting is none and @awaited is none
  claim if result is :run(command) {
    @running?.command == command
      and (@has_continued(old self, command, @now) or @has_changed_turn(old self, command, @now))
      and (@has_continued(old self, command, @now) or @has_forgiven_empty_line())
  }

  turn = @turn else panic("there's a turn to continue")
  room = turn.room(@now, @settings)
  edit task = @tasks[turn.task]
  next = if task.borrows_from(turn.line) {
    task.queue.take_borrowed(room, edit @stock)
  } else {
    task.queue.take_next(@head, room, @settings, edit @stock)
  }

  id = next else return @change_turn()
  :run(@start_batch(id))
}

fn Scheduler.change_turn(edit self) -> Decision {
  proved require @running is none and @waiting is none and @awaited is none
  claim @stock.batches.are_as(old @stock.batches) and @keeps_pasts(old self) and @awaited is none
  claim @turn?.finished is none and @has_forgiven_empty_line()
  claim result is :idle or not (old self).lines.has_debts_to_drop()

  claim if result is :run(command) {
    @running?.command == command
      and @runs_whole(command)
      and @has_changed_turn(old self, command, @now)
  } else {
    result is :idle and @turn is none and @has_billed(old self, @now)
  }

  claim if result is :idle { (old self).has_nobody_waiting() and @are_lines_empty() }

  @end_turn()
  (index, line) = @lines.advance(@settings) else {
    @lines.forgive_unused(@turn)
    return :idle
  }

  @turn = Turn { task: index, line, started: @now }
  edit task = @tasks[index]
  id = if task.borrows_from(line) {
    task.queue.take_borrowed(Int.max_value(), edit @stock)
      else panic("a borrower has a batch to run")
  } else {
    task.queue.take_first(edit @stock)
  }

  command = @start_batch(id)
  @lines.forgive_unused(@turn)
  :run(command)
}

inline fn Scheduler.end_any_turn_of(edit self, index: Size) {
  proved require index < @tasks.size and @tasks[index].unfinished <= 0

  if @turn?.task != index { return }
  if @running is not none {
    panic("a task with nothing unfinished has no command running")
  }

  _ = @stop_waiting()
  @end_turn()
}

fn Scheduler.end_turn(edit self) {
  proved require @waiting is none and @awaited is none and @running is none
  claim @turn is none and @has_billed(old self, @now)
  claim @keeps_others(old self, old @turn?.task)

  claim if old @turn is some(turn) {
    @has_lined_up(old self, turn, :ordinary) and @has_lined_up(old self, turn, :urgent)
  } else {
    @keeps_rotas(old self)
  }

  turn = @turn.take() else return
  edit task = @tasks[turn.task]
  charge = turn.charge(@now, @drive, @settings)
  @lines.end_turn(turn, task, charge, @settings)
  results.add_turn(edit task.totals, charge, turn.is_wasted(@drive), task.borrows_from(turn.line))
  results.add_tally(edit task.totals, @tally)
  @totals = @totals.plus(@tally)
  @tally = Tally {}
}

inline fn Scheduler.start_batch(edit self, id: BatchId) -> Command {
  require @stock.batches.all[id].is_free()
  proved require @waiting is none and @awaited is none

  @start_command(id, @stock.batches.all[id].access())
}

inline fn Scheduler.start_command(edit self, batch: BatchId, access: Access) -> Command {
  proved require @waiting is none and if @awaited is some(awaited) { awaited.access == access }

  edit turn = @turn else panic("a command runs within a turn")
  edit task = @tasks[turn.task]

  // Going back to where a task left off isn't its own seek, since another task moved the head.
  is_own_seek = not access.carries_on(@head, @settings)
    and task.position is some(position)
    and not access.carries_on(position, @settings)
  if is_own_seek { turn.seeks += 1 }
  turn.sectors += access.sectors()
  task.position = access.end
  @head = access.end

  command = Command {
    number: @commands,
    task: TaskId { index: turn.task, generation: task.generation },
    operation: access.operation,
    sector: access.start,
    sectors: access.sectors(),
  }

  @commands += 1
  @running = Running { command, batch, started: @now }
  command
}
