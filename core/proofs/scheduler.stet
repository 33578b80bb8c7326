// The terms that the scheduler's claims use. Those that compare two schedulers are about one call.
part of scheduler

// Whether calls accept this id.
spec fn Scheduler.has_task(self, task: TaskId) -> Bool {
  @tasks.get(task.index) is some(found)
    and not found.is_vacant
    and found.generation == task.generation
}

spec fn Scheduler.keeps_tasks(self, before: Scheduler) -> Bool {
  every task: TaskId { @has_task(task) == before.has_task(task) }
}

spec fn Scheduler.keeps_classes(self, before: Scheduler) -> Bool {
  every index, task in before.tasks { @tasks.get(index)?.class == task.class }
}

spec fn Scheduler.can_change(self, now: Duration, task: TaskId) -> Bool {
  @has_task(task) and @tasks[task.index].unfinished <= 0 and now >= @now
}

spec fn Scheduler.can_accept(self, now: Duration, request: Request) -> Bool {
  @has_task(request.task)
    and 0 <= request.sector < request.sector + request.sectors <= @drive.sectors
    and now >= @now
}

spec fn Scheduler.may_wait(self, now: Duration, until: Duration) -> Bool {
  @turn is some(turn)
    and turn.task < @tasks.size
    and (turn.line is :ordinary or @tasks[turn.task].class is :urgent)
    and @tasks[turn.task].history.past.is_sequential()
    and turn.finished is some(last)
    and now < until <= last.at + @settings.max_wait
}

spec fn Scheduler.keeps_pasts(self, before: Scheduler) -> Bool {
  every index, task in before.tasks { @tasks.get(index)?.history.past == task.history.past }
}

spec fn Scheduler.keeps_accounts(self, before: Scheduler) -> Bool {
  @lines.lead == before.lines.lead and @keeps_accounts_but_lead(before)
}

spec fn Scheduler.keeps_accounts_but_lead(self, before: Scheduler) -> Bool {
  @turn?.task == before.turn?.task
    and @turn?.line == before.turn?.line
    and @turn?.started == before.turn?.started
    and @turn?.sectors == before.turn?.sectors
    and @turn?.seeks == before.turn?.seeks
    and @head == before.head
    and @keeps_marks(before)
    and every index, task in before.tasks { @tasks[index].position == task.position }
}

spec fn Scheduler.are_lines_empty(self) -> Bool {
  @lines.ordinary.rota.waiting().is_empty() and @lines.urgent.rota.waiting().is_empty()
}

// Whether the lines are empty, but for any place that the turn's task still has in the other line.
// `has_lined_up` says that it only loses that if it has nothing to run from there.
spec fn Scheduler.has_nobody_waiting(self) -> Bool {
  @has_nobody_in(:ordinary) and @has_nobody_in(:urgent)
}

spec fn Scheduler.has_nobody_in(self, line: Class) -> Bool {
  every place in @lines.of(line).rota.waiting() {
    @turn?.task == place.task and @turn?.line != line
  }
}

spec fn Scheduler.keeps_currents(self, before: Scheduler) -> Bool {
  @lines.ordinary.rota.current == before.lines.ordinary.rota.current
    and @lines.urgent.rota.current == before.lines.urgent.rota.current
}

spec fn Scheduler.keeps_lines(self, before: Scheduler) -> Bool {
  @keeps_currents(before)
    and @lines.lead == before.lines.lead
    and @lines.ordinary.rota.waiting() == before.lines.ordinary.rota.waiting()
    and @lines.urgent.rota.waiting() == before.lines.urgent.rota.waiting()
}

spec fn Scheduler.keeps_rotas(self, before: Scheduler) -> Bool {
  identical(@lines.ordinary.rota, before.lines.ordinary.rota)
    and identical(@lines.urgent.rota, before.lines.urgent.rota)
}

// Whether a line has one more place, for this task at its mark.
spec fn Scheduler.has_joined(self, before: Scheduler, index: Size, line: Class) -> Bool {
  mark = @lines.of(line).marks.get(index) else return false
  @lines.of(line).rota.has_added(before.lines.of(line).rota, index, mark)
}

// A task that has more to run from its turn's line goes back in it at its new mark. It keeps any
// place that it has in the other line, unless it has nothing left to run from there.
spec fn Scheduler.has_lined_up(self, before: Scheduler, turn: Turn, line: Class) -> Bool {
  task = @tasks.get(turn.task) else return false
  (now, then) = (@lines.of(line).rota, before.lines.of(line).rota)
  was_in_line = line != turn.line and then.has(turn.task)
  if task.can_run_from(line) == was_in_line {
    identical(now, then)
  } else if was_in_line {
    now.has_dropped(then, turn.task)
  } else {
    @has_joined(before, turn.task, line)
  }
}

spec fn Scheduler.starts_afresh(self, index: Size, class: Class) -> Bool {
  @tasks.get(index)?.class == class and every line: Class {
    @lines.of(line).marks.get(index) == @lines.of(line).new_mark()
  }
}

// Whether no task is further back in this line than one that has just had a full turn from it.
spec fn Scheduler.has_no_debts_in(self, line: Class) -> Bool {
  every index in 0..@tasks.size { @lines.of(line).mark_of(index) <= @lines.of(line).new_mark() }
}

spec fn Scheduler.keeps_forgiven(self, before: Scheduler) -> Bool {
  @lines.ordinary.is_forgiven == before.lines.ordinary.is_forgiven
    and @lines.urgent.is_forgiven == before.lines.urgent.is_forgiven
}

// Whether just the lines that have no task, and didn't have the open turn's, lose their debts.
spec fn Scheduler.has_forgiven_empty_line(self) -> Bool {
  claim if result {
    every line: Class { not @is_unused(line) or @has_no_debts_in(line) }
  }

  @lines.ordinary.is_forgiven == @is_unused(:ordinary)
    and @lines.urgent.is_forgiven == @is_unused(:urgent)
}

spec fn Scheduler.is_unused(self, line: Class) -> Bool {
  @turn?.line != line and @lines.of(line).rota.waiting().is_empty()
}

// Whether every task but this one has the same records, and the same marks.
spec fn Scheduler.keeps_others(self, before: Scheduler, changed: Size?) -> Bool {
  @tasks.size >= before.tasks.size and every index, task in before.tasks {
    index == changed
      or (identical(@tasks[index], task)
        and @keeps_mark(before, index, :ordinary)
        and @keeps_mark(before, index, :urgent))
  }
}

spec fn Scheduler.keeps_mark(self, before: Scheduler, index: Int, line: Class) -> Bool {
  @lines.of(line).marks.get(index) == before.lines.of(line).marks.get(index)
}

spec fn Scheduler.keeps_marks(self, before: Scheduler) -> Bool {
  @tasks.size == before.tasks.size
    and @keeps_currents(before)
    and every index, task in before.tasks {
      @lines.ordinary.mark_of(index) == before.lines.ordinary.mark_of(index)
        and @lines.urgent.mark_of(index) == before.lines.urgent.mark_of(index)
        and @tasks[index].totals.charged == task.totals.charged
    }
}

// The turn's task is charged its price, which also puts its mark that far ahead of the current one,
// in the turn's line alone. Nobody else is charged.
spec fn Scheduler.has_billed(self, before: Scheduler, now: Duration) -> Bool {
  @tasks.size == before.tasks.size
    and @has_moved_lead(before, now)
    and every index, task in before.tasks {
      after = @tasks[index]
      if before.turn is some(turn) and turn.task == index {
        price = turn.price(now, @drive, @settings)
        after.totals.charged == task.totals.charged + price
          and @lines.of(turn.line).marks.get(index)
            == before.lines.of(turn.line).rota.current + price
          and @keeps_mark(before, index, if turn.line is :urgent { :ordinary } else { :urgent })
      } else {
        after.totals.charged == task.totals.charged
          and @keeps_mark(before, index, :ordinary)
          and @keeps_mark(before, index, :urgent)
      }
    }
}

// The ordinary line counts as it was once the turn had ended, and before any other began.
spec fn Scheduler.has_moved_lead(self, before: Scheduler, now: Duration) -> Bool {
  turn = before.turn else return @lines.lead == before.lines.lead
  price = turn.price(now, @drive, @settings)
  if @lines.ordinary.rota.waiting().is_empty() and @turn?.line != :ordinary {
    @lines.lead == 0
  } else if turn.line is :urgent {
    @lines.lead == before.lines.lead + price
  } else {
    @lines.lead == max(before.lines.lead - @settings.ratio * price, 0)
  }
}

spec fn Scheduler.is_urgent_due(self) -> Bool { @lines.lead < @settings.ratio * @settings.budget }

spec fn Scheduler.has_continued(self, before: Scheduler, command: Command, now: Duration) -> Bool {
  before.turn is some(turn)
    and turn.sectors + command.sectors <= @settings.budget
    and now < turn.started + @settings.turn_limit
    and @keeps_marks(before)
    and @lines.lead == before.lines.lead
    and @has_counted(before, turn, command)
}

spec fn Scheduler.has_changed_turn(
  self,
  before: Scheduler,
  command: Command,
  now: Duration,
) -> Bool {
  line = @turn?.line else return false
  now >= 0s
    and @has_billed(before, now)
    and (line is :urgent or @lines.urgent.rota.waiting().is_empty() or not @is_urgent_due())
    and @has_chosen(before, command.task.index, line)
    and @has_counted(before, Turn { task: command.task.index, line, started: now }, command)
}

// The task had the place whose mark is now its line's current one, and no place's is lower than
// that. If its own turn has just ended, that's the place that it was given then. A task whose turn
// from the other line has just ended may have left this one.
spec fn Scheduler.has_chosen(self, before: Scheduler, task: Size, line: Class) -> Bool {
  (waiting, current) = (before.lines.of(line).rota.waiting(), @lines.of(line).rota.current)
  may_have_left = if before.turn?.line != line { before.turn?.task } else { none }
  mark = @lines.of(line).marks.get(task) else return false
  waiting.all(place => place.mark >= current or place.task == may_have_left)
    and (waiting.any(place => place.task == task and place.mark == current)
      or (before.turn?.task == task and max(mark, before.lines.of(line).rota.current) == current))
}

// The command's sectors are added to this turn, and so is a seek unless the command follows on from
// the head or from its task's last command, or is its task's first.
spec fn Scheduler.has_counted(self, before: Scheduler, turn: Turn, command: Command) -> Bool {
  after = @turn else return false
  position = before.tasks.get(turn.task)?.position else command.sector
  (start, end) = (command.sector, command.sector + command.sectors)
  is_in_sequence = follows_on(command.operation, start, end, before.head, @settings.max_gap)
    or follows_on(command.operation, start, end, position, @settings.max_gap)

  command.task.index == turn.task
    and after.task == turn.task
    and after.line == turn.line
    and after.started == turn.started
    and after.sectors == turn.sectors + command.sectors
    and after.seeks == turn.seeks + (if is_in_sequence { 0 } else { 1 })
    and @head == command.sector + command.sectors
    and every index, task in before.tasks {
      @tasks.get(index)?.position == if index == turn.task { @head } else { task.position }
    }
}

// Whether no unfinished request would clash with one for these sectors.
spec fn Scheduler.is_clear(self, operation: Operation, start: Int, end: Int) -> Bool {
  @stock.batches.are_clear(operation, start, end)
    and if @awaited is some(awaited) { not awaited.access.clashes_with(operation, start, end) }
}

// Whether the unfinished requests read and write the same sectors as they did.
spec fn Scheduler.covers_as(self, before: Scheduler) -> Bool {
  every other: Access {
    Access { operation, start, end } = other
    @is_clear(operation, start, end) == before.is_clear(operation, start, end)
  }
}

spec fn Scheduler.holds_as(self, before: Scheduler) -> Bool {
  @stock.batches.keeps_held(before.stock.batches)
    and before.stock.batches.keeps_held(@stock.batches)
    and @stock.batches.newest_age() >= before.stock.batches.newest_age()
}

spec fn Scheduler.has_freed_only(self, before: Scheduler, freed: [BatchId]) -> Bool {
  @overlaps.order.has_locks() == before.overlaps.order.has_locks()
    and before.stock.batches.keeps_held(@stock.batches)
    and every id: BatchId {
      if before.stock.batches.is_held(id) and not freed.has(id) {
        @stock.batches.content(id) == before.stock.batches.content(id)
      }
    }
}

// The request's sectors are now taken. Unless there are locks, it's held if any of them clashed, as
// the newest of the held requests.
spec fn Scheduler.has_accepted(
  self,
  before: Scheduler,
  operation: Operation,
  start: Int,
  end: Int,
) -> Bool {
  (now, then) = (@stock.batches, before.stock.batches)
  is_taken = every other: Access {
    @is_clear(other.operation, other.start, other.end)
      == (before.is_clear(other.operation, other.start, other.end)
        and not other.clashes_with(operation, start, end))
  }

  is_held = any id: BatchId {
    now.content(id) is some(Content { access, held_since: some(age), .. })
      and access.operation == operation
      and access.start == start
      and access.end == end
      and age > then.newest_age()
      and every other: BatchId { other == id or now.is_held(other) == then.is_held(other) }
  }

  keeps_order = if before.is_clear(operation, start, end) { then.keeps_held(now) } else { is_held }
  is_taken and (@overlaps.order.has_locks() or keeps_order)
}

// Only the command's sectors are given up. Unless there are locks, a held request stays as it was
// while any other batch holds it back.
spec fn Scheduler.has_released(self, before: Scheduler, command: Command) -> Bool {
  (now, then) = (@stock.batches, before.stock.batches)
  keeps_others = every other: Access {
    if @is_clear(other.operation, other.start, other.end) {
      before.is_clear(other.operation, other.start, other.end)
        or other.clashes_with(command.operation, command.sector, command.sector + command.sectors)
    }
  }

  keeps_order = every id: BatchId, other: BatchId {
    if then.content(id) is some(Content { access, held_since: some(age), .. })
        and other != before.running?.batch
        and then.holds_back(other, access, age) {
      now.content(id) == then.content(id)
    }
  }

  keeps_others and (@overlaps.order.has_locks() or keeps_order)
}

// Whether the command is the awaited read, or all of a free batch that keeps to the budget unless
// it has just one request.
spec fn Scheduler.runs_whole(self, command: Command) -> Bool {
  running = @running else return false
  if @awaited is some(awaited) { return is_for(command, awaited.access) }
  @stock.batches.content(running.batch) is some(Content { access, count, held_since: none, .. })
    and is_for(command, access)
    and (count == 1 or command.sectors <= @settings.budget)
}

spec fn is_for(command: Command, access: Access) -> Bool {
  command.operation == access.operation
    and command.sector == access.start
    and command.sectors == access.end - access.start
}

// How many unfinished requests are just like this one, wherever they are.
spec fn Scheduler.copies(self, request: Stored) -> Int {
  is_awaited = @awaited is some(awaited)
    and @turn is some(turn)
    and stored(turn.task, awaited.access, awaited.part) == request
  @stock.batches.copies(request) + Int(is_awaited)
}

spec fn Scheduler.keeps_requests(self, before: Scheduler) -> Bool {
  every request: Stored { @copies(request) == before.copies(request) }
}

spec fn Scheduler.has_gained(self, before: Scheduler, added: Stored) -> Bool {
  every request: Stored {
    @copies(request) == before.copies(request) + Int(request == added)
  }
}

spec fn Scheduler.has_returned(
  self,
  before: Scheduler,
  completions: [Completion],
  now: Duration,
) -> Bool {
  requests = completions.map(done => returned(done, now))
  not requests.is_empty() and every request: Stored {
    @copies(request) == before.copies(request) - requests.count_of(request)
  }
}

spec fn Scheduler.has_lost(self, before: Scheduler, gone: [Stored]) -> Bool {
  every request: Stored {
    @copies(request) == before.copies(request) - gone.count_of(request)
  }
}

// Whether these are reads of the task's, and just the stored ones without their times.
spec fn are_reads_of(task: TaskId, reads: [Request], gone: [Stored]) -> Bool {
  reads.size == gone.size and every at, request in reads {
    request.task == task
      and request.operation is :read
      and gone[at] == as_stored(request, gone[at].part.submitted)
  }
}

// An `any` covers lists of every size only if they're in a type such as this.
spec data Gone { requests: List<Stored> }

spec fn Scheduler.has_canceled(self, before: Scheduler, task: TaskId, reads: [Request]) -> Bool {
  any gone: Gone { @has_canceled_just(before, task, reads, gone) }
}

spec fn Scheduler.has_canceled_just(
  self,
  before: Scheduler,
  task: TaskId,
  reads: [Request],
  gone: Gone,
) -> Bool {
  are_reads_of(task, reads, gone.requests) and @has_lost(before, gone.requests)
}

// Steps that keep the same requests can be added on either side of a cancel.
proof fn only_requests_matter(
  first: Scheduler,
  before: Scheduler,
  after: Scheduler,
  last: Scheduler,
  task: TaskId,
  reads: [Request],
) {
  require before.keeps_requests(first) and last.keeps_requests(after)
  require after.has_canceled(before, task, reads)
  claim last.has_canceled(first, task, reads)
}

// Whether the totals are as they were, and no pause has started or ended.
spec fn Scheduler.keeps_totals(self, before: Scheduler) -> Bool {
  @has_counted_canceled(before, 0, 0)
}

spec fn Scheduler.has_counted_canceled(self, before: Scheduler, index: Size, count: Int) -> Bool {
  @tally == before.tally and @totals == before.totals and every other, task in before.tasks {
    @tasks.get(other) is some(after)
      and after.totals.canceled_reads
        == task.totals.canceled_reads + (if other == index { count } else { 0 })
      and after.totals == Totals { ..task.totals, canceled_reads: after.totals.canceled_reads }
      and after.history.paused_at == task.history.paused_at
  }
}

// Whether this is a batch of the task's reads that hasn't started.
spec fn Scheduler.can_cancel(self, task: TaskId, id: BatchId) -> Bool {
  @stock.batches.content(id) is some(content)
    and content.ends.task == task.index
    and content.access.operation is :read
    and id != @running?.batch
}

// A held request stays as it was while any batch holds it back, unless the task can cancel either.
spec fn Scheduler.keeps_order(self, before: Scheduler, task: TaskId) -> Bool {
  (now, then) = (@stock.batches, before.stock.batches)
  every id: BatchId, other: BatchId {
    if then.content(id) is some(Content { access, held_since: some(age), .. })
        and not before.can_cancel(task, id)
        and not before.can_cancel(task, other)
        and then.holds_back(other, access, age) {
      now.content(id) == then.content(id)
    }
  }
}

spec fn as_stored(request: Request, submitted: Duration) -> Stored {
  Request { task, operation, sector, sectors, tag } = request
  Stored {
    task: task.index,
    operation,
    sector,
    part: Part { tag, sectors, submitted: max(submitted, 0s) },
  }
}

spec fn returned(done: Completion, now: Duration) -> Stored {
  as_stored(done.request, now - done.delay)
}
