// Drives a scheduler with random traffic, and records all that happens. The disk is small, so that
// requests often touch and overlap, and times are whole milliseconds, so that they often tie.
import diskturns {
  Class, Command, Completion, Decision, Drive, Request, Results, Scheduler, Settings, TaskId,
  Totals,
}
import random { Rng }

pub type Action =
  | added(TaskId, Class)
  | set_class(TaskId, Class)  // Sometimes it's the class that the task has.
  | removed(TaskId, Totals)
  | submitted(Request)  // Each has a higher tag than the one before.
  | canceled(TaskId, List<Request>)
  | decided(Decision)
  | completed(Command, List<Completion>)

// The totals are those of every task that's left after the action.
pub data Event { now: Duration, action: Action, totals: Map<TaskId, Totals> }

// The results are those of every task that's left at the end.
pub data Trace {
  drive: Drive,
  settings: Settings,
  events: List<Event>,
  results: Map<TaskId, Results>,
}

data Client {
  task: TaskId,
  jumps: F64,         // The chance that a request doesn't follow on from the one before.
  writes: F64,        // The chance that it's a write.
  depth: Int,         // How many requests it keeps unfinished.
  haste: F64,         // The chance that it submits in a given millisecond, if it has room to.
  is_follower: Bool,  // Whether its requests often go where the latest one of any task did.
  next: Int = 0,
  unfinished: Int = 0,
}

// Makes the traffic heavier: sizes are multiplied by `unit`, and deep queues by `depth`.
pub data Scale {
  unit: Int = 1,
  depth: Int = 1,
  max_budget: Int = 80,  // In units. A request has up to 8.
  urgency: F64 = 0.0,    // The chance that a task is urgent.
  cancels: F64 = 0.0,    // The chance that some task cancels its reads in a given millisecond.
  min_tasks: Int = 1,
  bursts: Int = 1,
  length: Duration = 300ms,  // How long each burst lasts.
}

// Many requests are larger than the budget, and the disk is often idle.
pub const with_debts = Scale { max_budget: 5, bursts: 20, length: 5ms }

// Some of the tasks are urgent, and they change class now and then. There are more of them, and
// some follow the others about, or few turns would be borrowed.
pub fn Scale.with_classes(self) -> Scale { Scale { ..self, urgency: 0.4, min_tasks: 3 } }

// Tasks cancel their reads, either seldom or often, and most of the time some are urgent.
pub fn Scale.with_cancels(self, seed: Int) -> Scale {
  scale = if seed % 3 == 0 { self } else { @with_classes() }
  Scale { ..scale, cancels: if seed % 5 < 2 { 0.1 } else { 0.5 } }
}

type Run {
  rng: Rng,
  scale: Scale,
  scheduler: Scheduler,
  clients: List<Client> = [],
  events: List<Event> = [],
  running: Command? = none,
  now: Duration = 0s,
  burst_end: Duration = 0s,
  latest_sector: Int = 0,
}

// In each burst, tasks submit requests for a while, and the run goes on until the scheduler is
// idle.
pub fn random_trace(seed: Int, scale: Scale = Scale {}) -> Trace {
  var rng = random.new(seed)
  drive = Drive {
    sectors: [40, 200, 5000][rng.below(3)] * scale.unit,
    seek_time: (1 + rng.below(9)) * 1ms,
    sectors_per_second: 1000 * scale.unit,
  }

  settings = Settings {
    budget: 1 + rng.below(scale.max_budget * scale.unit),
    turn_limit: (1 + rng.below(40)) * 1ms,
    max_wait: rng.below(7) * 1ms,
    max_merge: 1 + rng.below(40 * scale.unit),
    max_gap: rng.below(3) * scale.unit,
    ratio: if scale.urgency > 0.0 { [1, 2, 3, 100][rng.below(4)] } else { 3 },
  }

  var run = Run { rng, scale, scheduler: Scheduler.new(drive, settings) }
  for _ in 0..scale.min_tasks + run.rng.below(4) { run.add_client() }
  for _ in 0..scale.bursts {
    run.burst_end = run.now + scale.length
    while run.now < run.burst_end {
      run.submit_some()
      _ = run.drive_disk()
    }

    while run.drive_disk() is not :idle {}
  }

  results = Map.of(run.clients, client => (client.task, run.scheduler.results(client.task)))
  Trace { drive, settings, events: run.events, results }
}

fn Run.record(edit self, take action: Action) {
  totals = Map.of(@clients, client => (client.task, @scheduler.results(client.task).totals))
  @events.push(Event { now: @now, action, totals })
}

fn Run.draw_class(edit self) -> Class {
  if @scale.urgency > 0.0 and @rng.chance(@scale.urgency) { :urgent } else { :ordinary }
}

fn Run.add_client(edit self) {
  class = @draw_class()
  task = @scheduler.add_task(class)
  @clients.push(Client {
    task,
    jumps: [0.0, 0.0, 0.2, 1.0][@rng.below(4)],
    writes: [0.0, 0.0, 0.3, 1.0][@rng.below(4)],
    depth: [1, 1, 3 * @scale.depth, 10 * @scale.depth][@rng.below(4)],
    haste: [0.2, 0.5, 0.9][@rng.below(3)],
    is_follower: @scale.urgency > 0.0 and @rng.chance(0.5),
  })

  @record(:added(task, class))
}

fn Run.submit_some(edit self) {
  for at in 0..@clients.size {
    while @clients[at].unfinished < @clients[at].depth and @rng.chance(@clients[at].haste) {
      @submit(at)
    }
  }

  @maybe_cancel()
  at = @rng.below(@clients.size)
  if @clients[at].unfinished == 0 and @rng.chance(0.03) {
    task = @clients.remove(at).task
    final = @scheduler.remove_task(@now, task)
    @record(:removed(task, final.totals))
    @add_client()
  } else if @scale.urgency > 0.0 and @clients[at].unfinished == 0 and @rng.chance(0.1) {
    (task, class) = (@clients[at].task, @draw_class())
    @scheduler.set_class(@now, task, class)
    @record(:set_class(task, class))
  }

  @maybe_cancel()
}

fn Run.maybe_cancel(edit self) {
  if @scale.cancels == 0.0 or not @rng.chance(@scale.cancels / 2.0) { return }
  at = @rng.below(@clients.size)
  reads = @scheduler.cancel_reads(@now, @clients[at].task)
  @clients[at].unfinished -= reads.size
  @record(:canceled(@clients[at].task, reads))
}

fn Run.submit(edit self, at: Int) {
  edit client = @clients[at]
  sectors = (1 + @rng.below(8)) * @scale.unit
  last_start = @scheduler.drive.sectors - sectors
  is_jump = @rng.chance(client.jumps) or client.next > last_start
  sector = if client.is_follower and @rng.chance(0.7) {
    min(@latest_sector, last_start)
  } else if is_jump {
    @rng.below(last_start / @scale.unit + 1) * @scale.unit
  } else {
    client.next
  }

  skip = if @rng.chance(0.2) { [1, -1][@rng.below(2)] } else { 0 }
  client.next = sector + sectors + skip * @scale.unit
  client.unfinished += 1
  @latest_sector = sector
  operation: diskturns.Operation = if @rng.chance(client.writes) { :write } else { :read }
  request = Request { task: client.task, operation, sector, sectors, tag: @events.size }
  @scheduler.submit(@now, request)
  @record(:submitted(request))
}

// Lets at least a millisecond pass, in which the disk may finish its command.
fn Run.drive_disk(edit self) -> Decision {
  if @running is some(command) and @rng.chance(0.6) {
    completions = @scheduler.complete(@now, command)
    for edit client in @clients {
      if client.task == command.task { client.unfinished -= completions.size }
    }

    @running = none
    @record(:completed(command, completions))

    // A task may answer a completion before the driver has asked what's next.
    if @now < @burst_end and @rng.chance(0.2) { @submit_some() }
  }

  if @rng.chance(0.03) { @now += @rng.below(10) * 1ms }  // The driver asks late.
  decision = @scheduler.dispatch(@now)
  if decision is :run(command) { @running = command }
  @record(:decided(decision))
  @now += 1ms
  decision
}
