// A scheduler with a clock, for tests that drive one by hand.
import diskturns {
  Class, Command, Completion, Decision, Drive, Request, Scheduler, Settings, TaskId,
}

pub const drive = Drive { sectors: 2_000_000_000 }

// Sizes of request. A full one takes all of the default budget.
pub const full = 16_384
pub const small = 8

// Where a request starts, if it's to be well apart from the others in its zone and in other zones.
pub fn spot(zone: Int, n: Int) -> Int { 100_000_000 * zone + 100_000 * n }

pub data Rig { scheduler: Scheduler, now: Duration = 0s }

pub fn Rig.new(settings: Settings = Settings {}) -> Rig {
  Rig { scheduler: Scheduler.new(drive, settings) }
}

pub fn Rig.add_task(edit self, class: Class = :ordinary) -> TaskId { @scheduler.add_task(class) }

pub fn Rig.change_class_and_back(edit self, task: TaskId) {
  class = @results(task).class
  @scheduler.set_class(@now, task, if class is :urgent { :ordinary } else { :urgent })
  @scheduler.set_class(@now, task, class)
}

pub fn Rig.results(self, task: TaskId) -> diskturns.Results { @scheduler.results(task) }

pub fn Rig.read(edit self, task: TaskId, sector: Int, sectors: Int = 8, tag: Int = 0) {
  @scheduler.submit(@now, Request { task, operation: :read, sector, sectors, tag })
}

pub fn Rig.write(edit self, task: TaskId, sector: Int, sectors: Int = 8, tag: Int = 0) {
  @scheduler.submit(@now, Request { task, operation: :write, sector, sectors, tag })
}

pub fn Rig.read_spots(edit self, task: TaskId, zone: Int, count: Int, sectors: Int) {
  for n in 0..count { @read(task, spot(zone, n), sectors) }
}

pub fn Rig.write_spots(edit self, task: TaskId, zone: Int, count: Int, sectors: Int) {
  for n in 0..count { @write(task, spot(zone, n), sectors) }
}

// Adds tasks that each have ten turns' worth of reads, in zones from 2 up.
pub fn Rig.add_busy_tasks(edit self, count: Size) -> ignorable List<TaskId> {
  tasks = List.filled_by(count, _ => @add_task())
  for n, task in tasks { @read_spots(task, 2 + n, 10, full) }
  tasks
}

// Has a task make ten small reads from sector 0, one at a time, with this pause before each. If
// they're sequential, the disk first waits after the seventh, so the last four share the open turn.
pub fn Rig.train(edit self, reader: TaskId, stride: Int = small, pause: Duration = 0s) {
  for n in 0..10 {
    _ = @dispatch()
    @now += pause
    @read(reader, n * stride)
    _ = @run()
  }
}

pub fn Rig.cancel(edit self, task: TaskId) -> List<Request> { @scheduler.cancel_reads(@now, task) }

pub fn Rig.dispatch(edit self) -> Decision { @scheduler.dispatch(@now) }

pub fn Rig.start(edit self) -> Command {
  :run(command) = @dispatch() else panic("the test expects a command")
  command
}

pub fn Rig.finish(edit self, command: Command, taking: Duration = 1ms) -> List<Completion> {
  @now += taking
  @scheduler.complete(@now, command)
}

// Starts the next command and finishes it.
pub fn Rig.run(edit self, taking: Duration = 1ms) -> Command {
  command = @start()
  _ = @finish(command, taking)
  command
}

// Runs this many commands, and returns the first sector of each.
pub fn Rig.run_many(edit self, count: Size, taking: Duration = 1ms) -> List<Int> {
  var sectors = List<Int>()
  for _ in 0..count { sectors.push(@run(taking).sector) }
  sectors
}

// Runs commands of 12 ms, up to and including this task's next one.
pub fn Rig.run_up_to(edit self, task: TaskId) -> List<Command> {
  var commands = List<Command>()
  while commands.last()?.task != task { commands.push(@run(12ms)) }
  commands
}

// Runs commands of 12 ms until this task's next one has completed, and returns its delay.
pub fn Rig.delay_of(edit self, task: TaskId) -> Duration {
  @delay_with(task, (edit _, _) => {})
}

// Does as `delay_of` does, and gives each earlier command to `react` once it has completed.
pub fn Rig.delay_with(edit self, task: TaskId, react: fn(edit Rig, Command)) -> Duration {
  loop {
    command = @start()
    done = @finish(command, 12ms)
    if command.task == task { return done[0].delay }
    react(edit self, command)
  }
}

// Runs commands of 12 ms for as long as `dispatch` has one.
pub fn Rig.drain(edit self) -> List<Command> {
  var commands = List<Command>()
  while @dispatch() is :run(command) {
    commands.push(command)
    _ = @finish(command, 12ms)
  }

  commands
}

// Runs this many commands of 12 ms, and spells out whose they were, with a letter for each task.
pub fn Rig.run_named(edit self, count: Size, tasks: [TaskId], letters: Str) -> Text {
  var names = ""
  for _ in 0..count {
    at = tasks.find(@run(12ms).task) else panic("each task has a letter")
    names.add(letters[at..at + 1])
  }

  names
}
