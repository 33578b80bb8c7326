// A scheduler with a clock, for tests that drive one by hand.
import diskturns { Command, Completion, Decision, Drive, Request, Scheduler, Settings, TaskId }

pub const drive = Drive { sectors: 2_000_000_000 }

pub data Rig { scheduler: Scheduler, now: Duration = 0s }

pub fn Rig.new(settings: Settings = Settings {}) -> Rig {
  Rig { scheduler: Scheduler.new(drive, settings) }
}

pub fn Rig.add_task(edit self) -> TaskId { @scheduler.add_task() }

pub fn Rig.results(self, task: TaskId) -> diskturns.Results { @scheduler.results(task) }

pub fn Rig.read(edit self, task: TaskId, sector: Int, sectors: Int = 8, tag: Int = 0) {
  @scheduler.submit(@now, Request { task, operation: :read, sector, sectors, tag })
}

pub fn Rig.write(edit self, task: TaskId, sector: Int, sectors: Int = 8, tag: Int = 0) {
  @scheduler.submit(@now, Request { task, operation: :write, sector, sectors, tag })
}

pub fn Rig.dispatch(edit self) -> Decision { @scheduler.dispatch(@now) }

pub fn Rig.start(edit self) -> Command {
  :run(command) = @dispatch() else panic("the test expects a command")
  command
}

pub fn Rig.finish(edit self, command: Command, taking: Duration = 1ms) -> List<Completion> {
  @now += taking
  @scheduler.complete(@now, command)
}

// Starts the next command and finishes it.
pub fn Rig.run(edit self, taking: Duration = 1ms) -> Command {
  command = @start()
  _ = @finish(command, taking)
  command
}

// Runs this many commands, and returns the first sector of each.
pub fn Rig.run_many(edit self, count: Size, taking: Duration = 1ms) -> List<Int> {
  var sectors = List<Int>()
  for _ in 0..count { sectors.push(@run(taking).sector) }
  sectors
}
