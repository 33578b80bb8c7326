// One task's turn at the disk: what it may still do, and what it costs.
import ./history { History }
import ./request { Access, Time }
import ./settings { Class, Drive, Settings }

pub data Turn {
  task: Size,
  line: Class,  // The line that it was taken from.
  started: Time,
  sectors: Int = 0,
  seeks: Size = 0,             // Only those that the task itself caused.
  finished: Finished? = none,  // Its latest command to complete.
}

pub data Finished { access: Access, at: Time }

pub fn Turn.deadline(self, settings: Settings) -> Duration { @started + settings.turn_limit }

// The most sectors that a turn's next command may have. Its first is always allowed, or a request
// that's larger than the budget could never run.
pub fn Turn.room(self, now: Duration, settings: Settings) -> Int {
  if now < @deadline(settings) { settings.budget - @sectors } else { 0 }
}

// For a turn whose task has no unfinished request, returns how long to keep the disk idle in the
// hope of another, or none to move on.
pub inline fn Turn.wait_until(
  self,
  now: Duration,
  history: History,
  drive: Drive,
  settings: Settings,
) -> Duration? {
  claim if result is some(until) {
    history.past.is_sequential()
      and @finished is some(last)
      and now < until <= last.at + settings.max_wait
  }

  // Waiting never takes longer than the seek that it's meant to save, or outlasts the turn.
  claim if result is some(until) {
    @finished is some(last)
      and until <= last.at + drive.seek_time
      and until <= @started + settings.turn_limit
  }

  // The disk does wait after a sequential read, whenever that pays and there's room for another.
  claim if @finished is some(last)
      and last.access.operation is :read
      and last.access.sectors() > 0 {
    (result is not none)
      == (history.past.is_sequential()
        and history.past.micros_lost() < 0
        and @sectors + last.access.sectors() <= settings.budget
        and now < last.at + min(settings.max_wait, drive.seek_time)
        and now < @started + settings.turn_limit)
  }

  last = try @finished
  window = min(settings.max_wait, drive.seek_time)
  if last.access.operation is :write or not history.is_sequential() { return none }
  if not history.waiting_pays() { return none }

  // There's no point in waiting for a read like the last if the turn would have no room for it.
  if last.access.sectors() > @room(now, settings) { return none }

  // The window starts at the completion, so asking again can't make it longer.
  until = min(last.at + window, @deadline(settings))
  if now < until { until } else { none }
}

const micros_per_second = 1_000_000

// A turn is wasted if its seeks took longer than moving its data.
pub fn Turn.is_wasted(self, drive: Drive) -> Bool {
  require @sectors >= 0
  claim result == @has_wasted(drive)

  // This divides by the seeks, since the product of all three could overflow.
  seek_cost = i128(drive.seek_time.micros()) * drive.sectors_per_second
  @seeks > 0 and i128(@sectors) * micros_per_second / @seeks < seek_cost
}

pub spec fn Turn.has_wasted(self, drive: Drive) -> Bool {
  @seeks * drive.seek_time.micros() * drive.sectors_per_second > @sectors * 1_000_000
}

// A turn costs its sectors, or its part of the time limit if that's more. A wasted one counts as
// having had all of its time.
pub spec fn Turn.price(self, now: Duration, drive: Drive, settings: Settings) -> Int {
  opaque

  claim result >= @sectors
  claim if @has_wasted(drive) { result == max(@sectors, settings.budget) }

  limit = settings.turn_limit.micros()
  held = if @has_wasted(drive) { limit } else { min(now.micros() - @started.micros(), limit) }
  max(@sectors, (settings.budget * held + limit - 1) / limit)
}

// What a turn that ends now costs its task, in sectors.
pub fn Turn.charge(self, now: Duration, drive: Drive, settings: Settings) -> Int {
  require @sectors >= 0, 0s <= @started <= now
  spec limit = settings.turn_limit.micros()
  spec held = min(now.micros() - @started.micros(), limit)

  claim result == @price(now, drive, settings)
  claim if @is_wasted(drive) { result == max(@sectors, settings.budget) }

  // Nobody is charged for less than they moved, or for more than they could have.
  claim @sectors <= result <= max(@sectors, settings.budget)

  // A task can't hold the disk cheaply by being slow.
  claim result * limit >= settings.budget * held

  // A turn that wasn't wasted pays for its sectors or its time, and no more.
  claim if not @is_wasted(drive) {
    result == @sectors or (result - 1) * limit < settings.budget * held
  }

  if @is_wasted(drive) or now - @started >= settings.turn_limit {
    return max(@sectors, settings.budget)
  }

  lasted = (now - @started).micros()
  max(@sectors, settings.budget.mul_div(lasted, settings.turn_limit.micros(), :ceiling) else never)
}
