// One task's turn at the disk: what it may still do, and what it costs.
import ./request { Access }
import ./settings { Settings }

pub data Turn { task: Size, started: Duration, sectors: Int = 0 }

pub fn Turn.deadline(self, settings: Settings) -> Duration { @started + settings.turn_limit }

// Whether a turn may go on to another command. Its first is always allowed, or a request that's
// larger than the budget could never run.
pub fn Turn.allows(self, access: Access, now: Duration, settings: Settings) -> Bool {
  now < @deadline(settings) and access.sectors() <= settings.budget - @sectors
}
