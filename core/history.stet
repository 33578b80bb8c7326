// What the scheduler has learned of one task's reads: whether they're sequential, and how long the
// task pauses between getting its data and asking for more.
import ./request { Access, Sector, Time }
import ./settings { Drive, Pause, Settings }

// A history covers this many reads, and this many pauses.
const remembered = 8

// A sequential reader may jump now and then, as from one file or extent to the next.
const sequential_needed = 6

// This is looked up, since not every processor can count bits quickly.
const is_enough = List.filled_by(256, bits => u8(bits).count_ones() >= sequential_needed)

pub type History {
  read_end: Sector? = none,
  unfinished: Int = 0,
  paused_at: Time? = none,  // This is set while the task has all that it asked to read.
  pauses: [Pause; remembered] = [0s; remembered],  // Each takes the place of the oldest.
  pause_count: u64 = 0,

  // What waiting at those pauses would have cost, less what it would have saved. Pauses add up to
  // one Duration at most, and eight seeks to 2^63 microseconds, so this just fits.
  lost_micros: Int = 0,
  sequential: u8 = 0,  // A bit for each read that followed on from the one before.
}

pub fn History.new() -> History { History {} }

pub inline fn History.note_read(
  edit self,
  now: Time,
  access: Access,
  drive: Drive,
  settings: Settings,
) {
  follows_on = @read_end is some(end) and settings.is_sequential(end, access.start)
  @sequential = (@sequential <<% 1) | u8(Int(follows_on))
  @read_end = access.end
  @unfinished += 1
  start = @paused_at.take() else return

  pause: Pause = now - start
  oldest = replace(edit @pauses[Int(@pause_count % remembered)], pause)
  window = min(settings.max_wait, drive.seek_time)
  if @pause_count >= remembered { @lost_micros -= micros_lost(oldest, window, drive) }
  @lost_micros += micros_lost(pause, window, drive)
  @pause_count += 1
}

pub inline fn History.note_finished_reads(edit self, count: Int, now: Time) {
  @unfinished -= count
  if @unfinished == 0 { @paused_at = now }
}

pub fn History.is_sequential(self) -> Bool { is_enough[@sequential] }

// The mean of the recent pauses.
pub fn History.pause(self) -> Duration? {
  if @pause_count == 0 { return none }
  total = @pauses.sum(pause => u64(pause.micros()))
  Int(total / min(@pause_count, remembered)) * 1us
}

// Whether waiting at each recent pause would have saved time overall. Unlike a mean, this isn't
// thrown by one very long pause.
pub fn History.waiting_pays(self) -> Bool { @lost_micros < 0 }

// A pause that ends in time saves a seek but costs its length, and a longer one costs the whole
// window.
inline fn micros_lost(pause: Pause, window: Pause, drive: Drive) -> Int {
  if pause <= window { pause.micros() - drive.seek_time.micros() } else { window.micros() }
}
