// What the scheduler has learned of one task's reads: whether they're sequential, and how long the
// task pauses between getting its data and asking for more.
import ./request { Access }
import ./settings { Drive, Pause, Settings }

// A history covers this many reads, and this many pauses.
const remembered = 8

// A sequential reader may jump now and then, as from one file or extent to the next.
const sequential_needed = 6

// This is looked up, since not every processor can count bits quickly.
const is_enough = List.filled_by(256, bits => u8(bits).count_ones() >= sequential_needed)

pub type History {
  read_end: Int? = none,
  unfinished: Size = 0,
  paused_at: Duration? = none,  // This is set while the task has all that it asked to read.
  pauses: [Pause; remembered] = [0s; remembered],  // Each takes the place of the oldest.
  pause_count: Size = 0,
  saved_micros: i128 = 0,  // What waiting at those pauses would have saved.
  sequential: u8 = 0,      // A bit for each read that followed on from the one before.
}

pub fn History.new() -> History { History {} }

pub inline fn History.note_read(
  edit self,
  now: Duration,
  access: Access,
  drive: Drive,
  settings: Settings,
) {
  follows_on = @read_end is some(end) and settings.is_sequential(end, access.start)
  @sequential = (@sequential <<% 1) | u8(Int(follows_on))
  @read_end = access.end
  @unfinished += 1
  start = @paused_at.take() else return

  pause: Pause = now - start
  oldest = replace(edit @pauses[@pause_count % remembered], pause)
  lost = if @pause_count < remembered { 0 } else { micros_saved(oldest, drive, settings) }
  @saved_micros += micros_saved(pause, drive, settings) - lost
  @pause_count += 1
}

pub inline fn History.note_finished_reads(edit self, count: Size, now: Duration) {
  @unfinished -= count
  if @unfinished == 0 { @paused_at = now }
}

pub fn History.is_sequential(self) -> Bool { is_enough[@sequential] }

// The mean of the recent pauses.
pub fn History.pause(self) -> Duration? {
  if @pause_count == 0 { return none }
  total = @pauses.sum(pause => u64(pause.micros()))
  Int(total / u64(min(@pause_count, remembered))) * 1us
}

// Whether waiting at each recent pause would have saved time overall. Unlike a mean, this isn't
// thrown by one very long pause.
pub fn History.waiting_pays(self) -> Bool { @saved_micros > 0 }

// A pause that ends in time saves a seek but costs its length, and a longer one costs the whole
// window.
inline fn micros_saved(pause: Pause, drive: Drive, settings: Settings) -> Int {
  window = min(settings.max_wait, drive.seek_time)
  if pause <= window { drive.seek_time.micros() - pause.micros() } else { -window.micros() }
}
