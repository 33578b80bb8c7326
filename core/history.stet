// What the scheduler has learned of one task's reads: whether they're sequential, and how long the
// task pauses between getting its data and asking for more.
import ./request { Access }
import ./settings { Pause, Settings }

// A history covers this many reads, and this many pauses.
const remembered = 8

// A sequential reader may jump now and then, as from one file or extent to the next.
const sequential_needed = 6

pub type History {
  read_end: Int? = none,
  sequential: [Bool; remembered] = [false; remembered],  // The newest is first, as in `pauses`.
  pauses: [Duration; remembered] = [0s; remembered],
  pause_count: Size = 0,
  unfinished: Size = 0,
  paused_at: Duration? = none,  // This is set while the task has all that it asked to read.
} where pause_count <= remembered

pub fn History.new() -> History { History {} }

pub fn History.note_read(edit self, now: Duration, access: Access, settings: Settings) {
  follows_on = @read_end is some(end) and settings.is_sequential(end, access.start)
  push_front(edit @sequential, follows_on)
  @read_end = access.end
  @unfinished += 1
  if @paused_at.take() is some(start) {
    push_front(edit @pauses, now - start)
    @pause_count = min(@pause_count + 1, remembered)
  }
}

pub fn History.note_finished_reads(edit self, count: Size, now: Duration) {
  @unfinished -= count
  if @unfinished == 0 { @paused_at = now }
}

pub fn History.is_sequential(self) -> Bool {
  @sequential.count(follows_on => follows_on) >= sequential_needed
}

// The mean of the recent pauses.
pub fn History.pause(self) -> Duration? {
  if @pause_count == 0 { return none }
  total = @pauses[..@pause_count].sum(pause => i128(pause.micros()))
  Int(total / @pause_count) * 1us
}

// Whether waiting up to `window` at each recent pause would have saved time overall. A pause that
// ends in time saves a seek but costs its length, and a longer one costs the whole window. Unlike
// a mean, this isn't thrown by one very long pause.
pub fn History.waiting_pays(self, window: Pause, seek_time: Duration) -> Bool {
  var saved = i128(0)
  for pause in @pauses[..@pause_count] {
    saved += if pause <= window { (seek_time - pause).micros() } else { -window.micros() }
  }

  saved > 0
}

fn push_front<T: Plain + Copy>(edit items: [T; remembered], item: T) {
  for at in reverse 1..remembered { items[at] = items[at - 1] }
  items[0] = item
}
