pub type Sectors = Int where it >= 1
pub type Period = Duration where it > 0s
pub type Pause = Duration where it >= 0s
pub type Ratio = Int where 1 <= it <= 100

// Each class of task has its own line for the disk, which goes by the same name.
pub type Class = ordinary | urgent

// What the scheduler has to know about its disk. The defaults are for a 7,200 rpm drive.
pub data Drive {
  sectors: Sectors,
  seek_time: Period = 12ms,  // A typical seek, with the wait for the platter to come around.
  sectors_per_second: Sectors = 300_000,
}

// The defaults suit a spinning disk with 512-byte sectors.
pub data Settings {
  budget: Sectors = 16_384,  // The most that a task may move in one turn.
  turn_limit: Period = 125ms,  // A turn starts no command once it has lasted this long.
  max_wait: Pause = 8ms,  // The longest that the disk is kept idle for a reader. 0s means never.
  max_merge: Sectors = 2_048,  // Merging stops at this size, or at the budget if that's smaller.
  max_gap: Size = 128,  // The longest skip forward, or step back by a read, that isn't a seek.
  ratio: Ratio = 3,  // How many times as much the urgent line gets, while both lines are busy.
}

// Whether going from one sector to another is at most a short skip forward.
pub fn Settings.is_sequential(self, end: Int, start: Int) -> Bool {
  claim result == (0 <= start - end <= @max_gap)

  is_within_gap(lower: end, upper: start, settings: self)
}

// Whether going from one sector to another is at most a short step back.
pub fn is_short_step_back(end: Int, start: Int, settings: Settings) -> Bool {
  claim result == (0 <= end - start <= settings.max_gap)

  is_within_gap(lower: start, upper: end, settings)
}

inline fn is_within_gap(lower: Int, upper: Int, settings: Settings) -> Bool {
  // The gap between any two Ints fits a u64.
  lower <= upper and u64.wrap(upper) -% u64.wrap(lower) <= u64(settings.max_gap)
}
