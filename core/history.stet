// What the scheduler has learned of one task's reads: whether they're sequential, and how long the
// task pauses between getting its data and asking for more.
import ./request { Access, Sector, Time, follows_on }
import ./settings { Drive, Pause, Settings }

// A history covers this many reads, and this many pauses.
const remembered = 8

// A sequential reader may jump now and then, as from one file or extent to the next.
const sequential_needed = 6

// This is looked up, since not every processor can count bits quickly.
const is_enough = List.filled_by(256, bits => u8(bits).count_ones() >= sequential_needed)

pub type History {
  read_end: Sector? = none,
  pub readonly unfinished: Int = 0,
  // This is set while the task has all that it asked to read.
  pub readonly paused_at: Time? = none,
  pauses: [Pause; remembered] = [0s; remembered],  // Each takes the place of the oldest.
  pause_count: u64 = 0,
  lost_micros: Int = 0,  // What waiting at those pauses would have cost, less what it would save.
  sequential: u8 = 0,    // A bit for each read that followed on from the one before.
  pub readonly past: ProofOnly<Past>,
}
  claim @read_end == @past.reads.last()?.end
  claim every ago in 0..8 { (@sequential >> ago) & 1 == @past.followed(ago) }
  claim @pause_count == @past.pauses.size
  claim every n in max(0, @past.pauses.size - 8)..@past.pauses.size {
    @pauses[n % 8] == @past.pauses[n]
  }
  claim @lost_micros == @past.micros_lost()

// All that a history has been told. Only proofs keep this.
pub spec data Past {
  drive: Drive,
  settings: Settings,
  reads: List<Access> = [],
  pauses: List<Pause> = [],
}

// 1 if the read that's this many before the latest followed on from the one before it, or else 0.
pub spec fn Past.followed(self, ago: Int) -> Int {
  at = @reads.size - 1 - ago
  if not 0 < at < @reads.size { return 0 }
  Access { operation, start, end } = @reads[at]
  if follows_on(operation, start, end, @reads[at - 1].end, @settings.max_gap) { 1 } else { 0 }
}

pub spec fn Past.is_sequential(self) -> Bool { range_list(0, 8).sum(ago => @followed(ago)) >= 6 }

// The time that waiting at the last eight pauses would have taken, less the seeks that it saves.
pub spec fn Past.micros_lost(self) -> Int { range_list(0, 8).sum(ago => @lost_at(ago)) }

pub spec fn Past.lost_at(self, ago: Int) -> Int {
  pause = @pauses.get(@pauses.size - 1 - ago) else return 0
  window = min(@settings.max_wait, @drive.seek_time)
  min(pause, window).micros() - if pause <= window { @drive.seek_time.micros() } else { 0 }
}

pub fn History.new(_drive: Drive, _settings: Settings) -> History {
  claim result.past == Past { drive: _drive, settings: _settings }

  History { past: proof_only(Past { drive: _drive, settings: _settings }) }
}

internal inline fn History.note_read(
  edit self,
  now: Time,
  access: Access,
  drive: Drive,
  settings: Settings,
) {
  proved require @past.drive == drive and @past.settings == settings
  claim @past == Past { ..old @past, reads: old @past.reads + [access], pauses: @past.pauses }
  claim @past.pauses
    == old @past.pauses + if old @paused_at is some(start) { [now - start] } else { [] }
  claim @paused_at is none and @unfinished == old @unfinished + 1

  is_in_sequence = @read_end is some(end) and access.carries_on(end, settings)
  @sequential = (@sequential <<% 1) | u8(Int(is_in_sequence))
  @read_end = access.end
  @past = proof_only(Past { ..@past, reads: @past.reads + [access] })
  @unfinished += 1
  start = @paused_at.take() else return

  pause: Pause = now - start
  @lost_micros = @micros_lost_after(pause, drive, settings)
  @pauses[Int(@pause_count % remembered)] = pause
  @pause_count += 1
  @past = proof_only(Past { ..@past, pauses: @past.pauses + [pause] })
}

// The running total once this pause has taken the place of the oldest.
inline fn History.micros_lost_after(self, pause: Pause, drive: Drive, settings: Settings) -> Int {
  proved require @past.drive == drive and @past.settings == settings
  claim result == Past { ..@past, pauses: @past.pauses + [pause] }.micros_lost()

  // It only just fits, since eight of the longest seeks take 2^63 microseconds.
  claim never panics

  oldest = @pauses[Int(@pause_count % remembered)]
  window = min(settings.max_wait, drive.seek_time)
  var total = @lost_micros
  if @pause_count >= remembered { total -= micros_lost(oldest, window, drive) }
  total + micros_lost(pause, window, drive)
}

pub inline fn History.note_finished_reads(edit self, count: Int, now: Time) {
  claim @past == old @past and @unfinished == old @unfinished - count
  claim @paused_at == if @unfinished == 0 { now } else { old @paused_at }

  @unfinished -= count
  if @unfinished == 0 { @paused_at = now }
}

// They stay in the history, but start no pause, since the task never got their data.
pub fn History.note_canceled_reads(edit self, count: Int) {
  claim @past == old @past and @unfinished == old @unfinished - count
  claim @paused_at == old @paused_at

  @unfinished -= count
}

// Whether six of the last eight reads followed on from the one before.
pub fn History.is_sequential(self) -> Bool {
  claim result == @past.is_sequential()

  is_enough[@sequential]
}

// The mean of the recent pauses.
pub fn History.pause(self) -> Duration? {
  if @pause_count == 0 { return none }
  total = @pauses.sum(pause => u64(pause.micros()))
  Int(total / min(@pause_count, remembered)) * 1us
}

// Whether waiting at each recent pause would have saved time overall. Unlike a mean, this isn't
// thrown by one very long pause.
pub fn History.waiting_pays(self) -> Bool {
  claim result == (@past.micros_lost() < 0)

  @lost_micros < 0
}

// A pause that ends in time saves a seek but costs its length, and a longer one costs the whole
// window.
inline fn micros_lost(pause: Pause, window: Pause, drive: Drive) -> Int {
  if pause <= window { pause.micros() - drive.seek_time.micros() } else { window.micros() }
}
