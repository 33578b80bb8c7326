// What each task has had of the disk.
import ./history { History }
import ./settings { Class }

// Running totals for one task. Sectors and delays can add up to more than an Int holds.
pub data Totals {
  requests: Int = 0,  // Those that have completed.
  commands: Int = 0,  // What those were merged into.
  sectors: i128 = 0,
  turns: Int = 0,         // Those that have ended.
  wasted_turns: Int = 0,  // Those that spent longer on the task's own seeks than on its data.
  charged: i128 = 0,      // What the turns cost, in sectors.
  waits: Int = 0,         // How often the disk was kept idle for the task.
  time_waited: Duration = 0s,
  disk_time: Duration = 0s,  // The time that its commands took, and the time waited.
  delay_micros: i128 = 0,
  max_delay: Duration = 0s,
  borrowed_turns: Int = 0,    // The turns that it had from the urgent line while it was ordinary.
  borrowed_charge: i128 = 0,  // What those cost. The other totals include them too.
  canceled_reads: Int = 0,    // These add nothing to the other totals.
}

// The totals of all tasks, including those that have been removed.
pub data DiskTotals { sectors: i128 = 0, time: Duration = 0s }

pub data Results {
  totals: Totals,
  sector_share: F64,  // Its part of all the sectors that have been moved, from 0 to 1.
  time_share: F64,    // Its part of all tasks' disk time, from 0 to 1.
  mean_delay: Duration?,
  is_sequential: Bool,
  pause: Duration?,  // The mean of its recent pauses between reads.
  class: Class = :ordinary,
}

// What the current turn has done so far. It has small numbers that are quick to add to, and goes
// into the totals when the turn ends.
pub data Tally {
  requests: Int = 0,
  commands: Int = 0,
  sectors: Int = 0,
  waits: Int = 0,
  waited_micros: Int = 0,
  running_micros: Int = 0,
  delay_micros: i128 = 0,
  max_delay: Duration = 0s,
}

pub inline fn Tally.add_request(edit self, delay: Duration) {
  @delay_micros += delay.micros()
  @max_delay = max(@max_delay, delay)
}

pub inline fn Tally.add_command(edit self, requests: Int, sectors: Int, micros: Int) {
  @requests += requests
  @commands += 1
  @sectors += sectors
  @running_micros += micros
}

fn Tally.disk_time(self) -> Duration { (@waited_micros + @running_micros) * 1us }

pub fn DiskTotals.plus(self, tally: Tally) -> DiskTotals {
  DiskTotals { sectors: @sectors + tally.sectors, time: @time + tally.disk_time() }
}

// These aren't methods, since the package's users can call those of a type that they're given.

pub fn add_tally(edit totals: Totals, tally: Tally) {
  totals.requests += tally.requests
  totals.commands += tally.commands
  totals.sectors += tally.sectors
  totals.waits += tally.waits
  totals.time_waited += tally.waited_micros * 1us
  totals.disk_time += tally.disk_time()
  totals.delay_micros += tally.delay_micros
  totals.max_delay = max(totals.max_delay, tally.max_delay)
}

pub fn add_turn(edit totals: Totals, charge: Int, is_wasted: Bool, is_borrowed: Bool) {
  totals.turns += 1
  totals.wasted_turns += Int(is_wasted)
  totals.charged += charge
  if is_borrowed {
    totals.borrowed_turns += 1
    totals.borrowed_charge += charge
  }
}

pub fn summarize(class: Class, totals: Totals, history: History, disk: DiskTotals) -> Results {
  mean_micros = if totals.requests == 0 { none } else { Int(totals.delay_micros / totals.requests) }
  Results {
    totals,
    sector_share: share(totals.sectors, disk.sectors),
    time_share: share(totals.disk_time.micros(), disk.time.micros()),
    mean_delay: mean_micros.map(micros => micros * 1us),
    is_sequential: history.is_sequential(),
    pause: history.pause(),
    class,
  }
}

fn share(part: i128, whole: i128) -> F64 {
  if whole == 0 { 0.0 } else { F64(part) / F64(whole) }
}
