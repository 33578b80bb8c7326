// What each task has had of the disk.
import ./history { History }

// Running totals for one task. Sectors and delays can add up to more than an Int holds.
pub data Totals {
  requests: Int = 0,  // Those that have completed.
  commands: Int = 0,  // What those were merged into.
  sectors: i128 = 0,
  turns: Int = 0,         // Those that have ended.
  wasted_turns: Int = 0,  // Those that spent longer on the task's own seeks than on its data.
  charged: i128 = 0,      // What the turns cost, in sectors.
  waits: Int = 0,         // How often the disk was kept idle for the task.
  time_waited: Duration = 0s,
  disk_time: Duration = 0s,  // The time that its commands took, and the time waited.
  delay_micros: i128 = 0,
  max_delay: Duration = 0s,
}

// The totals of all tasks, including those that have been removed.
pub data DiskTotals { sectors: i128 = 0, time: Duration = 0s }

pub data Results {
  totals: Totals,
  sector_share: F64,  // Its part of all the sectors that have been moved, from 0 to 1.
  time_share: F64,    // Its part of all tasks' disk time, from 0 to 1.
  mean_delay: Duration?,
  is_sequential: Bool,
  pause: Duration?,  // The mean of its recent pauses between reads.
}

// These aren't methods, since the package's users can call those of a type that they're given.

pub fn add_request(edit totals: Totals, delay: Duration) {
  totals.requests += 1
  totals.delay_micros += delay.micros()
  totals.max_delay = max(totals.max_delay, delay)
}

pub fn add_command(edit totals: Totals, sectors: Int, time: Duration, edit disk: DiskTotals) {
  totals.commands += 1
  totals.sectors += sectors
  totals.disk_time += time
  disk.sectors += sectors
  disk.time += time
}

pub fn add_time_waited(edit totals: Totals, time: Duration, edit disk: DiskTotals) {
  totals.time_waited += time
  totals.disk_time += time
  disk.time += time
}

pub fn add_turn(edit totals: Totals, charge: Int, is_wasted: Bool) {
  totals.turns += 1
  totals.wasted_turns += Int(is_wasted)
  totals.charged += charge
}

pub fn summarize(totals: Totals, history: History, disk: DiskTotals) -> Results {
  mean_micros = if totals.requests == 0 { none } else { Int(totals.delay_micros / totals.requests) }
  Results {
    totals,
    sector_share: share(totals.sectors, disk.sectors),
    time_share: share(totals.disk_time.micros(), disk.time.micros()),
    mean_delay: mean_micros.map(micros => micros * 1us),
    is_sequential: history.is_sequential(),
    pause: history.pause(),
  }
}

fn share(part: i128, whole: i128) -> F64 {
  if whole == 0 { 0.0 } else { F64(part) / F64(whole) }
}
