// A simulated 1 TB disk that spins at 7,200 rpm.
import diskturns { Command, Drive }
import random { Rng }

pub const drive = Drive { sectors: 2_000_000_000, seek_time: 12ms, sectors_per_second: 300_000 }

const revolution = 8_333us

pub type Disk { rng: Rng, head: Int = 0, pub readonly seeks: Int = 0 }

pub fn Disk.new() -> Disk { Disk { rng: random.new(1) } }

// Returns how long the command takes.
pub fn Disk.run(edit self, command: Command) -> Duration {
  distance = (command.sector - @head).abs()
  @head = command.sector + command.sectors
  transfer = 1s * command.sectors / drive.sectors_per_second
  if distance == 0 { return transfer }

  // The arm speeds up as it goes, so its time grows with the square root of the distance.
  @seeks += 1
  arm = 1ms + 14ms * distance.isqrt() / drive.sectors.isqrt()
  arm + 1us * @rng.below(revolution.micros()) + transfer
}
