pub type Sectors = Int where it >= 1
pub type Period = Duration where it > 0s

// What the scheduler has to know about its disk.
pub data Drive { sectors: Sectors }

// The defaults suit a spinning disk with 512-byte sectors.
pub data Settings {
  budget: Sectors = 16_384,    // The most that a task may move in one turn.
  turn_limit: Period = 125ms,  // A turn starts no command once it has lasted this long.
  max_merge: Sectors = 2_048,  // Merging stops at this size, or at the budget if that's smaller.
}
