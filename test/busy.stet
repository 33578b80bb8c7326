// Runs the whole of the busy archive, and compares its answers with those from before the scheduler
// was tuned.
import ../bench/archive

fn main() {
  if archive.run(20_000_000) != 8_694_763_165_561_670_940 { panic("the answers have changed") }
}
