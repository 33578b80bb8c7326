// Queues a million requests at once under each load, and drains them. That takes seconds, and
// would take hours if dispatch took linear time.
import ../bench/loads { Load }

const million = 1_000_000

fn main() {
  for load in Load.all {
    elapsed = loads.time(load, depth: million, count: million)
    Console.print("{load.title}: {elapsed}")
    if elapsed > 3m { panic("the scheduler is far too slow") }
  }
}
