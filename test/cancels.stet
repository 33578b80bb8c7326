// Queues a million requests at once under each load, and cancels the reads. That takes seconds, and
// would take hours if each cancel looked through the other requests.
import ../bench/cancels { Load }

const million = 1_000_000

fn main() {
  for load in Load.all {
    shallow = cancels.time(load, depth: 100, count: million)
    elapsed = cancels.time(load, depth: million, count: million)
    Console.print("{load.title}: {elapsed}, and {shallow} a hundred at a time")
    if elapsed > min(shallow * 50, 3m) { panic("canceling is far too slow") }
  }
}
