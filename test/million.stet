// Queues a million requests at once under each load, and drains or cancels them. That takes
// seconds, and would take hours if a dispatch or a cancel looked through the other requests. The
// limit leaves room for cache misses, for the range locks and for a busy machine.
import ../bench/loads { Load }

const million = 1_000_000

fn main() {
  for load in Load.all {
    shallow = loads.time(load, depth: 100, count: million)
    elapsed = loads.time(load, depth: million, count: million)
    Console.print("{load.title}: {elapsed}, and {shallow} a hundred at a time")
    if elapsed > min(shallow * 50, 3m) { panic("the scheduler is far too slow") }
  }
}
