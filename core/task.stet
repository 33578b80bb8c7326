// What the scheduler keeps for each task, apart from its marks in the lines.
import ./history { History }
import ./queue { Queue }
import ./request { Sector }
import ./results { Totals }
import ./settings { Class }

pub data Task {
  generation: Int,  // How many tasks have been removed from this place.
  is_vacant: Bool = true,
  class: Class = :ordinary,
  queue: Queue = Queue.new(),
  history: History,
  totals: Totals = Totals {},
  unfinished: Int = 0,
  position: Sector? = none,  // Where its last command ended.
}

// Whether its turns from this line are borrowed.
pub fn Task.borrows_from(self, line: Class) -> Bool { line is :urgent and @class is :ordinary }

// Whether it has anything to run in a turn from this line, and so belongs in it.
pub fn Task.can_run_from(self, line: Class) -> Bool {
  if @borrows_from(line) {
    @queue.is_in_urgent_way()
  } else {
    line == @class and not @queue.is_empty()
  }
}
