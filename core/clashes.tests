// A plain model of which requests may run, for the tests of the order and of the locks. It's a list
// of the unfinished requests, from the oldest on.
import ./batch { BatchId }
import ./request { Access }

pub data Unfinished { id: BatchId, access: Access, may_run: Bool }

pub fn clash(a: Access, b: Access) -> Bool {
  a.start < b.end and b.start < a.end and (a.operation is :write or b.operation is :write)
}

// Records that these requests were reported as free, and checks that each had been held.
pub fn note_freed(edit model: List<Unfinished>, freed: [BatchId]) {
  for id in freed {
    edit waiter = model.first_where(each => each.id == id) else panic("it's unfinished")
    expect not waiter.may_run
    waiter.may_run = true
  }
}

// Checks that a request may run just if no earlier one clashes with it.
pub fn check_may_run(model: [Unfinished]) {
  for at, later in model {
    expect later.may_run != model[..at].any(earlier => clash(earlier.access, later.access))
  }
}
