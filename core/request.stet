pub type Operation = read | write

// The sectors from `start` up to, but not including, `end`, and what's done to them.
pub data Access { operation: Operation, start: Int, end: Int }

pub fn Access.sectors(self) -> Int { @end - @start }

// Where the scheduler keeps an unfinished request. It's reused once the request completes.
pub type Slot = u32
