pub type Operation = read | write

// The sectors from `start` up to, but not including, `end`, and what's done to them.
pub data Access { operation: Operation, start: Int, end: Int }

pub fn Access.sectors(self) -> Int { @end - @start }
