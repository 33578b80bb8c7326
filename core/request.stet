import ./settings { Settings, is_short_step_back }

pub type Operation = read | write

// With these ranges, a difference of two sectors or two times needs no test for overflow.
pub type Sector = Int where it >= 0
pub type Time = Duration where it >= 0s

// The sectors from `start` up to, but not including, `end`, and what's done to them.
pub data Access { operation: Operation, start: Sector, end: Sector }

pub fn Access.sectors(self) -> Int { @end - @start }

// Whether it carries on from a transfer that ended at this sector, so that it isn't a seek.
pub inline fn Access.carries_on(self, from: Int, settings: Settings) -> Bool {
  claim result == follows_on(@operation, @start, @end, from, settings.max_gap)

  settings.is_sequential(from, @start)
    or (@operation is :read and @end > from and is_short_step_back(from, @start, settings))
}

// Whether it has any of the sectors from `start` up to `end`.
pub spec fn Access.meets(self, start: Int, end: Int) -> Bool { max(@start, start) < min(@end, end) }

// Two requests clash if they overlap and either one writes.
pub spec fn Access.clashes_with(self, operation: Operation, start: Int, end: Int) -> Bool {
  @meets(start, end) and (@operation is :write or operation is :write)
}

// A transfer follows on from where another ended if it skips forward a little. So does a read that
// goes back as little, and ends further on.
pub spec fn follows_on(
  operation: Operation,
  start: Int,
  end: Int,
  from: Int,
  max_gap: Int,
) -> Bool {
  opaque

  0 <= start - from <= max_gap
    or (operation is :read and 0 < from - start <= max_gap and end > from)
}
