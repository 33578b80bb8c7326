// Shares the disk between the urgent line and the ordinary one.
import ./settings { Class, Settings }

// How far the urgent line's charges are ahead of the ordinary line's times the ratio, in sectors.
pub type Lead = i128

// Returns the line that the next turn is from. It's the ordinary one if both are empty.
pub fn next_line(lead: Lead, has_urgent: Bool, has_ordinary: Bool, settings: Settings) -> Class {
  is_due = lead < i128(settings.ratio) * settings.budget
  if has_urgent and (is_due or not has_ordinary) { :urgent } else { :ordinary }
}

// Returns the lead once a turn from this line has ended, and its task has rejoined any line.
// Neither line saves anything up while the other has nothing to run.
pub fn after_turn(
  lead: Lead,
  line: Class,
  charge: Int,
  has_ordinary: Bool,
  settings: Settings,
) -> Lead {
  claim result
    == if not has_ordinary {
      0
    } else if line is :urgent {
      lead + charge
    } else {
      max(lead - settings.ratio * charge, 0)
    }

  if not has_ordinary { return 0 }
  match line {
    :urgent => lead + charge
    :ordinary => max(lead - i128(settings.ratio) * charge, 0)
  }
}
