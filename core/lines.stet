// The two lines for the disk. Every task has a mark in both, since an ordinary one can borrow
// turns.
import ./line { Line }
import ./settings { Class, Sectors }
import ./turn { Turn }

pub type Lines { pub readonly ordinary: Line, pub readonly urgent: Line }

pub fn Lines.new(budget: Sectors) -> Lines {
  Lines { ordinary: Line.new(budget), urgent: Line.new(budget) }
}

pub inline fn Lines.of(self, class: Class) -> edit Line {
  if class is :urgent { @urgent } else { @ordinary }
}

// Makes room for one more task.
pub fn Lines.make_room(edit self) {
  @ordinary.make_room()
  @urgent.make_room()
}

// Gives a task a new task's marks, and so wipes out any debt.
pub fn Lines.start_afresh(edit self, index: Size) {
  @ordinary.start_afresh(index)
  @urgent.start_afresh(index)
}

// Forgives the debts of each line that's empty, and didn't give the turn that has just started.
pub inline fn Lines.forgive_unused(edit self, turn: Turn?) {
  @ordinary.set_forgiven(@ordinary.rota.is_empty() and turn?.line != :ordinary)
  @urgent.set_forgiven(@urgent.rota.is_empty() and turn?.line != :urgent)
}

pub inline fn Lines.has_debts_to_drop(self) -> Bool { @ordinary.is_forgiven | @urgent.is_forgiven }

// Drops the debts that were forgiven. `dispatch` has no time for this, so every other call does it
// before it could put a task in a line or lead to another turn.
pub inline fn Lines.drop_debts(edit self) {
  if not @has_debts_to_drop() { return }
  @ordinary.drop_debts()
  @urgent.drop_debts()
}
