// The two lines for the disk: who is in them, which one gives the next turn, and when their debts
// are dropped. Every task has a mark in both, since an ordinary one can borrow turns.
//
// A task is in a line whenever it can run something from there, except that its own turn takes it
// out of one line, and leaves the other as it was until that turn ends.
import ./lead { Lead }
import ./line { Line }
import ./settings { Class, Sectors, Settings }
import ./task { Task }
import ./turn { Turn }

pub type Lines {
  pub readonly ordinary: Line,
  pub readonly urgent: Line,
  pub readonly lead: Lead = 0,
}

pub spec fn Lines.of(self, class: Class) -> Line {
  match class {
    :ordinary => @ordinary
    :urgent => @urgent
  }
}

pub fn Lines.new(budget: Sectors) -> Lines {
  Lines { ordinary: Line.new(budget), urgent: Line.new(budget) }
}

// Makes room for one more task.
pub fn Lines.make_room(edit self) {
  @ordinary.make_room()
  @urgent.make_room()
}

// Gives a task a new task's marks, and so wipes out any debt.
pub fn Lines.start_afresh(edit self, index: Size) {
  @ordinary.start_afresh(index)
  @urgent.start_afresh(index)
}

// Call this when a task may have more to run. `turn` is whichever one is open.
pub inline fn Lines.note_more_work(edit self, index: Size, task: Task, turn: Turn?) {
  // A cancel frees writes one at a time, so the task may be about to need a place that it can't use
  // just now.
  @line_up(index, task, turn, may_leave: false)
}

// Takes a task that has canceled, and those whose writes it has stopped hurrying, out of any line
// that they have nothing to run from. The writes that it freed have to be in their queues by now.
pub fn Lines.end_cancel(edit self, canceler: Size, writers: [Size], tasks: [Task], turn: Turn?) {
  claim @ordinary.rota.current == old @ordinary.rota.current
  claim @urgent.rota.current == old @urgent.rota.current
  claim @lead == if turn is none and @ordinary.rota.waiting().is_empty() { 0 } else { old @lead }

  for index in writers { @line_up(index, tasks[index], turn, may_leave: true) }
  @line_up(canceler, tasks[canceler], turn, may_leave: true)

  // An open turn sees to this when it ends.
  if turn is none and @ordinary.rota.is_empty() { @lead = 0 }
}

// Takes out the task whose turn is next, and returns it with its line.
pub inline fn Lines.advance(edit self, settings: Settings) -> (Size, Class)? {
  (has_urgent, has_ordinary) = (not @urgent.rota.is_empty(), not @ordinary.rota.is_empty())
  class = lead.next_line(@lead, has_urgent, has_ordinary, settings)
  (try @line(class).advance(), class)
}

// Charges a turn that has just ended to its task's mark, and to the lead.
pub inline fn Lines.end_turn(edit self, ended: Turn, task: Task, charge: Int, settings: Settings) {
  require not @line(ended.line).rota.has(ended.task)

  @line(ended.line).charge(ended.task, charge)
  @line_up(ended.task, task, turn: none, may_leave: true)
  @lead = lead.after_turn(@lead, ended.line, charge, not @ordinary.rota.is_empty(), settings)
}

// Forgives the debts of each line that's empty, and didn't give the turn that has just started.
pub inline fn Lines.forgive_unused(edit self, turn: Turn?) {
  @ordinary.set_forgiven(@ordinary.rota.is_empty() and turn?.line != :ordinary)
  @urgent.set_forgiven(@urgent.rota.is_empty() and turn?.line != :urgent)
}

pub inline fn Lines.has_debts_to_drop(self) -> Bool { @ordinary.is_forgiven | @urgent.is_forgiven }

// Drops the debts that were forgiven. `dispatch` has no time for this, so every other call does it
// before it could put a task in a line or lead to another turn.
pub inline fn Lines.drop_debts(edit self) {
  if not @has_debts_to_drop() { return }
  @ordinary.drop_debts()
  @urgent.drop_debts()
}

// Only this puts a task in a line, or takes it out without giving it a turn.
inline fn Lines.line_up(edit self, index: Size, task: Task, turn: Turn?, may_leave: Bool) {
  if turn?.task == index { return }
  @ordinary.line_up(index, task.can_run_from(:ordinary), may_leave)
  @urgent.line_up(index, task.can_run_from(:urgent), may_leave)
}

inline fn Lines.line(self, class: Class) -> edit Line {
  if class is :urgent { @urgent } else { @ordinary }
}
