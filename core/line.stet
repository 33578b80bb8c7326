// One class's line for the disk: who is waiting in it, how far back each task stands, and the debts
// of those that were charged more than a budget for one turn.
import ./rota { Mark, Rota }
import ./settings { Sectors }

pub type Line {
  pub readonly budget: Sectors,
  pub readonly rota: Rota = Rota.new(),
  pub readonly marks: List<Mark> = [],     // For each task, whether or not it's waiting.
  debtors: List<Size> = [],                // Those with a turn that cost over a budget.
  is_debtor: List<Bool> = [],              // For each task, whether it's among those.
  pub readonly is_forgiven: Bool = false,  // Whether `drop_debts` has yet to see to them.
}
  claim @marks.size == @is_debtor.size

  // Only a debtor is further back than a task that has just had a full turn.
  claim every task, mark in @marks { @is_debtor[task] or mark <= @new_mark() }
  claim every task, is_listed in @is_debtor { not is_listed or @debtors.has(task) }

// The mark of a task that has just had a full turn.
pub spec fn Line.new_mark(self) -> Int { @rota.current + @budget }

// The mark that a task would join with. That leaves out any debt that `drop_debts` has yet to take
// off.
pub spec fn Line.mark_of(self, task: Int) -> Int {
  mark = @marks.get(task) else return 0
  if @is_forgiven { min(mark, @new_mark()) } else { mark }
}

pub fn Line.new(budget: Sectors) -> Line { Line { budget } }

// Makes room for one more task, so that no list has to grow during a dispatch.
pub fn Line.make_room(edit self) {
  @marks.push(0)
  @is_debtor.push(false)
  @debtors.reserve(@marks.size - @debtors.size)
  @rota.make_room_for(@marks.size)
}

// A task starts as if it had just had a turn, or a stream of new tasks could starve the old ones.
pub fn Line.start_afresh(edit self, task: Size) { @marks[task] = @mark_after(@budget) }

// Has a task join at its mark, keep its place, or leave. Its mark stays, and so does any debt.
pub inline fn Line.line_up(edit self, task: Size, belongs: Bool, may_leave: Bool) {
  if belongs {
    if not @rota.has(task) { @rota.join(task, @marks[task]) }
  } else if may_leave and @rota.has(task) {
    @rota.leave(task)
  }
}

// Takes out the task whose turn is next.
pub inline fn Line.advance(edit self) -> Size? { @rota.advance() }

// Moves a task back by what its turn cost. That turn has to be the line's latest.
pub inline fn Line.charge(edit self, task: Size, charge: Int) {
  @marks[task] = @mark_after(charge)
  if charge > @budget and not @is_debtor[task] {
    @is_debtor[task] = true
    @debtors.push(task)
  }
}

// There may be too many debtors for a dispatch to visit, so it only notes that they're forgiven.
pub inline fn Line.set_forgiven(edit self, is_forgiven: Bool) { @is_forgiven = is_forgiven }

// If the line is forgiven, this takes off each debt beyond one budget.
pub fn Line.drop_debts(edit self) {
  claim not @is_forgiven and @marks.size == old @marks.size
  claim every task, mark in @marks { mark == (old self).mark_of(task) }

  if not @is_forgiven { return }
  limit = @mark_after(@budget)
  for task in @debtors {
    @marks[task] = min(@marks[task], limit)
    @is_debtor[task] = false
  }

  @debtors.clear()
  @is_forgiven = false
}

inline fn Line.mark_after(self, charge: Int) -> Mark { @rota.current + charge }
