import ./rota { tasks_on }

// Returns the waiting tasks in order of their numbers, after checking the list of debtors.
pub fn checked_line(line: Line) -> List<Size> {
  expect line.debtors.size == line.is_debtor.count(is_listed => is_listed)
  tasks_on(line.rota)
}

test "a debt beyond one budget is dropped only once the line is forgiven" {
  is_forgiven = each(false, true)
  var line = Line.new(budget: 10)
  for task, charge in [4, 10, 35] {
    line.make_room()
    line.charge(task, charge)
  }

  line.set_forgiven(is_forgiven)
  line.drop_debts()
  expect line.marks == [4, 10, if is_forgiven { 10 } else { 35 }]
  expect checked_line(line).is_empty() and not line.is_forgiven
}
