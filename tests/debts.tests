// A request that's larger than the budget leaves its task with a debt.
import diskturns { TaskId }
import ./rig { Rig }

const gibibyte = 2_097_152

fn Rig.read_scattered(edit self, task: TaskId) {
  for n in 0..2_000 { @read(task, 1_000 + 100_000 * n) }
}

// Runs commands up to this task's next one, and returns its delay.
fn Rig.next_delay(edit self, task: TaskId) -> Duration {
  loop {
    command = @start()
    done = @finish(command, 12ms)
    if command.task == task { return done[0].delay }
  }
}

test "an idle disk drops a debt, and the results still show the charge" {
  var rig = Rig.new()
  (debtor, seeker) = (rig.add_task(), rig.add_task())
  rig.read(debtor, 1_000_000_000, gibibyte)
  _ = rig.run(12ms)
  expect rig.dispatch() is :idle

  rig.now = 1h
  rig.read_scattered(seeker)
  _ = rig.run(12ms)
  rig.read(debtor, 0)
  expect rig.next_delay(debtor) == 132ms
  expect rig.results(debtor).totals.charged == gibibyte
}

test "a debt is paid off in full if the disk is never idle" {
  var rig = Rig.new()
  (debtor, seeker) = (rig.add_task(), rig.add_task())
  rig.read(debtor, 1_000_000_000, gibibyte)
  rig.read_scattered(seeker)
  expect rig.run_many(2, 12ms) == [1_000_000_000, 1_000]
  rig.read(debtor, 0)
  expect rig.next_delay(debtor) == 16_896ms
  expect rig.results(seeker).totals.turns == 128
}
