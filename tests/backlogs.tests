// A reader that follows a recorder doesn't wait for its backlog, whoever else is following it.
import diskturns { Command, TaskId }
import ./rig { Rig, full, spot }

// Runs commands of 12 ms until this task's next one has completed, and returns its delay. `react`
// is given each command before that one, once it has completed.
fn Rig.delay_of(edit self, task: TaskId, react: fn(edit Rig, Command)) -> Duration {
  loop {
    command = @start()
    done = @finish(command, 12ms)
    if command.task == task { return done[0].delay }
    react(edit self, command)
  }
}

fn Rig.watch_live(edit self, recorder: TaskId, viewer: TaskId, sector: Int, sectors: Int = full) {
  @write(recorder, sector, sectors)
  @read(viewer, sector, sectors)
}

test "an ordinary reader doesn't wait for an urgent recorder's backlog while a viewer is live" {
  delays = [100, 10_000].map(backlog => {
    var rig = Rig.new()
    (p, q, a) = (rig.add_task(:urgent), rig.add_task(:urgent), rig.add_task())
    rig.write_spots(p, 0, backlog, full)
    rig.read(a, spot(0, backlog - 1))
    rig.watch_live(p, q, spot(11, 0))
    rig.delay_of(a, (edit later, command) => {
      if command.task == q { later.watch_live(p, q, command.sector + 20_000) }
    })
  })

  expect delays[0] < 200ms and delays[1] == delays[0]
}

test "an urgent viewer doesn't wait for the backlog that an ordinary reader follows" {
  delays = [100, 10_000].map(backlog => {
    var rig = Rig.new()
    (p, q, a) = (rig.add_task(:urgent), rig.add_task(:urgent), rig.add_task())
    rig.write_spots(p, 0, backlog, full)
    rig.read_spots(a, 0, backlog, 8)
    rig.watch_live(p, q, spot(11, 0))
    rig.delay_of(q, (edit _, _) => {})
  })

  expect delays[0] < 200ms and delays[1] == delays[0]
}
