// Leaves a scheduler with many requests waiting, just before a `dispatch` that has much to do.
// test/work.sh counts the work of that one call, and these tests check that it's the intended one.
import diskturns { Settings, TaskId }
import ./rig { Rig }

const far = 500_000_000

type Scene =
  | many_tasks  // A task's turn is over, and it goes back on a long rota.
  | deep_sweep  // A turn goes on through a deep queue.
  | deep_start  // A turn starts at the oldest request of a deep queue.
  | awaited_full  // An awaited read doesn't fit its turn, and no batch is spare.
  | awaited_huge  // An awaited read doesn't fit its turn, or any cell of the grid.
  | many_debtors  // The disk goes idle, after a turn of each task that left it with a debt.
  | empty_line  // A turn starts from the other line, after those same turns.
  | overlapping_sweep  // A turn goes on through a deep queue of reads that overlap.
  | shared_start  // An urgent task's turn starts with the first of many in an ordinary task's way.
  | hurried_next  // A turn goes on with the first of many hurried requests.
  | hurried_start  // A turn starts with the first of many hurried requests.
  | borrowed_next  // A borrowed turn goes on with the first of many requests.
  | borrowed_start  // A borrowed turn starts with the first of many requests.
  | leaves_ordinary  // A borrowed turn is over, and its task leaves a long ordinary line.
  | leaves_urgent  // An ordinary turn is over, and its task leaves a long urgent line.

fn rig_before(scene: Scene, waiting: Size) -> (Rig, TaskId) {
  var rig = Rig.new(Settings {
    budget: if scene is :many_tasks | :deep_start | :hurried_start | :borrowed_start
        | :leaves_urgent | :shared_start {
      8
    } else {
      48
    },
  })

  task = rig.add_task()
  match scene {
    :many_tasks => {
      for n in 0..2 { rig.read(task, 16 * n) }
      _ = rig.run()
      for n in 0..waiting { rig.write(rig.add_task(), far + 16 * n) }
    }
    :deep_sweep | :deep_start => {
      for n in 0..waiting { rig.read(task, 16 * n) }
      _ = rig.run()
    }
    :hurried_next | :hurried_start => {
      for n in 0..2 { rig.read(task, 16 * n) }
      for n in 0..waiting { rig.read(task, far + 16 * n) }
      _ = rig.run()
      rig.write(rig.add_task(), far, 16 * waiting)
    }
    :borrowed_next | :borrowed_start => {
      rig.read(task, 0)
      for n in 0..waiting { rig.read(task, far + 16 * n) }
      rig.write(rig.add_task(:urgent), far, 16 * waiting)
      _ = rig.run()
    }
    :leaves_ordinary => {
      rig.write(task, 0)
      for n in 0..waiting { rig.write(rig.add_task(), far + 16 * n) }
      rig.read(rig.add_task(:urgent), 0)
      _ = rig.run()
    }
    :leaves_urgent => {
      // Three borrowed turns use up the lead, and then the task is first in both lines.
      rig.write(task, far + 48)
      for n in 0..waiting {
        rig.write(rig.add_task(), far + 16 * if n < 3 { n } else { n + 1 })
      }

      viewer = rig.add_task(:urgent)
      rig.read(viewer, far, 48)
      rig.read(viewer, far, 16 * (waiting + 1))
      _ = rig.run_many(4)
    }
    :many_debtors => {
      for _ in 0..waiting { rig.read(rig.add_task(), 0, 100) }
      _ = rig.run_many(waiting)
    }
    :empty_line => {
      for _ in 0..waiting { rig.read(rig.add_task(), 0, 100) }
      _ = rig.run_many(waiting)
      rig.scheduler.set_class(rig.now, task, :urgent)
      rig.read(task, far)
    }
    :overlapping_sweep => {
      for n in 0..waiting { rig.read(task, 7 * n) }
      _ = rig.run()
    }
    :shared_start => {
      rig.scheduler.set_class(rig.now, task, :urgent)
      for n in 0..waiting { rig.read(task, 16 * n) }
      for n in 0..waiting { rig.read(task, far + 16 * n) }
      rig.write(rig.add_task(), 16, 16 * waiting)
      rig.write(rig.add_task(:urgent), far, 16 * waiting)
      _ = rig.run_many(2)
    }
    :awaited_full | :awaited_huge => {
      other = rig.add_task()
      if scene is :awaited_huge {
        for n in 0..=waiting { rig.write(other, far + 16 * n) }
        _ = rig.run_many(waiting + 1)
      }

      rig.train(task)
      for n in 0..waiting { rig.write(other, far + 16 * n) }
      expect rig.dispatch() is :wait(_)
      rig.read(task, 80, if scene is :awaited_huge { 100_000 } else { 24 })
    }
  }

  (rig, task)
}

fn dispatch_at(scene: Scene, waiting: Size, calls: Size) {
  var rig = rig_before(scene, waiting).0
  for _ in 0..calls { _ = rig.dispatch() }
}

// Returns the sector that runs next, and whether that takes a new turn.
fn outcome(scene: Scene) -> (Int, Bool) {
  var (rig, task) = rig_before(scene, 64)
  turns = rig.results(task).totals.turns
  command = rig.start()
  (command.sector, rig.results(task).totals.turns > turns)
}

test outcome {
  :many_tasks        => (far, true)
  :deep_sweep        => (16, false)
  :deep_start        => (16, true)
  :awaited_full      => (far, true)
  :awaited_huge      => (far, true)
  :empty_line        => (far, false)
  :overlapping_sweep => (7, false)
  :shared_start      => (16, true)
  :hurried_next      => (far, false)
  :hurried_start     => (far, true)
  :borrowed_next     => (far + 16, false)
  :borrowed_start    => (far + 16, true)
  :leaves_ordinary   => (0, true)
  :leaves_urgent     => (far + 64, true)
}

test "the scene with many debtors goes idle" {
  var rig = rig_before(:many_debtors, 64).0
  expect rig.dispatch() is :idle
}

test "in a scene where a task leaves one line, its only turn was from the other" {
  scene = each(Scene.leaves_ordinary, :leaves_urgent)
  var (rig, task) = rig_before(scene, 64)
  _ = rig.dispatch()
  totals = rig.results(task).totals
  expect totals.turns == 1 and totals.borrowed_turns == Int(scene is :leaves_ordinary)
}
