// A reader that follows a recorder doesn't wait for its backlog, whoever else is following it.
import diskturns { Class, Settings, TaskId }
import random { Rng }
import ./rig { Rig, full, small, spot }

fn Rig.watch_live(edit self, recorder: TaskId, viewer: TaskId, sector: Int, sectors: Int = full) {
  @write(recorder, sector, sectors)
  @read(viewer, sector, sectors)
}

test "an ordinary reader doesn't wait for an urgent recorder's backlog while a viewer is live" {
  delays = [100, 10_000].map(backlog => {
    var rig = Rig.new()
    (p, q, a) = (rig.add_task(:urgent), rig.add_task(:urgent), rig.add_task())
    rig.write_spots(p, 0, backlog, full)
    rig.read(a, spot(0, backlog - 1))
    rig.watch_live(p, q, spot(11, 0))
    rig.delay_with(a, (edit later, command) => {
      if command.task == q { later.watch_live(p, q, command.sector + 20_000) }
    })
  })

  expect delays[0] < 200ms and delays[1] == delays[0]
}

test "an urgent viewer doesn't wait for the backlog that an ordinary reader follows" {
  delays = [100, 10_000].map(backlog => {
    var rig = Rig.new()
    (p, q, a) = (rig.add_task(:urgent), rig.add_task(:urgent), rig.add_task())
    rig.write_spots(p, 0, backlog, full)
    rig.read_spots(a, 0, backlog, small)
    rig.watch_live(p, q, spot(11, 0))
    rig.delay_of(q)
  })

  expect delays[0] < 200ms and delays[1] == delays[0]
}

test "an urgent recorder serves urgent and ordinary readers by turns" {
  var rig = Rig.new(Settings { budget: 3 * small })
  (p, q, a) = (rig.add_task(:urgent), rig.add_task(:urgent), rig.add_task())
  rig.write_spots(p, 0, 20, small)
  for n in 5..10 { rig.read(a, spot(0, n)) }
  for n in 10..20 { rig.read(q, spot(0, n)) }

  // Every other turn still starts with the oldest write.
  sectors = List.filled_by(12, _ => rig.run_up_to(p).last()?.sector else panic("it ran"))
  expect sectors == [10, 11, 12, 0, 5, 6, 13, 14, 15, 1, 7, 8].map(n => spot(0, n))
}

test "a viewer doesn't wait for the backlog that another is going through" {
  class = each(Class.all)
  var rig = Rig.new()
  (a, b, c) = (rig.add_task(), rig.add_task(class), rig.add_task(class))
  rig.write_spots(a, 0, 1_000, full)
  rig.read(b, spot(0, 999))
  for n in [0, 2] { rig.read(c, spot(0, n)) }

  var next = 4
  delay = rig.delay_with(b, (edit later, command) => {
    if command.task == c and next < 1_000 {
      later.read(c, spot(0, next))
      next += 2
    }
  })

  expect delay == 24ms and rig.results(a).totals.requests == 1
}

// A task that keeps a few reads of the recorder's writes unfinished, for as long as the test runs.
// It either watches live writes of this size, or goes through the backlog from the start.
data Follower { task: TaskId, live_sectors: Int? }

fn draw_class(edit rng: Rng) -> Class { Class.all[rng.below(2)] }

fn draw_size(edit rng: Rng) -> Int { [small, full / 3, full - small, full][rng.below(4)] }

// Returns the delay of a read of the recorder's last queued write. All but the length of the
// backlog is drawn from the seed.
fn delay_behind(backlog: Int, seed: Int) -> Duration {
  var rng = random.new(seed), reads = 0
  var rig = Rig.new(Settings { ratio: 1 + rng.below(3), turn_limit: 30ms })
  (recorder, my_class) = (rig.add_task(draw_class(edit rng)), draw_class(edit rng))
  mine = rig.add_task(my_class)
  sizes = List.filled_by(3, _ => draw_size(edit rng))
  for n in 0..backlog { rig.write(recorder, spot(0, n), sizes[n % 3]) }
  rig.write(recorder, spot(0, backlog), draw_size(edit rng))

  // An urgent reader doesn't even wait for what an ordinary one asked for first.
  if my_class is :urgent and rng.chance(0.5) { rig.read_spots(rig.add_task(), 0, backlog, small) }

  followers = List.filled_by(1 + rng.below(3), _ => Follower {
    task: rig.add_task(draw_class(edit rng)),
    live_sectors: if rng.chance(0.5) { draw_size(edit rng) } else { none },
  })

  for follower in followers {
    for _ in 0..1 + rng.below(3) { rig.follow(recorder, follower, edit reads) }
  }

  for _ in 0..rng.below(10) {
    task = rig.run(12ms).task
    if followers.first_where(each => each.task == task) is some(follower) {
      rig.follow(recorder, follower, edit reads)
    }
  }

  rig.read(mine, spot(0, backlog))

  // No reader waits for what another asks for after it.
  if rng.chance(0.3) {
    rig.read_spots(rig.add_task(draw_class(edit rng)), 0, backlog, small)
  }

  rig.delay_with(mine, (edit later, command) => {
    if followers.first_where(each => each.task == command.task) is some(follower) {
      later.follow(recorder, follower, edit reads)
    }
  })
}

fn Rig.follow(edit self, recorder: TaskId, follower: Follower, edit reads: Int) {
  if follower.live_sectors is some(sectors) {
    @watch_live(recorder, follower.task, spot(11, reads), sectors)
  } else {
    @read(follower.task, spot(0, 2 * reads))
  }

  reads += 1
}

test "a wait is the same behind twice the backlog, whoever else follows the recorder" (seed: u32) {
  set_time_limit(120s)
  expect delay_behind(600, seed) == delay_behind(300, seed)
}
