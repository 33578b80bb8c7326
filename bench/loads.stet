// Heavy loads for the scheduler. The benchmark, test/million.stet and test/work.sh each run all
// that are in the table, so a new one needs only a row, a function and an arm in `time`.
import diskturns { Class, Operation }
import random { Rng }
import ./driver { Driver, drive }

// If a load `cancels`, all of its reads are canceled.
pub table Load    | cancels: Bool | title: Str {
  scattered       | false         | "scattered, 4 tasks"
  sequential      | false         | "sequential, 4 tasks"
  many_tasks      | false         | "a task for each request"
  one_block       | false         | "reads and writes of one block"
  overlaps        | false         | "overlapping at random"
  chain           | false         | "a chain of writes in one read's way"
  own_crowd       | false         | "one task's writes over its own and others' reads"
  urgent_overlaps | false         | "overlapping at random, half of the tasks urgent"
  urgent_chain    | false         | "a chain of writes in an urgent read's way"
  urgent_crowd    | false         | "an urgent task's writes over many reads"
  borrowers       | false         | "a task for each write, in an urgent read's way"
  read_ahead      | true          | "one cancel of scattered reads"
  over_writes     | true          | "a cancel after each read, over the task's own writes"
  one_ring        | true          | "a task for each read, canceled from behind one write"
  shared_block    | true          | "a task for each write or canceled read of one block"
  void_tickets    | true          | "reads canceled from behind a write that small ones then cut up"
  skipping        | true          | "a read-ahead over queued writes, canceled"
  relay           | true          | "two readers of many writes, which cancel by turns"
  one_by_one      | true          | "a task for each read of a piece of one write, canceled"
}

// Submits `depth` requests and sees them all finished, until there have been `count`.
pub fn time(load: Load, depth: Int, count: Int) -> Duration {
  var driver = Driver.new(depth, count, load.cancels)
  match load {
    :scattered => scattered(edit driver, tasks: 4)
    :sequential => sequential(edit driver)
    :many_tasks => scattered(edit driver, tasks: depth)
    :one_block => one_block(edit driver)
    :overlaps => overlaps(edit driver, half: :ordinary)
    :chain => chain(edit driver, reader: :ordinary)
    :own_crowd => crowd(edit driver, writer: :ordinary)
    :urgent_overlaps => overlaps(edit driver, half: :urgent)
    :urgent_chain => chain(edit driver, reader: :urgent)
    :urgent_crowd => crowd(edit driver, writer: :urgent)
    :borrowers => borrowers(edit driver)
    :read_ahead => read_ahead(edit driver)
    :over_writes => over_writes(edit driver)
    :one_ring => one_ring(edit driver)
    :shared_block => shared_block(edit driver)
    :void_tickets => void_tickets(edit driver)
    :skipping => skipping(edit driver)
    :relay => relay(edit driver)
    :one_by_one => one_by_one(edit driver)
  }
}

fn draw_operation(edit rng: Rng) -> Operation {
  if rng.below(4) == 0 { :write } else { :read }
}

fn draw_sector(edit rng: Rng) -> Int { 8 * rng.below(drive.sectors / 8) }

fn scattered(edit driver: Driver, tasks: Int) -> Duration {
  driver.add_tasks(tasks)
  driver.time((edit round, n) => {
    operation = draw_operation(edit round.rng)
    sector = draw_sector(edit round.rng)
    round.submit(n % tasks, operation, sector)
  })
}

fn sequential(edit driver: Driver) -> Duration {
  driver.add_tasks(4)
  driver.time((edit round, n) => {
    task = n % 4
    round.submit(task, :read, task * 100_000_000 + 8 * (round.submitted / 4))
  })
}

fn one_block(edit driver: Driver) -> Duration {
  driver.add_tasks(4)
  driver.time((edit round, n) => {
    operation = draw_operation(edit round.rng)
    round.submit(n % 4, operation, 0)
  })
}

fn overlaps(edit driver: Driver, half: Class) -> Duration {
  for class in [half, :ordinary, half, :ordinary] { driver.add_tasks(1, class) }
  driver.time((edit round, n) => {
    operation = draw_operation(edit round.rng)
    (sector, sectors) = (8 * round.rng.below(10_000), 8 + 8 * round.rng.below(16))
    round.submit(n % 4, operation, sector, sectors)
  })
}

fn chain(edit driver: Driver, reader: Class) -> Duration {
  for class in [Class.ordinary, reader, :ordinary, :ordinary] { driver.add_tasks(1, class) }
  driver.time((edit round, n) => {
    if n < round.depth - 1 { round.submit(0, :write, 0) } else { round.submit(1, :read, 0) }
  })
}

fn crowd(edit driver: Driver, writer: Class) -> Duration {
  driver.add_tasks(1, writer)
  driver.add_tasks(3)
  driver.time((edit round, n) => {
    if n < round.depth / 2 { round.submit(n % 4, :read, 0) } else { round.submit(0, :write, 0) }
  })
}

fn borrowers(edit driver: Driver) -> Duration {
  driver.add_tasks(1, :urgent)
  driver.add_tasks(driver.depth - 1)
  driver.time((edit round, n) => {
    if n < round.depth - 1 {
      round.submit(n + 1, :write, 8 * (n + 1))
    } else {
      round.submit(0, :read, 0, 8 * round.depth)
    }
  })
}

fn read_ahead(edit driver: Driver) -> Duration {
  driver.add_tasks(3)
  driver.time((edit round, _) => {
    sector = draw_sector(edit round.rng)
    round.submit(0, :read, sector)
  })
}

fn over_writes(edit driver: Driver) -> Duration {
  driver.add_tasks(3)
  driver.time((edit round, n) => {
    round.submit(0, if n < round.depth / 2 { :write } else { :read }, 16 * n)
    round.cancel(0)
  })
}

fn one_ring(edit driver: Driver) -> Duration {
  driver.add_tasks(driver.depth)
  driver.time((edit round, n) => round.submit(n, if n == 0 { :write } else { :read }, 0))
}

fn shared_block(edit driver: Driver) -> Duration {
  driver.add_tasks(driver.depth)
  driver.time((edit round, n) => {
    is_write = n >= round.depth / 2 and round.rng.chance(0.5)
    round.submit(n, if is_write { :write } else { :read }, 0)
  })
}

fn void_tickets(edit driver: Driver) -> Duration {
  driver.add_tasks(3)
  driver.time((edit round, n) => {
    if n < round.depth / 2 {
      round.submit(0, if n == 0 { :write } else { :read }, 0, drive.sectors)
    } else {
      round.cancel(0)
      round.submit(1, :write, 16 * (round.depth - n))
    }
  })
}

fn skipping(edit driver: Driver) -> Duration {
  writes = driver.depth / 2
  driver.add_tasks(3)
  driver.time((edit round, n) => {
    if n < writes {
      round.submit(1, :write, 16 * n)
    } else {
      round.submit(0, :read, 16 * (n - writes))
    }
  })
}

// Much larger reads would bring on the range locks, which pay for each write under each read.
const relay_writes = 2_048

fn relay(edit driver: Driver) -> Duration {
  driver.add_tasks(3)
  driver.time((edit round, n) => {
    if n < min(round.depth / 2, relay_writes) {
      round.submit(2, :write, 16 * n)
    } else {
      round.submit(n % 2, :read, 0, 16 * relay_writes)
      round.cancel(1 - n % 2)
    }
  })
}

fn one_by_one(edit driver: Driver) -> Duration {
  driver.add_tasks(driver.depth)
  driver.time((edit round, n) => {
    if n == 0 {
      round.submit(0, :write, 0, 16 * round.depth)
    } else {
      round.submit(n, :read, 16 * n)
    }
  })
}
