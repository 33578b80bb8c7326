// Heavy loads for the scheduler, which the benchmark and test/million.stet share.
import diskturns { Class, Drive, Operation, Request, Scheduler, TaskId }
import random { Rng }

const drive = Drive { sectors: 2_000_000_000 }

pub table Load    | title: Str {
  scattered       | "scattered, 4 tasks"
  sequential      | "sequential, 4 tasks"
  many_tasks      | "a task for each request"
  one_block       | "reads and writes of one block"
  overlaps        | "overlapping at random"
  chain           | "a chain of writes in one read's way"
  own_crowd       | "one task's writes over its own and others' reads"
  urgent_overlaps | "overlapping at random, half of the tasks urgent"
  urgent_chain    | "a chain of writes in an urgent read's way"
  urgent_crowd    | "an urgent task's writes over many reads"
  borrowers       | "a task for each write, in an urgent read's way"
}

fn class_of(load: Load, task: Int) -> Class {
  is_urgent = match load {
    :urgent_overlaps => task % 2 == 0
    :urgent_chain => task == 1
    :urgent_crowd | :borrowers => task == 0
    else => false
  }

  if is_urgent { :urgent } else { :ordinary }
}

fn make_request(load: Load, tasks: [TaskId], tag: Int, depth: Int, edit rng: Rng) -> Request {
  is_last = tag % depth == depth - 1
  is_late = tag % depth >= depth / 2
  (which, is_write) = match load {
    :sequential => (tag % tasks.size, false)
    :chain | :urgent_chain => (Int(is_last), not is_last)
    :borrowers => ((tag + 1) % depth, not is_last)
    :own_crowd | :urgent_crowd => (if is_late { 0 } else { tag % tasks.size }, is_late)
    else => (tag % tasks.size, rng.below(4) == 0)
  }

  operation: Operation = if is_write { :write } else { :read }
  (sector, sectors) = match load {
    :scattered | :many_tasks => (8 * rng.below(drive.sectors / 8), 8)
    :sequential => (which * 100_000_000 + 8 * (tag / tasks.size), 8)
    :one_block | :chain | :own_crowd | :urgent_chain | :urgent_crowd => (0, 8)
    :borrowers => if is_last { (0, 8 * depth) } else { (8 * which, 8) }
    :overlaps | :urgent_overlaps => (8 * rng.below(10_000), 8 + 8 * rng.below(16))
  }

  Request { task: tasks[which], operation, sector, sectors, tag }
}

// Submits `depth` requests and drains them, until there have been `count`. It panics unless each
// one completes exactly once.
pub fn time(load: Load, depth: Int, count: Int) -> Duration {
  var scheduler = Scheduler.new(drive), rng = random.new(1), now = 0s
  var is_done = List.filled(count, false)
  task_count = if load is :many_tasks | :borrowers { depth } else { 4 }
  tasks = List.filled_by(task_count, task => scheduler.add_task(class_of(load, task)))

  start = Clock.monotonic()
  for first in 0..count by depth {
    for tag in first..first + depth {
      scheduler.submit(now, make_request(load, tasks, tag, depth, edit rng))
    }

    loop {
      match scheduler.dispatch(now) {
        :run(command) => {
          now += 5ms
          for done in scheduler.complete(now, command) {
            if replace(edit is_done[done.request.tag], true) { panic("a request completed twice") }
          }
        }
        :wait(until) => now = until
        :busy => panic("every command has completed")
        :idle => break
      }
    }
  }

  elapsed = Clock.monotonic() - start
  if is_done.has(false) { panic("a request never completed") }
  elapsed
}
