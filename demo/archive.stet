// A video archive that plays footage while other tasks copy and index it. `simulate` is a whole
// driver for the scheduler.
import diskturns {
  Class, Command, Completion, Operation, Request, Results, Scheduler, Settings, TaskId,
}
import random { Rng }
import ./disk { Disk, drive }

pub table Job | start: Int    | sectors: Int | pause: Duration {
  player      | 100_000_000   | 512          | 40ms   // It asks for a frame 25 times a second.
  copier      | 600_000_000   | 256          | 200us  // It reads, and writes 4 MiB at a time.
  indexer     | 1_300_000_000 | 128          | 500us  // It reads footage from start to end.
  searcher    | 0             | 8            | 100us  // It keeps 16 scattered reads going.
}

const copy_distance = 1_200_000_000
const reads_per_copy = 32
const searches_at_once = 16
const footage_sectors = 40_000_000

// The player asks for each frame this long before it's shown.
pub const frame_buffer = 500ms

// One task of the archive.
pub data Worker { job: Job, start: Int, class: Class = :ordinary }

pub fn one_of_each() -> List<Worker> { Job.all.map(job => Worker { job, start: job.start }) }

// Each indexer has its own footage.
pub fn player_and_indexers(class: Class, indexers: Size) -> List<Worker> {
  [Worker { job: :player, start: Job.player.start, class }] + List.filled_by(indexers, n => Worker {
    job: :indexer,
    start: Job.indexer.start + n * footage_sectors,
  })
}

// The results are in the order of the workers.
pub data Outcome { results: List<(Job, Results)>, seeks: Int, late_frames: Int }

// A worker's next read. `count` is how many it has made before.
data Read { at: Duration, worker: Size, count: Int }

type Archive {
  scheduler: Scheduler,
  workers: List<Worker>,
  tasks: List<TaskId>,  // There's one for each worker, in order.
  reads: Heap<Read> = Heap(),
  rng: Rng = random.new(2),
  late_frames: Int = 0,
}

pub fn simulate(
  settings: Settings,
  length: Duration,
  workers: List<Worker> = one_of_each(),
) -> Outcome {
  var archive = Archive.new(settings, workers), disk = Disk.new(), now = 0s
  var running: Command? = none, wake_at: Duration? = none
  while now < length {
    if running is some(command) and wake_at == now {
      for done in archive.scheduler.complete(now, command) { archive.finish(now, done) }
      running = none
    }

    archive.submit_due(now)
    match archive.scheduler.dispatch(now) {
      :run(command) => (running, wake_at) = (command, now + disk.run(command))
      :wait(until) => wake_at = until
      :busy => {}
      :idle => wake_at = none
    }

    next_read = archive.reads.peek()?.at else panic("the player always has another frame")
    now = min(next_read, wake_at else next_read)
  }

  results = List.filled_by(
    workers.size,
    at => (workers[at].job, archive.scheduler.results(archive.tasks[at])),
  )
  Outcome { results, seeks: disk.seeks, late_frames: archive.late_frames }
}

fn Archive.new(settings: Settings, workers: [Worker]) -> Archive {
  var scheduler = Scheduler.new(drive, settings)
  tasks = workers.map(worker => scheduler.add_task(worker.class))
  var archive = Archive { scheduler, workers, tasks }
  for at, worker in workers {
    for _ in 0..if worker.job is :searcher { searches_at_once } else { 1 } {
      archive.plan(0s, at, 0)
    }
  }

  archive
}

fn Archive.plan(edit self, at: Duration, worker: Size, count: Int) {
  @reads.push(Read { at, worker, count }, is_sooner)
}

fn is_sooner(a: Read, b: Read) -> Bool { a.at < b.at }

fn Archive.submit_due(edit self, now: Duration) {
  while @reads.peek() is some(next) and next.at <= now {
    (worker, count) = (next.worker, next.count)
    Worker { job, start, .. } = @workers[worker]
    @reads.pop(is_sooner)
    block = if job is :searcher { @rng.below(drive.sectors / job.sectors) } else { count }
    @submit(now, worker, :read, start + block * job.sectors, count)

    // The player keeps to its frame rate, whether or not the last frame has come.
    if job is :player { @plan(now + job.pause, worker, count + 1) }
    if job is :copier and count > 0 and count % reads_per_copy == 0 {
      for copied in count - reads_per_copy..count {
        @submit(now, worker, :write, start + copy_distance + copied * job.sectors, copied)
      }
    }
  }
}

fn Archive.submit(
  edit self,
  now: Duration,
  worker: Size,
  operation: Operation,
  sector: Int,
  tag: Int,
) {
  sectors = @workers[worker].job.sectors
  request = Request { task: @tasks[worker], operation, sector, sectors, tag }
  @scheduler.submit(now, request)
}

fn Archive.finish(edit self, now: Duration, done: Completion) {
  worker = @tasks.find(done.request.task) else panic("each task is a worker's")
  job = @workers[worker].job
  if job is :player {
    @late_frames += Int(done.delay > frame_buffer)
  } else if done.request.operation is :read {
    @plan(now + job.pause, worker, done.request.tag + 1)
  }
}
