// A video archive that plays footage while other tasks copy and index it. `simulate` is a whole
// driver for the scheduler.
import diskturns { Command, Completion, Operation, Request, Results, Scheduler, Settings, TaskId }
import random { Rng }
import ./disk { Disk, drive }

pub table Job | start: Int    | sectors: Int | pause: Duration {
  player      | 100_000_000   | 512          | 40ms   // It asks for a frame 25 times a second.
  copier      | 600_000_000   | 256          | 200us  // It reads, and writes 4 MiB at a time.
  indexer     | 1_300_000_000 | 128          | 500us  // It reads footage from start to end.
  searcher    | 0             | 8            | 100us  // It keeps 16 scattered reads going.
}

const copy_distance = 1_200_000_000
const reads_per_copy = 32
const searches_at_once = 16

// The player asks for each frame this long before it's shown.
pub const frame_buffer = 500ms

pub data Outcome { results: List<(Job, Results)>, seeks: Int, late_frames: Int }

// A job's next read. `count` is how many it has made before.
data Read { at: Duration, job: Job, count: Int }

type Archive {
  scheduler: Scheduler,
  tasks: List<TaskId>,  // There's one for each job, in order.
  reads: Heap<Read> = Heap(),
  rng: Rng = random.new(2),
  late_frames: Int = 0,
}

pub fn simulate(settings: Settings, length: Duration) -> Outcome {
  var archive = Archive.new(settings), disk = Disk.new(), now = 0s
  var running: Command? = none, wake_at: Duration? = none
  while now < length {
    if running is some(command) and wake_at == now {
      for done in archive.scheduler.complete(now, command) { archive.finish(now, done) }
      running = none
    }

    archive.submit_due(now)
    match archive.scheduler.dispatch(now) {
      :run(command) => (running, wake_at) = (command, now + disk.run(command))
      :wait(until) => wake_at = until
      :busy => {}
      :idle => wake_at = none
    }

    next_read = archive.reads.peek()?.at else panic("the player always has another frame")
    now = min(next_read, wake_at else next_read)
  }

  results = Job.all.map(job => (job, archive.scheduler.results(archive.tasks[Int(job)])))
  Outcome { results, seeks: disk.seeks, late_frames: archive.late_frames }
}

fn Archive.new(settings: Settings) -> Archive {
  var scheduler = Scheduler.new(drive, settings)
  tasks = Job.all.map(_ => scheduler.add_task())
  var archive = Archive { scheduler, tasks }
  for job in Job.all {
    for _ in 0..if job is :searcher { searches_at_once } else { 1 } { archive.plan(0s, job, 0) }
  }

  archive
}

fn Archive.plan(edit self, at: Duration, job: Job, count: Int) {
  @reads.push(Read { at, job, count }, is_sooner)
}

fn is_sooner(a: Read, b: Read) -> Bool { a.at < b.at }

fn Archive.submit_due(edit self, now: Duration) {
  while @reads.peek() is some(next) and next.at <= now {
    (job, count) = (next.job, next.count)
    @reads.pop(is_sooner)
    block = if job is :searcher { @rng.below(drive.sectors / job.sectors) } else { count }
    @submit(now, job, :read, job.start + block * job.sectors, count)

    // The player keeps to its frame rate, whether or not the last frame has come.
    if job is :player { @plan(now + job.pause, job, count + 1) }
    if job is :copier and count > 0 and count % reads_per_copy == 0 {
      for copied in count - reads_per_copy..count {
        @submit(now, job, :write, job.start + copy_distance + copied * job.sectors, copied)
      }
    }
  }
}

fn Archive.submit(edit self, now: Duration, job: Job, operation: Operation, sector: Int, tag: Int) {
  request = Request { task: @tasks[Int(job)], operation, sector, sectors: job.sectors, tag }
  @scheduler.submit(now, request)
}

fn Archive.finish(edit self, now: Duration, done: Completion) {
  job = Job.all[@tasks.find(done.request.task) else panic("each task has a job")]
  if job is :player {
    @late_frames += Int(done.delay > frame_buffer)
  } else if done.request.operation is :read {
    @plan(now + job.pause, job, done.request.tag + 1)
  }
}
