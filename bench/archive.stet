// A busy video archive, in which 64 tasks keep about 5,000 requests unfinished.
import diskturns { Command, Completion, Drive, Operation, Request, Results, Scheduler, TaskId }
import random { Rng }

const drive = Drive { sectors: 2_000_000_000 }

table Job  | tasks: Int | sectors: Int | depth: Int {
  recorder | 4          | 8            | 256
  player   | 16         | 512          | 8
  copier   | 16         | 256          | 128
  indexer  | 16         | 128          | 1
  searcher | 12         | 8            | 128
}

const indexer_pause = 500us
const catalog_blocks = 10_000  // The catalog is at the start of the disk.
const footage_start = 1_000_000
const footage_sectors = 900_000_000
const copy_distance = 1_000_000_000
const requests_per_review = 10_000

// A reader that follows a recorder stays within this many sectors of its latest write.
const max_lag = 2_048

// A request's tag is its client's place in the list, where the recorders come first.
type Client {
  job: Job,
  task: TaskId,
  next: Int,       // Where its next request in order starts.
  recorder: Int?,  // The client whose footage it reads as soon as that's submitted.
  unfinished: Int = 0,
  is_leaving: Bool = false,
}

data Alarm { at: Duration, client: Int }

type Archive {
  scheduler: Scheduler,
  limit: Int,
  clients: List<Client> = [],
  alarms: Deque<Alarm> = Deque(),  // All pauses are equally long, so these are in order.
  rng: Rng = random.new(1),
  now: Duration = 0s,
  head: Int = 0,
  submitted: Int = 0,
  completed: Int = 0,
  reviews: Int = 0,
  digest: Int = 0,
}

// Runs this many requests, and returns a digest of the scheduler's answers.
pub fn run(requests: Int) -> Int {
  var archive = Archive { scheduler: Scheduler.new(drive), limit: requests }
  archive.add_clients()
  while archive.completed < requests {
    archive.drive_disk()
    if archive.completed >= (archive.reviews + 1) * requests_per_review { archive.review() }
  }

  archive.digest
}

fn Archive.add_clients(edit self) {
  for job in Job.all {
    for n in 0..job.tasks {
      follows = job is :player | :copier | :indexer and n < job.tasks / 4
      recorder = if follows { n } else { none }
      @clients.push(Client { job, task: @scheduler.add_task(), next: 0, recorder })
      @start(@clients.size - 1)
    }
  }
}

fn Archive.start(edit self, at: Int) {
  @clients[at].next = footage_start + 8 * @rng.below(footage_sectors / 8)
  for _ in 0..@clients[at].job.depth { @submit_next(at) }
}

// Reads every task's results, and has one of the tasks make way for a new one.
fn Archive.review(edit self) {
  for at in 0..@clients.size { @note_results(@scheduler.results(@clients[at].task)) }
  @clients[@reviews % @clients.size].is_leaving = true
  @reviews += 1
}

fn Archive.replace(edit self, at: Int) {
  @note_results(@scheduler.remove_task(@now, @clients[at].task))
  @clients[at].task = @scheduler.add_task()
  @clients[at].is_leaving = false
  @start(at)
}

fn Archive.drive_disk(edit self) {
  match @scheduler.dispatch(@now) {
    :run(command) => {
      finish = @now + @time_for(command)
      while @wake_one(finish) {}
      @now = finish
      for done in @scheduler.complete(finish, command) { @finish(done) }
    }
    :wait(until) => if not @wake_one(until) { @now = until }
    :idle => if not @wake_one(@now + indexer_pause) { panic("a request never completed") }
    :busy => panic("every command has completed")
  }
}

// A seek takes from 4 to 20 ms, and the disk moves 300,000 sectors a second.
fn Archive.time_for(edit self, command: Command) -> Duration {
  distance = (command.sector - @head).abs()
  @head = command.sector + command.sectors
  seek = if distance == 0 { 0 } else { 4_000 + distance / 125_000 }
  (seek + command.sectors * 10 / 3) * 1us
}

// Ends the next indexer's pause, if that's due by this time.
fn Archive.wake_one(edit self, time: Duration) -> Bool {
  alarm = copy @alarms.first() else return false
  if alarm.at > time { return false }
  @alarms.pop_front()
  @now = alarm.at
  @submit_next(alarm.client)
  true
}

fn Archive.finish(edit self, done: Completion) {
  request = done.request
  @note(request.sector +% done.delay.micros())
  @completed += 1
  edit client = @clients[request.tag]
  client.unfinished -= 1
  if client.job is :copier and request.operation is :read {
    @submit(request.tag, :write, request.sector + copy_distance)
  } else if client.is_leaving {
    if client.unfinished == 0 { @replace(request.tag) }
  } else if client.job is :indexer {
    @alarms.push_back(Alarm { at: @now + indexer_pause, client: request.tag })
  } else {
    @submit_next(request.tag)
  }
}

fn Archive.submit_next(edit self, at: Int) {
  job = @clients[at].job
  sector = if job is :recorder | :searcher and @rng.below(10) == 0 {
    8 * @rng.below(catalog_blocks)
  } else if job is :searcher {
    8 * @rng.below(drive.sectors / 8)
  } else {
    @next_in_order(at)
  }

  @submit(at, if job is :recorder { :write } else { :read }, sector)
}

fn Archive.next_in_order(edit self, at: Int) -> Int {
  sectors = @clients[at].job.sectors
  var sector = @clients[at].next
  if @clients[at].recorder is some(recorder) {
    recorded = @clients[recorder].next
    sector = sector.clamp(recorded - max_lag, recorded - sectors)
  }

  @clients[at].next = sector + sectors
  sector
}

fn Archive.submit(edit self, at: Int, operation: Operation, sector: Int) {
  if @submitted == @limit { return }
  @submitted += 1
  edit client = @clients[at]
  client.unfinished += 1
  request = Request { task: client.task, operation, sector, sectors: client.job.sectors, tag: at }
  @scheduler.submit(@now, request)
}

fn Archive.note(edit self, value: Int) { @digest = @digest *% 31 +% value }

fn Archive.note_results(edit self, results: Results) {
  totals = results.totals
  @note(totals.requests + totals.commands + totals.turns + totals.wasted_turns + totals.waits)
  @note(Int(totals.sectors + totals.charged + totals.delay_micros))
  @note((totals.time_waited + totals.disk_time + totals.max_delay).micros())
  @note(((results.mean_delay else 0s) + (results.pause else 0s)).micros())
  @note((1e9 * (results.sector_share + results.time_share)).to_int() else panic("it's a share"))
  @note(Int(results.is_sequential))
}
