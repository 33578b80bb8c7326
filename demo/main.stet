// Runs the video archive for a simulated minute, with waiting and without, and prints the results.
// Then it does the same for a player beside many indexers, as an ordinary task and as an urgent
// one.
import diskturns { Class, Results, Settings }
import unicode
import ./archive { Job, Outcome }

const length = 60s
const sector_bytes = 512
const indexers = 16

fn main() {
  print("Waiting for sequential readers", archive.simulate(Settings {}, length))
  print("Never waiting", archive.simulate(Settings { max_wait: 0s }, length))
  for class in Class.all {
    outcome = archive.simulate(Settings {}, length, archive.player_and_indexers(class, indexers))
    print("An {class.name} player beside {indexers} indexers", outcome)
  }
}

fn print(title: Str, outcome: Outcome) {
  sectors = outcome.results.sum(((_, results)) => results.totals.sectors)
  Console.print(
    "{title}: {speed(sectors)} MB/s, {outcome.seeks} seeks, {outcome.late_frames} late frames"
  )

  var rows: List<List<Text>> = [
    ["task", "MB/s", "sectors", "time", "mean delay", "max delay", "turns", "wasted", "waits"],
  ]

  for (job, results) in outcome.results { rows.push(row(job, results)) }
  Console.print(
    unicode.format_table(rows, [unicode.Align.left] + List.filled(8, unicode.Align.right))
  )
}

fn row(job: Job, results: Results) -> List<Text> {
  totals = results.totals
  [
    job.name,
    speed(totals.sectors),
    percent(results.sector_share),
    percent(results.time_share),
    results.mean_delay.map(delay => milliseconds(delay)) else "-",
    milliseconds(totals.max_delay),
    "{totals.turns}",
    "{totals.wasted_turns}",
    "{totals.waits}",
  ]
}

fn speed(sectors: i128) -> Text {
  (F64(sectors * sector_bytes) / 1e6 / length.float_seconds()).to_fixed(1)
}

fn percent(share: F64) -> Text { "{(100.0 * share).to_fixed(1)}%" }

fn milliseconds(time: Duration) -> Text { "{(1000.0 * time.float_seconds()).to_fixed(1)} ms" }
