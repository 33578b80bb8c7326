fn Outcome.of(self, job: Job) -> Results { @results[Int(job)].1 }

test "the footage plays on time, and waiting makes the copy and the index much faster" {
  waiting = simulate(Settings {}, 10s)
  eager = simulate(Settings { max_wait: 0s }, 10s)
  expect waiting.late_frames == 0 and waiting.of(:player).totals.requests >= 245
  expect waiting.seeks < eager.seeks
  for job in [Job.copier, :indexer] {
    expect waiting.of(job).totals.sectors > 3 * eager.of(job).totals.sectors
  }
}

test "the scheduler learns which tasks are sequential, and the searcher pays for its seeks" {
  outcome = simulate(Settings {}, 10s)
  expect outcome.of(:indexer).is_sequential and outcome.of(:indexer).pause == Job.indexer.pause

  searcher = outcome.of(:searcher)
  expect not searcher.is_sequential and searcher.totals.waits == 0
  expect searcher.totals.charged == searcher.totals.turns * Settings {}.budget
  expect 0.2 < searcher.time_share < 0.35
}

test "beside sixteen indexers, only an urgent player keeps up, and they all still get on" {
  ordinary = simulate(Settings {}, 10s, player_and_indexers(:ordinary, 16))
  expect ordinary.late_frames > 100

  urgent = simulate(Settings {}, 10s, player_and_indexers(:urgent, 16))
  expect urgent.late_frames == 0 and urgent.of(:player).totals.requests >= 245
  expect urgent.results[1..].all(((_, results)) => results.sector_share > 0.03)
}
