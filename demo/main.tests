test "a row shows a task's share and delays" {
  totals = diskturns.Totals {
    sectors: 120_000,
    max_delay: 20ms,
    turns: 3,
    wasted_turns: 2,
    waits: 1,
  }

  results = Results {
    totals,
    sector_share: 0.25,
    time_share: 0.5,
    mean_delay: 1_500us,
    is_sequential: true,
    pause: none,
  }

  expect row(:copier, results).join("|") == "copier|1.0|25.0%|50.0%|1.5 ms|20.0 ms|3|2|1"
}
