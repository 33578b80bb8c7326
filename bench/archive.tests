import diskturns { uses_index, uses_locks }

// Only a change of policy or of the load may change this digest.
test "the busy archive gets the answers that were recorded" {
  expect run(30_000) == -88682636179005579
}

// They'd give the same answers, but more than double its time.
test "the busy archive doesn't fall back on the locks or the index" {
  set_time_limit(120s)
  var archive = Archive { scheduler: Scheduler.new(drive), limit: 200_000 }
  archive.add_clients()
  while archive.completed < archive.limit {
    archive.drive_disk()
    expect not uses_locks(archive.scheduler) and not uses_index(archive.scheduler)
  }
}
