const drive = Drive { sectors: 1 }

fn History.read_at(edit self, now: Duration, start: Int) {
  @note_read(now, Access { operation: :read, start, end: start + 8 }, drive, Settings {})
}

// Each read starts this far after the end of the one before.
fn is_sequential_with(gaps: [Int]) -> Bool {
  var history = History.new(drive, Settings {}), start = 1_000_000
  history.read_at(0s, start)
  for gap in gaps {
    start += 8 + gap
    history.read_at(0s, start)
  }

  history.is_sequential()
}

test is_sequential_with {
  [0, 0, 0, 0, 0]                         => false
  [0, 0, 0, 0, 0, 0]                      => true
  [128, 128, 128, 128, 128, 128]          => true
  [129, 129, 129, 129, 129, 129]          => false
  [-1, -1, -1, -1, -1, -1]                => true
  [-7, -7, -7, -7, -7, -7]                => true
  [-8, -8, -8, -8, -8, -8]                => false
  [0, 0, 0, 0, 0, 0, 0, 0, 999, 999]      => true
  [0, 0, 0, 0, 0, 0, 0, 0, 999, 999, 999] => false
  [999, 999, 999, 999, 0, 0, 0, 0, 0, 0]  => true
}

fn after_pauses(pauses: [Duration]) -> History {
  var history = History.new(drive, Settings {}), now = 0s
  history.read_at(now, 0)
  for pause in pauses {
    now += 5ms
    history.note_finished_reads(1, now)
    now += pause
    history.read_at(now, 0)
  }

  history
}

// By default, a wait lasts up to 8 ms and a seek takes 12.
fn pays_after(pauses: [Duration]) -> Bool { after_pauses(pauses).waiting_pays() }

test pays_after {
  []            => false
  [8ms]         => true
  [8_001us]     => false
  [4ms, 1h]     => false
  [3_999us, 1h] => true
  [0s, 0s, 0s, 0s, 0s, 0s, 1s, 1s, 1s, 1s, 1s] => false
  [1s, 1s, 1s, 1s, 1s, 1s, 1s, 1s, 1ms, 1ms, 1ms, 1ms] => true
}

test "the pause is the mean of the last eight" {
  expect after_pauses([]).pause() is none
  expect after_pauses([1ms, 3ms]).pause() == 2ms
  expect after_pauses([1h, 1ms, 1ms, 1ms, 1ms, 3ms, 3ms, 3ms, 3ms]).pause() == 2ms
}

test "a task isn't pausing while one of its reads is unfinished" {
  var history = History.new(drive, Settings {})
  history.read_at(0s, 0)
  history.read_at(0s, 8)
  history.note_finished_reads(1, 1ms)
  history.read_at(5ms, 16)
  expect history.pause() is none
}
