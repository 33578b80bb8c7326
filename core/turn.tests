// This drive moves 3,600 sectors in the time of one seek.
const drive = Drive { sectors: 1_000_000, seek_time: 12ms, sectors_per_second: 300_000 }

fn charge(sectors: Int, seeks: Size, held: Duration) -> Int {
  turn = Turn { task: 0, line: :ordinary, started: 1s, sectors, seeks }
  turn.charge(1s + held, drive, Settings { budget: 10_000, turn_limit: 100ms })
}

test charge {
  8, 0, 0s         => 8
  8, 1, 0s         => 10_000
  3_599, 1, 24ms   => 10_000
  3_600, 1, 24ms   => 3_600
  7_199, 2, 48ms   => 10_000
  7_200, 2, 48ms   => 7_200
  8, 0, 1us        => 8
  8, 0, 10_001us   => 1_001
  8, 0, 100ms      => 10_000
  8, 0, 1h         => 10_000
  12_000, 4, 200ms => 12_000
}
