// Times a million requests of each load, with queues of growing depth.
import unicode
import ./cancels
import ./loads

const total = 1_000_000
const depths = [100, 10_000, total]

fn main() {
  var rows: List<List<Text>> = [["ns per request, at a depth of"]]
  for depth in depths { rows[0].push(depth.with_commas()) }
  for load in loads.Load.all {
    rows.push(row(load.title, depth => loads.time(load, depth, total)))
  }

  for load in cancels.Load.all {
    rows.push(row(load.title, depth => cancels.time(load, depth, total)))
  }

  Console.print(unicode.format_table(rows, [:left, :right, :right, :right]))
}

fn row<E>(title: Str, time: fn(Int) -> Duration fails E) -> List<Text> {
  var cells: List<Text> = [title]
  for depth in depths { cells.push("{time(depth).micros() * 1000 / total}") }
  cells
}
