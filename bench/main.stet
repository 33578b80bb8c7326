// Times a million requests of each load, with queues of growing depth.
import unicode
import ./loads { Load }

const total = 1_000_000
const depths = [100, 10_000, total]

fn main() {
  var rows: List<List<Text>> = [["ns per request, at a depth of"]]
  for depth in depths { rows[0].push(depth.with_commas()) }
  for load in Load.all { rows.push(row(load)) }
  Console.print(unicode.format_table(rows, [:left, :right, :right, :right]))
}

fn row(load: Load) -> List<Text> {
  var cells: List<Text> = [load.title]
  for depth in depths {
    cells.push("{loads.time(load, depth, total).micros() * 1000 / total}")
  }

  cells
}
