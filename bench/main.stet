// Times formulas on grids of 16 million cells beside hand-written loops, and checks that they
// agree. It has to be built to be worth timing.

import formulas { Cell, Formula, Inputs, choose, input }
import random
import ./timing { Disagreement, best_time }

const cell_count = 16_000_000
const runs = 5

fn nanos_per_cell(time: Duration) -> Text {
  (time.float_seconds() * 1e9 / F64(cell_count)).to_fixed(2).pad_start(8)
}

// `by_hand` is given a cell's place, its row and its column.
fn compare<T: Cell + Addable>(
  name: Str,
  formula: Formula<T>,
  inputs: Inputs,
  by_hand: fn(Int, Int, Int) -> T,
) {
  shape = formula.plan(inputs).shape
  var out = List<T>.filled(cell_count, 0), expected = List<T>.filled(cell_count, 0)
  packaged = best_time(runs, () => formula.evaluate_into(inputs, shape, edit out))
  plain = best_time(runs, () => {
    (rows, columns) = (shape[0], shape[1])
    for row in 0..rows {
      for column in 0..columns {
        at = row * columns + column
        expected[at] = by_hand(at, row, column)
      }
    }
  })

  if out != expected { fail Disagreement { name } }
  Console.print("{name.pad_end(32)}{nanos_per_cell(packaged)}{nanos_per_cell(plain)}")
}

fn main() {
  var rng = random.new(1)
  a = List.filled_by(cell_count, _ => rng.below(2000) - 1000)
  b = List.filled_by(cell_count, _ => rng.below(20) - 10)
  x = a.map(F64)
  pixels = a.map(n => u8(n & 255))

  var inputs = Inputs()
  inputs.set("a", [4000, 4000], a)
  inputs.set("b", [4000, 4000], b)
  inputs.set("x", [4000, 4000], x)
  inputs.set("pixels", [4000, 4000], pixels)
  inputs.set("gain", [4000], b[..4000])
  inputs.set("tall", [cell_count / 4, 4], a)
  inputs.set("short row", [4], b[..4])
  inputs.set("long column", [cell_count / 4, 1], b[..cell_count / 4])
  (fa, fb, fx, gain) = (input<Int>("a"), input<Int>("b"), input<F64>("x"), input<Int>("gain"))

  Console.print("{"ns for each cell".pad_end(32)} formula by hand")
  compare(
    "clamped difference times gain",
    fa.minus(fb).clamp(0, 255).times(gain),
    inputs,
    (i, _, column) => (a[i] - b[i]).clamp(0, 255) * b[column],
  )
  compare(
    "bytes times gain",
    input<Int>("pixels").times(gain),
    inputs,
    (i, _, column) => Int(pixels[i]) * b[column],
  )
  compare(
    "guarded division",
    choose(fb.equal_to(0), 0, fa.divided_by(fb)),
    inputs,
    (i, _, _) => if b[i] == 0 { 0 } else { a[i] / b[i] },
  )
  compare(
    "guarded square root",
    choose(fx.less_than(0.0), 0.0, fx.sqrt()),
    inputs,
    (i, _, _) => if x[i] < 0.0 { 0.0 } else { x[i].sqrt() },
  )
  compare(
    "integer polynomial",
    fa.times(3).plus(5).times(fa).minus(7).times(fa).plus(1),
    inputs,
    (i, _, _) => ((a[i] * 3 + 5) * a[i] - 7) * a[i] + 1,
  )
  compare(
    "float polynomial",
    fx.times(3.0).plus(5.0).times(fx).minus(7.0).times(fx).plus(1.0),
    inputs,
    (i, _, _) => ((x[i] * 3.0 + 5.0) * x[i] - 7.0) * x[i] + 1.0,
  )
  compare(
    "a row of four",
    input<Int>("tall").plus(input<Int>("short row")),
    inputs,
    (i, _, column) => a[i] + b[column],
  )
  compare(
    "a column over rows of four",
    input<Int>("tall").plus(input<Int>("long column")),
    inputs,
    (i, row, _) => a[i] + b[row],
  )
}
