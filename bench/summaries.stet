// Times summaries of 48 million cells along various axes, beside making the full result and looping
// over it, and checks that they agree. It has to be built to be worth timing.

import formulas { Axes, Cell, Formula, Inputs, Numeric, Summary, count, input }
import random
import ./timing { Disagreement, best_time }

const cell_count = 48_000_000
const runs = 3

// Every grid has four axes here, so that one loop by hand suits them all.
data Case { shape: List<Int>, axes: List<Int> }

const cases: List<Case> = [
  Case { shape: [1, 16, 1000, 3000], axes: [0, 1, 2, 3] },
  Case { shape: [1, 16, 1000, 3000], axes: [1] },
  Case { shape: [1, 16, 1000, 3000], axes: [2] },
  Case { shape: [1, 16, 1000, 3000], axes: [3] },
  Case { shape: [1, 16, 1000, 3000], axes: [1, 2] },
  Case { shape: [1, 16, 1000, 3000], axes: [] },
  Case { shape: [1, 1, 1200, 40_000], axes: [2] },
  Case { shape: [1, 1, 2, 24_000_000], axes: [2] },
  Case { shape: [1, 1, 24_000_000, 2], axes: [2] },
  Case { shape: [1, 1, 24_000_000, 2], axes: [3] },
  Case { shape: [1, 1, 480_000, 100], axes: [2] },
  Case { shape: [1, 1, 480_000, 100], axes: [3] },
  Case { shape: [1, 1, 1_500_000, 32], axes: [3] },
  Case { shape: [1, 1, 3_000_000, 16], axes: [3] },
  Case { shape: [1, 1, 3_200_000, 15], axes: [3] },
  Case { shape: [1, 25_000, 20, 96], axes: [1, 3] },
  Case { shape: [1, 46_875, 32, 32], axes: [2] },
  Case { shape: [1, 4000, 4000, 3], axes: [1, 3] },
  Case { shape: [1500, 4, 2000, 4], axes: [1, 3] },
  Case { shape: [6_000_000, 2, 2, 2], axes: [0, 2] },
]

fn Case.name(self) -> Text { "{@shape} along {@axes}" }

fn by_hand<T: Cell, R: Numeric>(cells: [T], case: Case, first: R, add: fn(R, T) -> R) -> List<R> {
  shape = case.shape
  own = List.filled_by(4, axis => if case.axes.has(axis) { 1 } else { shape[axis] })
  steps = own.map(extent => Int(extent > 1))
  var out = List.filled(own[0] * own[1] * own[2] * own[3], first), at = 0
  for a in 0..shape[0] {
    for b in 0..shape[1] {
      for c in 0..shape[2] {
        group = ((a * steps[0] * own[1] + b * steps[1]) * own[2] + c * steps[2]) * own[3]
        row = cells[at..at + shape[3]]
        at += row.size
        if steps[3] == 0 {
          var total = out[group]
          for cell in row { total = add(total, cell) }
          out[group] = total
        } else {
          edit totals = out[group..group + row.size]
          for i, cell in row { totals[i] = add(totals[i], cell) }
        }
      }
    }
  }

  out
}

fn compare<T: Cell, R: Numeric + Equal>(
  summary: Summary<R>,
  formula: Formula<T>,
  inputs: Inputs,
  case: Case,
  first: R,
  add: fn(R, T) -> R,
) -> Text {
  direct = best_time(runs, () => { _ = summary.evaluate(inputs) })
  var expected = List<R>()
  looped = best_time(runs, () => {
    expected = by_hand(formula.evaluate(inputs).cells, case, first, add)
  })

  if summary.evaluate(inputs).cells != expected { fail Disagreement { name: case.name() } }
  "{direct.ms()}".pad_start(8) + "{looped.ms()}".pad_start(5)
}

fn main() {
  var rng = random.new(1)
  readings = List.filled_by(cell_count, _ => u16(rng.below(4096)))

  titles = ["integer sum", "float sum", "filtered max", "count"].map(title => title.pad_start(13))
  Console.print("{"ms directly, and by a loop".pad_end(40)}{titles.join("")}")
  for case in cases {
    var inputs = Inputs()
    inputs.set("x", case.shape, readings)
    (x, axes, lowest) = (input<Int>("x"), Axes.along(case.axes), -F64.infinity())
    (signal, level) = (x.minus(100).times(3), x.to_float().times(0.25))
    (is_bright, is_valid) = (x.greater_than(3000), x.less_than(4000))
    peak = formulas.choose(is_valid, level, -1.0)
    times = [
      compare(signal.sum(axes), signal, inputs, case, 0, (sum, n) => sum + n),
      compare(level.sum(axes), level, inputs, case, 0.0, (sum, n) => sum + n),
      compare(level.maximum(axes, -1.0, is_valid), peak, inputs, case, lowest, (a, b) => max(a, b)),
      compare(count(is_bright, axes), is_bright, inputs, case, 0, (sum, b) => sum + Int(b)),
    ]
    Console.print("{case.name().pad_end(40)}{times.join("")}")
  }
}
