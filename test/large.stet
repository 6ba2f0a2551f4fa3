// Runs the package at full size, on real vectors and threads, which the other tests don't use.

import formulas { CellError, Formula, Inputs, both, choose, constant, input, opposite }
import random
import ./helpers/checks { check }

const rows = 2001
const columns = 2003

// Each row's numbers have their own width, so some blocks are small enough for the quick kernels.
fn mixed_grid(seed: Int) -> List<Int> {
  var rng = random.new(seed)
  List.filled_by(rows * columns, at => {
    limit = 1 << (1 + (at / columns * seed) % 61)
    rng.below(2 * limit) - limit
  })
}

fn check_cells(what: Str, formula: Formula<Int>, inputs: Inputs, plain: fn(Int) -> Int) {
  result = formula.evaluate(inputs)
  check(result.shape == [rows, columns], "the shape of {what}")
  check(result.cells.size.all_below(at => result.cells[at] == plain(at)), what)
}

fn check_grids() {
  (xs, ys) = (mixed_grid(1), mixed_grid(7))
  gains = List.filled_by(columns, column => i16(column - 1000))
  var inputs = Inputs()
  inputs.set("x", [rows, columns], xs)
  inputs.set("y", [rows, columns], ys)
  inputs.set("gain", [columns], gains)
  (x, y) = (input<Int>("x"), input<Int>("y"))

  signal = x.minus(y).clamp(-999, 999).times(input<Int>("gain"))
  check_cells(
    "the signal",
    signal,
    inputs,
    at => (xs[at] - ys[at]).clamp(-999, 999) * gains[at % columns],
  )

  parts = choose(y.equal_to(0), x.negated(), x.divided_by(y).minus(x.remainder(y).abs()))
  check_cells("division", parts, inputs, at => if ys[at] == 0 {
    -xs[at]
  } else {
    xs[at] / ys[at] - (xs[at] % ys[at]).abs()
  })

  micros = x.remainder(1 << 41).times(1000).plus(y.divided_by(1 << 20)).remainder(86_400_000_000)
  check_cells(
    "constant divisors",
    micros,
    inputs,
    at => (xs[at] % (1 << 41) * 1000 + ys[at] / (1 << 20)) % 86_400_000_000,
  )

  is_safe = x.to_float().times(y.to_float()).abs().less_than(9e18)
  check_cells("products", choose(is_safe, x.times(y), 0), inputs, at => {
    if (F64(xs[at]) * F64(ys[at])).abs() < 9e18 { xs[at] * ys[at] } else { 0 }
  })

  root = choose(x.at_least(0), x.to_float().sqrt().to_int(), -1)
  check_cells("roots", root, inputs, at => if xs[at] >= 0 { Int(F64(xs[at]).sqrt()) } else { -1 })

  // Many cores find overflows, and the first in the grid is the one that's reported.
  var first = 0
  while xs[first].checked_mul(ys[first]) is not none { first += 1 }
  _ = x.times(y).evaluate(inputs) catch CellError(error) {
    check(error.position == [first / columns, first % columns], "the first overflow")
    return
  }

  check(false, "an overflow was missed")
}

// The row's and the column's subformulas are computed in advance, and the NaNs and the unchosen
// roots send some blocks down the careful path.
fn check_floats() {
  var rng = random.new(3)
  field = List.filled_by(rows * columns, _ => if rng.below(500) == 0 {
    F32.nan()
  } else {
    F32(rng.float() - 0.2)
  })

  mask = List.filled_by(rows * columns, _ => rng.below(4) > 0)
  line = List.filled_by(columns, _ => rng.float())
  var inputs = Inputs()
  inputs.set("field", [rows, columns], field)
  inputs.set("mask", [rows, columns], mask)
  inputs.set("across", [columns], line)
  inputs.set("down", [rows, 1], line[..rows])

  x = input<F64>("field")
  factor = constant(1.0).divided_by(input<F64>("across").plus(1.0))
  corrected = x.sqrt().times(factor).minus(input<F64>("down").times(9.81).sqrt())
  is_usable = both(input<Bool>("mask"), opposite(x.less_than(0.0)))
  cells = choose(is_usable, corrected, -1.0).evaluate(inputs).cells
  for at, cell in cells {
    plain = F64(field[at]).sqrt() * (1.0 / (line[at % columns] + 1.0))
      - (line[at / columns] * 9.81).sqrt()
    check(
      cell.bits() == (if mask[at] and not field[at] < 0.0 { plain } else { -1.0 }).bits(),
      "floats",
    )
  }
}

// These are long enough to be looked up in tables, for all 65,536 keys of each type.
fn check_tables() {
  words = List.filled_by(rows * columns, at => u16.wrap(at * 40_503))
  signed = words.map(i16.wrap)
  var inputs = Inputs()
  inputs.set("words", [rows, columns], words)
  inputs.set("signed", [rows, columns], signed)
  for name in ["words", "signed"] {
    x = input<Int>(name)
    key = if name == "words" { words.map(Int) } else { signed.map(Int) }
    small = x.times(7000).divided_by(x.abs().plus(3))
    check_cells(
      "a table of small numbers",
      small,
      inputs,
      at => key[at] * 7000 / (key[at].abs() + 3),
    )
    large = x.times(x).times(x).divided_by(x.abs().plus(7))
    check_cells(
      "a table of large numbers",
      large,
      inputs,
      at => key[at].pow(3) / (key[at].abs() + 7),
    )

    roots = x.abs().to_float().sqrt().evaluate(inputs).cells
    check(roots == key.map(n => F64(n.abs()).sqrt()), "a table of floats")
    check(
      small.less_than(6990).evaluate(inputs).cells == key.map(n => n * 7000 / (n.abs() + 3) < 6990),
      "a table of tests",
    )
  }
}

// Building or planning this would never finish if it were quadratic, and it's too deep to recurse.
fn check_deep_formula() {
  var inputs = Inputs(), total = input<Int>("start")
  inputs.set("start", [2], [0, 1])
  for n in 1..=200_000 {
    total = if n % 2 == 0 { total.plus(n) } else { constant(n).plus(total) }
  }

  check(total.plan(inputs).buffer_count == 2, "a chain's buffers")
  check(total.evaluate(inputs).cells == [20_000_100_000, 20_000_100_001], "a chain's sum")
}

fn main() {
  check_grids()
  check_floats()
  check_tables()
  check_deep_formula()
}
