// Summarizes large grids on real vectors and threads, and again under a limit on the heap. Work
// that's under a limit runs on one core, and has to give the same bits.

import formulas {
  Axes, CellError, GroupError, Inputs, Numeric, Summary, both, choose, constant, count, input,
}
import random
import ./helpers/checks { check, kb, under_heap_limit }

// What one core takes for a short formula, with the heap's rounding.
const one_core = 400 * kb

// What a small result takes besides, for each job's totals.
const with_pieces = one_core + 2000 * kb

// Panics unless the summary takes at most `allowance` bytes beside its inputs and its output.
fn summarized<T: Numeric + Equal>(
  what: Str,
  summary: Summary<T>,
  inputs: Inputs,
  allowance: Int,
) -> List<T> {
  cells = summary.evaluate(inputs).cells
  limit = 8 * cells.size + allowance
  is_same = under_heap_limit(what, limit, () => summary.evaluate(inputs).cells == cells)
  check(is_same, "{what}, on one core")
  cells
}

fn check_tenths() {
  cells = List.filled(20_000_000, 0.1)
  var inputs = Inputs()
  inputs.set("x", [10_000_000, 2], cells)
  sums = summarized("tenths", input<F64>("x").sum(:along([0])), inputs, one_core)
  check(sums.size == 2 and sums.all(sum => (sum - 1e6).abs() <= 1e-6), "tenths")

  // Each of these is added to its group by itself.
  inputs.set("x", [10_000_000, 1], cells[..10_000_000])
  inputs.set("wide", [128], cells[..128])
  wide = input<F64>("x").min(input<F64>("wide")).mean(:along([0]), 0.0)
  means = summarized("a mean of tenths", wide, inputs, with_pieces)
  check(means.all(mean => (mean - 0.1).abs() <= 1e-13), "a mean of tenths")
}

fn check_row_by_column() {
  line = List.filled_by(20_000, at => at + 1)
  var inputs = Inputs()
  inputs.set("column", [20_000, 1], line)
  inputs.set("row", [10_000], line[..10_000])
  product = input<Int>("column").times(input<Int>("row"))
  total = summarized("a row by a column", product.sum(:all), inputs, one_core)
  check(total == [10_001_500_050_000_000], "a row by a column")

  sums = summarized("each column", product.sum(:along([0])), inputs, with_pieces)
  check(sums == line[..10_000].map(n => n * 200_010_000), "each column")
}

// A filtered mean of floats keeps the most for each group.
fn check_growing_result() {
  for (rows, columns) in [(8000, 4096), (1000, 32_768), (500, 70_000), (4, 8_000_000)] {
    (column, row) = (List.filled_by(rows, F64), List.filled_by(columns, F64))
    var inputs = Inputs()
    inputs.set("column", [rows, 1], column)
    inputs.set("row", [columns], row)
    x = input<F64>("column")
    mean = x.plus(input<F64>("row")).mean(:along([0]), 0.0, x.less_than(3.0))
    allowance = if columns > 65_536 { one_core } else { with_pieces }
    means = summarized("{columns} means", mean, inputs, allowance)
    check(means == row.map(n => n + 1.0), "{columns} means")
  }
}

// These sums cancel, so their last bits depend on the order of the additions.
fn check_noise() {
  var rng = random.new(1)
  cells = List.filled_by(6 * 700 * 900, _ => (rng.float() - 0.5) * F64(1 << rng.below(40)))
  var inputs = Inputs()
  inputs.set("x", [6, 700, 900], cells)
  for chosen in 0..8 {
    axes = Axes.along([0, 1, 2].filter(axis => ((chosen >> axis) & 1) == 1))
    _ = summarized("noise along {axes}", input<F64>("x").sum(axes), inputs, with_pieces)
  }
}

// More cells are true than 32 bits can count, and their sum passes 2^64 many times on its way to 0.
fn check_billions() {
  side = 70_000
  signs = List.filled_by(side, at => if at < side / 2 { 1 } else { -1 })
  var inputs = Inputs()
  inputs.set("column", [side, 1], signs)
  inputs.set("row", [side], signs)
  (column, is_any) = (input<Int>("column"), input<Int>("row").not_equal_to(0))
  is_signed = both(is_any, column.not_equal_to(0))
  check(count(is_signed, :all).evaluate(inputs).cells == [side * side], "a count")
  huge = choose(is_any, column.times(Int.max_value()), 0)
  check(huge.sum(:all).evaluate(inputs).cells == [0], "a sum that cancels")
}

// Every group overflows, and the cores find bad cells in many strips.
fn check_errors() {
  (rows, columns) = (40, 100_000)
  var divisors = List.filled(rows * columns, u8(1))
  for row in 7..rows { divisors[row * columns + columns - 1 - row * 2400] = 0 }
  var inputs = Inputs()
  inputs.set("divisor", [rows, columns], divisors)
  for axes in [Axes.all, :along([0]), :along([1])] {
    divisor = input<Int>("divisor")
    ratio = constant(1 << 60).divided_by(divisor)
    var cell = List<Int>(), group = List<Int>()
    _ = ratio.sum(axes).evaluate(inputs) catch CellError(error) { cell = error.position }
    check(cell == [7, columns - 1 - 7 * 2400], "the first bad cell")

    guarded = ratio.sum(axes, divisor.not_equal_to(0))
    _ = guarded.evaluate(inputs) catch GroupError(error) { group = error.position }
    check(group == [0, 0], "the first bad group")
  }
}

// The grid is just large enough to have its first 2^20 cells searched for an error in advance. The
// bad cell is the last of those, the next one, or the grid's last.
fn check_edge_of_early_search() {
  line = List.filled_by(4096, at => at)
  var inputs = Inputs()
  inputs.set("i", [4096, 1], line)
  inputs.set("j", [4096], line)
  place = input<Int>("i").times(4096).plus(input<Int>("j"))
  for (bad, position, rest) in [
    (1_048_575, [255, 4095], 0),
    (1_048_576, [256, 0], 0),
    (16_777_215, [4095, 4095], -1),
  ] {
    ratio = constant(1).divided_by(place.minus(bad))
    expected = CellError { position, operation: :divide, problem: :division_by_zero }
    for axes in [Axes.all, :along([0]), :along([1])] {
      var found: CellError? = none
      _ = (copy ratio).sum(axes).evaluate(inputs) catch CellError(error) { found = error }
      check(found == expected, "the bad cell {bad}, along {axes}")
    }

    others = ratio.sum(:all, (copy place).not_equal_to(bad)).evaluate(inputs).cells
    check(others == [rest], "the sum without the cell {bad}")
  }
}

fn main() {
  check_tenths()
  check_row_by_column()
  check_growing_result()
  check_noise()
  check_billions()
  check_errors()
  check_edge_of_early_search()
}
