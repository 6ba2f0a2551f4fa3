import formulas {
  Array, Axes, CellError, Formula, GroupError, InputError, Inputs, constant, count, input,
}
import ./samples { frame_and_gains, gain, gains, only_x, signal, x }

const most = Int.max_value()
const least = Int.min_value()

test "a sum keeps its axes, with an extent of 1" {
  inputs = frame_and_gains()
  expect signal().sum(:all).evaluate(inputs) == Array { shape: [1, 1], cells: [255] }
  expect signal().sum(:along([1, 0])).evaluate(inputs) == Array { shape: [1, 1], cells: [255] }
  expect signal().sum(:along([0])).evaluate(inputs) == Array { shape: [1, 3], cells: [5, 0, 250] }
  expect signal().sum(:along([1])).evaluate(inputs) == Array { shape: [2, 1], cells: [205, 50] }
  expect signal().sum(:along([])).evaluate(inputs) == signal().evaluate(inputs)
  expect constant(4).sum(:all).evaluate(inputs) == Array { shape: [], cells: [4] }
}

test "a summary stretches back as an input" {
  totals = x().sum(:along([1])).evaluate(frame_and_gains())
  var inputs = frame_and_gains()
  inputs.set("total", totals.shape, totals.cells)
  expect input<Int>("total").minus(x()).evaluate(inputs).cells == [950, 910, 60, 50, 30, 20]
}

test "a sum replaces what was in the caller's array" {
  var out = [9, 9, 9]
  signal().sum(:along([0])).evaluate_into(frame_and_gains(), [1, 3], edit out)
  expect out == [5, 0, 250]
}

test "an integer sum only overflows if its true total does" {
  expect x().sum(:all).evaluate(only_x([3], [most, most, -most])).cells == [most]
  expect x().sum(:all).evaluate(only_x([4], [least, least, most, 1])).cells == [least]
  expect x().sum(:all).evaluate(only_x([2], [least, -1])) fails GroupError {
    problem: :overflow,
    ..,
  }

  // This total wraps all the way around, to 0.
  expect x().sum(:all).evaluate(only_x([2], [least, least])) fails GroupError { .. }

  cells = [most, most, -most, most, 1, 0]
  expect x().sum(:along([1])).evaluate(only_x([2, 3], cells)) fails GroupError {
    position: [1, 0],
    statistic: :sum,
    problem: :overflow,
    is_empty_group: false,
  }
}

test "a cell's error comes before a group's" {
  var inputs = Inputs()
  inputs.set("a", [3, 2], [most, 1, 1, 1, 1, 1])
  inputs.set("b", [3, 2], [1, 1, 1, 0, 0, 1])
  expect input<Int>("a")
    .divided_by(input<Int>("b"))
    .sum(:along([0]))
    .evaluate(inputs) fails CellError {
      position: [1, 1],
      operation: :divide,
      problem: :division_by_zero,
    }
}

// These rows are too long to be summarized in one go.
test "the first bad cell is the grid's first, whichever group it's in" {
  var cells = List.filled(2 * 9000, 1)
  (cells[0], cells[8999], cells[9000 + 4000]) = (most, least, least)
  expect x().abs().sum(:along([0])).evaluate(only_x([2, 9000], cells)) fails CellError {
    position: [0, 8999],
    operation: :absolute,
    problem: :overflow,
  }
}

test "the first bad group is the result's first" {
  var cells = List.filled(2 * 9000, 1)
  (cells[8999], cells[9000 + 4000], cells[9000 + 4001]) = (most, most, most)
  expect x().sum(:along([0])).evaluate(only_x([2, 9000], cells)) fails GroupError {
    position: [0, 4000],
    ..,
  }
}

test "an empty grid has empty groups, or none" {
  nothing = List<Int>()
  inputs = only_x([0, 3], nothing)
  expect x().sum(:along([0])).evaluate(inputs) == Array { shape: [1, 3], cells: [0, 0, 0] }
  expect x().maximum(:along([0]), 7).evaluate(inputs).cells == [7, 7, 7]
  expect x().mean(:all, 0.5).evaluate(inputs).cells == [0.5]
  expect x().sum(:along([1])).evaluate(inputs) == Array { shape: [0, 1], cells: [] }

  var out = [9, 9, 9]
  x().divided_by(0).sum(:along([0])).evaluate_into(inputs, [1, 3], edit out)
  expect out == [0, 0, 0]
}

test "bad axes and a wrong output are refused before anything is written" {
  nothing = List<Int>()
  inputs = if each(false, true) { only_x([0, 3], nothing) } else { frame_and_gains() }
  var out = [9, 9, 9]
  expect x().sum(:along([2])).evaluate(inputs) fails InputError.bad_axis(2, _)
  expect x().sum(:along([-1])).evaluate(inputs) fails InputError.bad_axis(-1, _)
  expect x()
    .sum(:along([0, 0]))
    .evaluate_into(inputs, [1, 3], edit out) fails InputError.repeated_axis(0)

  sum = x().sum(:along([0]))
  expect sum.evaluate_into(inputs, [3], edit out) fails InputError.wrong_output([1, 3], [3])
  expect sum.evaluate_into(inputs, [1, 3], edit out[..2]) fails InputError.wrong_size(_, 2)
  expect x().sum(:all).evaluate_into(inputs, [1, 3], edit out) fails InputError.wrong_output(_, _)
  expect out == [9, 9, 9]
}

test "a grid or a result with too many cells to count is refused" {
  nothing = List<Int>()
  expect x()
    .sum(:along([0]))
    .evaluate(only_x([0, 1 << 40, 1 << 40], nothing)) fails InputError.bad_shape(_)

  var inputs = Inputs(), total = constant(0)
  for axis in 0..57 {
    inputs.set("{axis}", [2] + List.filled(axis, 1), gains[..2])
    total = total.plus(input<Int>("{axis}"))
  }

  expect total.sum(:all).evaluate(inputs) fails InputError.bad_shape(_)
}

test "the messages for a bad group, a bad axis and a repeated axis say what went wrong" {
  error = GroupError { position: [1, 0], statistic: :sum, problem: :overflow }
  expect "{error}" == "overflow in sum, at the result's cell [1, 0]"
  expect "{InputError.bad_axis(2, [0, 3])}" == "a grid of shape [0, 3] has no axis 2"
  expect "{InputError.repeated_axis(0)}" == "the axis 0 is named twice"
}

const infinity = F64.infinity()
const nan = F64.nan()

fn y() -> Formula<F64> { input<F64>("x") }

// A few cells of one group, either in a row of their own or in a column of a wide grid. Those take
// different loops. Any other group is all zeros.
fn spread(cells: [F64], columns: Int) -> List<F64> {
  cells.flat_map(cell => [cell] + List.filled(columns - 1, 0.0))
}

fn float_sum(cells: [F64], columns: Int) -> F64 {
  grid = spread(cells, columns)
  y().sum(:along([0])).evaluate(only_x([cells.size, columns], grid)).cells[0]
}

test "a NaN outranks infinities in a sum, and they outrank an overflow" {
  columns = each(1, 9, 3000)
  expect float_sum([1.0, nan, 3.0], columns).is_nan()
  expect float_sum([infinity, -infinity, nan], columns).is_nan()
  expect float_sum([1e308, 1e308, nan], columns).is_nan()
  expect float_sum([infinity, 1.0, infinity, 2.0], columns) == infinity
  expect float_sum([1e308, 1e308, -infinity], columns) == -infinity
  expect float_sum([infinity, -1e308, -1e308], columns) == infinity
  expect float_sum([infinity, -infinity], columns) fails GroupError {
    position: [0, 0],
    statistic: :sum,
    problem: :invalid_value,
    is_empty_group: false,
  }

  expect float_sum([1e308, 1e308], columns) fails GroupError { problem: :overflow, .. }
  expect float_sum([-1e308, -1e308, 1.0, 1.0], columns) fails GroupError { problem: :overflow, .. }
  expect float_sum([5e307, -2.5e307, 2.5e307], columns) == 5e307
  expect float_sum([F64.max_value()], columns) == F64.max_value()
  expect float_sum([-0.0, -0.0], columns).bits() == 0
}

test "a NaN or an infinity changes no other group's sum" {
  cells = [1.0, nan, infinity, 2.0, 3.0, 4.0]
  sums = y().sum(:along([0])).evaluate(only_x([2, 3], cells)).cells
  expect sums[0] == 3.0 and sums[1].is_nan() and sums[2] == infinity
}

test "a float sum doesn't lose small cells after a large one" {
  cells = [1.0] + List.filled(30_000, 1e-16)
  expect (float_sum(cells, each(1, 2)) - (1.0 + 3e-12)).abs() < 1e-13
}

test "a mean, a minimum and a maximum along an axis give an answer for each group" {
  inputs = frame_and_gains()
  expect signal().mean(:along([0]), -1.0).evaluate(inputs).cells == [2.5, 0.0, 125.0]
  expect signal().maximum(:along([1]), -1).evaluate(inputs)
    == Array { shape: [2, 1], cells: [200, 50] }
  expect x().minimum(:along([0]), -1).evaluate(inputs).cells == [0, 20, 30]
  expect x().negated().to_float().maximum(:along([1]), 1.0).evaluate(inputs).cells == [-10.0, 0.0]
  expect x().to_float().mean(:along([1]), -1.0).evaluate(inputs).cells == [320.0, 50.0 / 3.0]
}

test "a mean of integers never overflows, and doesn't round its cells" {
  mean = x().mean(:all, 0.0)
  expect mean.evaluate(only_x([2], [most, most])).cells == [9_223_372_036_854_775_808.0]
  expect mean.evaluate(only_x([3], [least, least, least])).cells == [-9_223_372_036_854_775_808.0]
  expect mean.evaluate(only_x([2], [most, least])).cells == [-0.5]
}

test "a mean's GroupError names the mean as its statistic" {
  expect y().mean(:all, 0.0).evaluate(only_x([2], [infinity, -infinity])) fails GroupError {
    position: [0],
    statistic: :mean,
    problem: :invalid_value,
    is_empty_group: false,
  }
}

test "a minimum or maximum passes a NaN on, and takes -0 to be below 0" {
  columns = each(1, 9)
  for (cells, low, high) in [
    ([1.0, nan, 3.0], nan, nan),
    ([0.0, -0.0, 0.0], -0.0, 0.0),
    ([-0.0, 0.0, -0.0], -0.0, 0.0),
    ([infinity, -infinity, 1.0], -infinity, infinity),
    ([infinity, infinity, infinity], infinity, infinity),
    ([-infinity, -infinity, -infinity], -infinity, -infinity),
  ] {
    grid = spread(cells, columns)
    inputs = only_x([3, columns], grid)
    expect y().minimum(:along([0]), 7.0).evaluate(inputs).cells[0].bits() == low.bits()
    expect y().maximum(:along([0]), 7.0).evaluate(inputs).cells[0].bits() == high.bits()
  }
}

test "a count is of a condition's true cells" {
  (inputs, is_lit) = (frame_and_gains(), signal().greater_than(0))
  expect count(is_lit, :along([1])).evaluate(inputs) == Array { shape: [2, 1], cells: [2, 1] }
  expect count(is_lit, :along([0])).evaluate(inputs).cells == [1, 0, 2]
  expect count(is_lit, :all).evaluate(inputs).cells == [3]

  nothing = List<Int>()
  expect count(x().less_than(0), :all).evaluate(only_x([0], nothing)).cells == [0]
}

test "a filter leaves cells out, with their errors, and an empty group gets the caller's value" {
  (inputs, ratio, is_live) = (frame_and_gains(), x().divided_by(gain()), gain().not_equal_to(0))
  expect ratio.minimum(:along([0]), -1, is_live).evaluate(inputs).cells == [0, -1, 15]
  expect ratio.negated().maximum(:along([0]), 7, is_live).evaluate(inputs).cells == [0, 7, -15]
  expect ratio.mean(:along([1]), -1.0, is_live).evaluate(inputs).cells == [230.0, 7.5]
  expect ratio.mean(:along([0]), nan, is_live).evaluate(inputs).cells[1].is_nan()
  expect ratio.sum(:along([0]), filter: is_live).evaluate(inputs).cells == [10, 0, 465]
  expect count(ratio.less_than(20), :along([0]), is_live).evaluate(inputs).cells == [2, 0, 1]

  error = CellError { position: [0, 1], operation: :divide, problem: :division_by_zero }
  expect ratio.minimum(:along([0]), -1).evaluate(inputs) fails CellError(found) and found == error
  expect ratio.mean(:along([1]), -1.0).evaluate(inputs) fails CellError(found) and found == error
}

test "a filter or the formula that it filters can be a constant" {
  (inputs, ratio, rows) = (frame_and_gains(), x().divided_by(gain()), Axes.along([1]))
  expect ratio.sum(rows, constant(false)).evaluate(inputs) == Array { shape: [2, 1], cells: [0, 0] }
  expect ratio.maximum(rows, -1, constant(false)).evaluate(inputs).cells == [-1, -1]
  expect constant(7).sum(rows, x().greater_than(15)).evaluate(inputs)
    == Array { shape: [2, 1], cells: [14, 14] }
}

test "the value for an empty group comes back with the same bits" {
  (inputs, is_bright) = (frame_and_gains(), x().greater_than(15))
  value = each(-0.0, infinity, nan)
  lowest = x().to_float().minimum(:along([0]), value, is_bright).evaluate(inputs).cells
  means = x().mean(:along([0]), value, is_bright).evaluate(inputs).cells
  expect lowest.map(F64.bits) == [value, 20.0, 30.0].map(F64.bits)
  expect means.map(F64.bits) == [value, 35.0, 465.0].map(F64.bits)

  nothing = List<Int>()
  expect x().mean(:all, value).evaluate(only_x([0], nothing)).cells[0].bits() == value.bits()
}

test "the formula can stretch to its filter's shape" {
  (inputs, is_bright) = (frame_and_gains(), x().greater_than(15))
  expect gain().sum(:along([1, 0]), is_bright).evaluate(inputs)
    == Array { shape: [1, 1], cells: [4] }
  expect gain().sum(:along([]), is_bright).evaluate(inputs)
    == Array { shape: [2, 3], cells: [0, 0, 2, 0, 0, 2] }
  expect gain().sum(:all, input<Bool>("mask")).evaluate(inputs) fails InputError.missing("mask")
}

const tens: List<Int> = [10, 20, 30]
const first_two: List<Bool> = [true, true, false]

fn v() -> Formula<Int> { input<Int>("v") }
fn mask() -> Formula<Bool> { input<Bool>("mask") }

fn with_mask(shape: [Int], cells: [Bool]) -> Inputs {
  from cells

  var inputs = frame_and_gains()
  inputs.set("v", [3], tens)
  inputs.set("mask", shape, cells)
  inputs
}

test "a filter that crosses its formula is refused, even if the grid is empty" {
  rows = each(3, 0)
  (inputs, axes) = (with_mask([rows, 1], first_two[..rows]), each(Axes.all, :along([1])))
  message = "a filter of shape [{rows}, 1] doesn't fit a formula of shape [3]"
  var out = [9]
  for summary in [
    v().sum(axes, mask()),
    v().minimum(axes, -1, mask()),
    v().maximum(axes, -1, mask()),
    count(v().greater_than(15), axes, mask()),
  ] {
    expect summary.evaluate(inputs) fails InputError(error) and "{error}" == message
    expect summary.evaluate_into(inputs, [1, 1], edit out) fails InputError(error)
      and "{error}" == message
  }

  expect v().mean(axes, -1.0, mask()).evaluate(inputs) fails InputError(error)
    and "{error}" == message
  expect out == [9]
}

test "a crossed filter is reported after a missing input, and before a bad axis or output" {
  (inputs, offset) = (with_mask([3, 1], first_two), input<Int>("offset"))
  expect gain().plus(offset).sum(:along([5]), mask()).evaluate(inputs) fails InputError(error)
    and error == :missing("offset")

  crossed = InputError.crossed_filter([3], [3, 1])
  var out = [9; 4]
  expect gain().sum(:along([5]), mask()).evaluate(inputs) fails InputError(error)
    and error == crossed
  expect gain().sum(:all, mask()).evaluate_into(inputs, [2, 2], edit out) fails InputError(error)
    and error == crossed
  expect out == [9; 4]
}

// Each shape of up to three axes, whose extents are 1 or 2.
fn small_shapes() -> List<List<Int>> {
  [0, 1, 2, 3].flat_map(rank => {
    List.filled_by(1 << rank, bits => List.filled_by(rank, axis => 1 + ((bits >> axis) & 1)))
  })
}

test "a summary is refused just if it would have more cells than its formula and than its filter" {
  (own_shape, filter_shape) = (each(small_shapes()), each(small_shapes()))
  ones = List.filled(1 << own_shape.count(n => n == 2), 1)
  kept = List.filled(1 << filter_shape.count(n => n == 2), true)
  var inputs = only_x(own_shape, ones)
  inputs.set("mask", filter_shape, kept)
  grid = formulas.choose(mask(), x(), 0).evaluate(inputs)
  if grid.cells.size > max(ones.size, kept.size) {
    expect x().sum(:all, mask()).evaluate(inputs) fails InputError(_)
  } else {
    expect x().sum(:all, mask()).evaluate(inputs).cells == [grid.cells.size]
  }
}

test "a filter can stretch to its formula's shape, and so can the inputs within either" {
  sum = v().sum(:all, mask())
  expect sum.evaluate(with_mask([3], first_two)).cells == [30]
  expect sum.evaluate(with_mask([1, 3], first_two)).cells == [30]
  expect x().sum(:all, mask()).evaluate(with_mask([2, 1], [true, false])).cells == [960]
  expect x().sum(:all, mask()).evaluate(with_mask([1, 1, 3], [true, false, true])).cells == [940]

  var inputs = with_mask([], [true])
  inputs.set("column", [3, 1], [1, 1, 0])
  column = input<Int>("column")
  expect v().times(column).sum(:all).evaluate(inputs).cells == [120]
  expect v().times(column).sum(:all, mask()).evaluate(inputs).cells == [120]
  expect v().sum(:all, v().times(column).greater_than(0)).evaluate(inputs).cells == [120]
}

test "leaving out a bad cell lets a group's error show" {
  var inputs = Inputs()
  inputs.set("a", [3, 2], [most, 1, 1, 1, 1, 1])
  inputs.set("b", [3, 2], [1, 1, 1, 0, 0, 1])
  (a, b) = (input<Int>("a"), input<Int>("b"))
  expect a.divided_by(b).sum(:along([0]), b.not_equal_to(0)).evaluate(inputs) fails GroupError {
    position: [0, 0],
    statistic: :sum,
    problem: :overflow,
    is_empty_group: false,
  }
}

test "a filter's errors always count, and come first within a cell" {
  (inputs, ratio) = (frame_and_gains(), x().divided_by(gain()))
  expect ratio.sum(:all, x().remainder(gain()).less_than(-1)).evaluate(inputs) fails CellError {
    position: [0, 1],
    operation: :remainder,
    ..,
  }

  expect ratio.sum(:all, gain().divided_by(x()).at_least(0)).evaluate(inputs) fails CellError {
    position: [0, 1],
    operation: :divide,
    ..,
  }
}

test "a NaN that's filtered out changes nothing" {
  (inputs, is_read) = (only_x([3], [1.0, nan, 3.0]), formulas.opposite(y().is_nan()))
  expect y().mean(:all, -1.0, is_read).evaluate(inputs).cells == [2.0]
  expect y().minimum(:all, -1.0, is_read).evaluate(inputs).cells == [1.0]
}

test "a group of just the least or greatest number isn't taken to be empty" {
  integers = only_x([2], [most, least])
  expect x().minimum(:all, 7, x().greater_than(0)).evaluate(integers).cells == [most]
  expect x().maximum(:all, 7, x().less_than(0)).evaluate(integers).cells == [least]

  floats = only_x([2], [infinity, -infinity])
  expect y().minimum(:all, 7.0, y().greater_than(0.0)).evaluate(floats).cells == [infinity]
  expect y().maximum(:all, 7.0, y().less_than(0.0)).evaluate(floats).cells == [-infinity]
}

// The formula and its filter could be looked up together, in a table that has lost the filter.
test "a filter still counts where there are shortcuts" {
  bytes = List.filled_by(8192, u8.wrap)
  var inputs = Inputs()
  inputs.set("x", [32, 256], bytes)
  root = x().to_float().sqrt()
  expect root.minimum(:all, -1.0, x().at_least(49)).evaluate(inputs).cells == [7.0]
  expect root.mean(:all, -1.0, x().equal_to(49)).evaluate(inputs).cells == [7.0]
  expect root.sum(:all, x().equal_to(49)).evaluate(inputs).cells == [7.0 * 32.0]
}
