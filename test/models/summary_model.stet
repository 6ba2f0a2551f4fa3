// Checks summaries against plain ones, which list each group's cells and then go through them. It's
// written from the README, and only calls the package for the answers that it checks.

import formulas {
  Array, CellError, Formula, GroupError, InputError, Inputs, Numeric, NumericDestination, Problem,
  Statistic, Summary,
}
import random { Rng }

// A plain evaluation of a grid, in which a cell that's left out is none.
pub data Evaluated<T: Plain> { shape: List<Int>, cells: List<T?>, first_error: CellError? }

type Expected =
  | integer(Int)
  | float(F64)
  | near(exact: F64, bound: F64, may_overflow: Bool)
  | error(Problem)

data Grouped<T: Plain> { axes: formulas.Axes, shape: List<Int>, groups: List<List<T>> }

fn group_at_random<T: Plain>(grid: Evaluated<T>, edit rng: Rng) -> Grouped<T> {
  is_all = rng.below(8) == 0
  var axes = List.filled_by(grid.shape.size, axis => axis).filter(_ => is_all or rng.below(2) == 0)
  rng.shuffle(edit axes)
  shape = List.filled_by(grid.shape.size, axis => if axes.has(axis) { 1 } else { grid.shape[axis] })

  var group_count = 1, position = shape.map(_ => 0)
  for extent in shape { group_count *= extent }
  var groups = List.filled(group_count, List<T>())
  for cell in grid.cells {
    if cell is some(value) { groups[place(shape, position)].push(value) }
    for axis, extent in reverse grid.shape {
      position[axis] = (position[axis] + 1) % extent
      if position[axis] > 0 { break }
    }
  }

  Grouped { axes: if is_all { :all } else { :along(axes) }, shape, groups }
}

fn place(shape: [Int], position: [Int]) -> Int {
  var at = 0
  for axis, extent in shape {
    at = at * extent + if extent == 1 { 0 } else { position[axis] }
  }

  at
}

// What an empty group is given.
const spare = -77

fn of_integers(statistic: Statistic, cells: [Int]) -> Expected {
  var total = i128(0), magnitude = 0.0
  for cell in cells {
    (total, magnitude) = (total + cell, magnitude + F64(cell).abs())
  }

  count = F64(cells.size)
  match statistic {
    :minimum => :integer(cells.min() else spare)
    :maximum => :integer(cells.max() else spare)
    :mean if cells.is_empty() => :float(F64(spare))
    :mean => :near(F64(total) / count, 1e-12 * magnitude / count, false)
    :sum | :count => :integer(Int.of(total) else return :error(:overflow))
  }
}

fn of_floats(statistic: Statistic, cells: [F64]) -> Expected {
  if cells.any(cell => cell.is_nan()) { return :float(F64.nan()) }
  if cells.is_empty() {
    return :float(if statistic is :sum { 0.0 } else { F64(spare) })
  }

  if statistic is :minimum | :maximum {
    sorted = cells.sorted_by(cell => cell.ordered_bits())
    return :float(sorted[if statistic is :minimum { 0 } else { sorted.size - 1 }])
  }

  if cells.has(F64.infinity()) and cells.has(-F64.infinity()) { return :error(:invalid_value) }
  if cells.first_where(cell => not cell.is_finite()) is some(infinity) { return :float(infinity) }

  // Huge cells are scaled down, so that nothing overflows here. `lost` has the rounding errors.
  scale = if cells.any(cell => cell.abs() > 1e290) { F64(1 << 40) } else { 1.0 }
  var total = 0.0, lost = 0.0, magnitude = 0.0
  for cell in cells {
    x = cell / scale
    lost += if total.abs() >= x.abs() { total - (total + x) + x } else { x - (total + x) + total }
    (total, magnitude) = (total + x, magnitude + x.abs())
  }

  (count, underflow) = if statistic is :mean { (F64(cells.size), 5e-324) } else { (1.0, 0.0) }
  bound = 1e-12 * magnitude / count * scale + underflow
  :near((total + lost) / count * scale, bound, magnitude * scale > 1e308)
}

fn is_integer(answer: Int, expected: Expected) -> Bool { expected == :integer(answer) }

fn is_float(answer: F64, expected: Expected) -> Bool {
  match expected {
    :float(x) => answer.bits() == x.bits()
    :near(exact, bound, _) => answer.is_finite() and (answer - exact).abs() <= bound
    else => false
  }
}

// What's checked, apart from the summary itself.
data Trial {
  inputs: read Inputs,
  first_error: CellError?,
  statistic: Statistic,
  shape: List<Int>,
  expected: List<Expected>,
  sizes: List<Int>,
}

fn Trial.passes<R: Numeric>(self, summary: Summary<R>, is_right: fn(R, Expected) -> Bool) -> Bool {
  @accepts(() => summary.evaluate(@inputs), is_right)
}

// It's tried as a new array, and then in a compact one of any kind.
fn Trial.passes_as_integers(self, summary: Summary<Int>, edit rng: Rng) -> Bool {
  @passes(summary, is_integer) and match rng.below(6) {
    0 => @passes_into(summary, u8(9), 0, 255, Int)
    1 => @passes_into(summary, i8(9), -128, 127, Int)
    2 => @passes_into(summary, u16(9), 0, 65_535, Int)
    3 => @passes_into(summary, i16(9), -32_768, 32_767, Int)
    4 => @passes_into(summary, u32(9), 0, (1 << 32) - 1, Int)
    else => @passes_into(summary, i32(9), -(1 << 31), (1 << 31) - 1, Int)
  }
}

fn Trial.passes_into<Out: NumericDestination of Int>(
  self,
  summary: Summary<Int>,
  blank: Out,
  low: Int,
  high: Int,
  widened: fn(Out) -> Int,
) -> Bool {
  expected = @expected.map(answer => {
    if answer is :integer(n) and not low <= n <= high { Expected.error(:overflow) } else { answer }
  })

  Trial { ..self, expected }.accepts(() => {
    var out = List.filled(@expected.size, blank)
    summary.evaluate_into(@inputs, @shape, edit out)
    Array { shape: @shape, cells: out.map(widened) }
  }, is_integer)
}

fn Trial.accepts<R: Plain>(
  self,
  evaluate: fn() -> Array<R> fails InputError | CellError | GroupError,
  is_right: fn(R, Expected) -> Bool,
) -> Bool {
  result = evaluate() catch failure {
    return match failure {
      CellError(error) => error == @first_error
      GroupError(error) => @first_error is none and @allows(error)
      else => false
    }
  }

  @first_error is none
    and result.shape == @shape
    and result.cells.size == @expected.size
    and @expected.size.all_below(at => is_right(result.cells[at], @expected[at]))
}

fn Trial.allows(self, error: GroupError) -> Bool {
  at = place(@shape, error.position)
  error.statistic == @statistic
    and error.position.size == @shape.size
    and @shape.size.all_below(axis => error.position[axis] < @shape[axis])
    and error.is_empty_group == (@sizes[at] == 0)
    and not @expected[..at].any(earlier => earlier is :error(_))
    and match @expected[at] {
      :error(problem) => problem == error.problem
      :near(_, _, may_overflow) => may_overflow and error.problem is :overflow
      else => false
    }
}

// A type of cell whose summaries can be checked.
pub trait Checked: formulas.Cell {
  // Tries one statistic, along some axes.
  agrees(
    formula: Formula<Self>,
    filter: Formula<Bool>?,
    inputs: Inputs,
    grid: Evaluated<Self>,
    edit rng: Rng,
  ) -> Bool
}

pub Int is Checked {
  fn agrees(
    formula: Formula<Int>,
    filter: Formula<Bool>?,
    inputs: Inputs,
    grid: Evaluated<Int>,
    edit rng: Rng,
  ) -> Bool {
    numbers_agree(
      formula,
      filter,
      inputs,
      grid,
      spare,
      of_integers,
      Trial.passes_as_integers,
      edit rng,
    )
  }
}

pub F64 is Checked {
  fn agrees(
    formula: Formula<F64>,
    filter: Formula<Bool>?,
    inputs: Inputs,
    grid: Evaluated<F64>,
    edit rng: Rng,
  ) -> Bool {
    numbers_agree(
      formula,
      filter,
      inputs,
      grid,
      F64(spare),
      of_floats,
      (trial, summary, edit _) => trial.passes(summary, is_float),
      edit rng,
    )
  }
}

pub Bool is Checked {
  fn agrees(
    formula: Formula<Bool>,
    filter: Formula<Bool>?,
    inputs: Inputs,
    grid: Evaluated<Bool>,
    edit rng: Rng,
  ) -> Bool {
    Grouped { axes, shape, groups } = group_at_random(grid, edit rng)
    expected = groups.map(cells => Expected.integer(cells.count(cell => cell)))
    sizes = groups.map(cells => cells.size)
    trial = Trial {
      inputs,
      first_error: grid.first_error,
      statistic: :count,
      shape,
      expected,
      sizes,
    }

    trial.passes_as_integers(formulas.count(formula, axes, filter), edit rng)
  }
}

fn numbers_agree<T: Numeric>(
  formula: Formula<T>,
  filter: Formula<Bool>?,
  inputs: Inputs,
  grid: Evaluated<T>,
  if_empty: T,
  plain: fn(Statistic, [T]) -> Expected,
  passes: fn(Trial, Summary<T>, edit Rng) -> Bool,
  edit rng: Rng,
) -> Bool {
  Grouped { axes, shape, groups } = group_at_random(grid, edit rng)
  statistic = [Statistic.sum, :minimum, :maximum, :mean][rng.below(4)]
  expected = groups.map(cells => plain(statistic, cells))
  sizes = groups.map(cells => cells.size)
  trial = Trial { inputs, first_error: grid.first_error, statistic, shape, expected, sizes }
  match statistic {
    :sum => passes(trial, formula.sum(axes, filter), edit rng)
    :minimum => passes(trial, formula.minimum(axes, if_empty, filter), edit rng)
    :maximum => passes(trial, formula.maximum(axes, if_empty, filter), edit rng)
    else => trial.passes(formula.mean(axes, F64(spare), filter), is_float)
  }
}
