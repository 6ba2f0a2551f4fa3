// Summarizes a formula, whole or along axes, without making its full-size result.
//
// Its program is made as for any other call. Then `batches` cuts up the grid, `summarizing` runs
// each batch, and `tallies` adds its cells to their groups' `totals`.

part of formulas

import ./engine/axes
import ./engine/batches { Layout }
import ./engine/summarizing { Work }
import ./engine/tallies { Answer, Request }
import ./engine/totals { BadGroup }

pub type Axes = axes.Axes
pub type Statistic = tallies.Statistic

// The first group that has no answer, when every cell has one. `position` is in the result.
pub data GroupError {
  position: List<Int>,
  statistic: Statistic,
  problem: Problem,
  // If so, it's an overflow of the summary's `if_empty`, which doesn't fit the output.
  is_empty_group: Bool = false,
}

GroupError is Shown {
  fn text(self) -> Text {
    what =
      "{@problem.name.replace("_", " ")} in {@statistic.name}, at the result's cell {@position}"
    if not @is_empty_group { return what }
    "{what}: the group is empty, and its if_empty value doesn't fit the output"
  }
}

// A summary whose cells are of type T. Like a formula, it can be kept and evaluated on any inputs.
pub type Summary<T: Numeric> {
  graph: Graph,
  // The graph has both of these mixed together, but each has a shape of its own.
  formula_inputs: List<Node>,
  filter_inputs: List<Node>,
  request: Request,
  axes: Axes,
}

// A sum of integers only overflows if its true total doesn't fit. One of floats is within 10^-12
// times the sum of their magnitudes.
//
// Each summary leaves out the cells where its filter is false, along with the formula's errors
// there. Either the formula or the filter may stretch to the other, but not both.
pub fn Formula.sum<T: Numeric>(
  take self,
  take along: Axes,
  take filter: Formula<Bool>? = none,
) -> Summary<T> {
  @summary(:sum, along, T.blank, filter)
}

// A group with no cells gets `if_empty`. Among floats, -0 is below 0, and a NaN gives a NaN.
pub fn Formula.minimum<T: Numeric>(
  take self,
  take along: Axes,
  if_empty: T,
  take filter: Formula<Bool>? = none,
) -> Summary<T> {
  @summary(:minimum, along, if_empty, filter)
}

pub fn Formula.maximum<T: Numeric>(
  take self,
  take along: Axes,
  if_empty: T,
  take filter: Formula<Bool>? = none,
) -> Summary<T> {
  @summary(:maximum, along, if_empty, filter)
}

// It's the sum divided by the count, except that a mean of integers never overflows.
pub fn Formula.mean<T: Numeric>(
  take self,
  take along: Axes,
  if_empty: F64,
  take filter: Formula<Bool>? = none,
) -> Summary<F64> {
  @summary(:mean, along, if_empty, filter)
}

// Counts the cells where a condition is true.
pub fn count(
  take condition: Formula<Bool>,
  take along: Axes,
  take filter: Formula<Bool>? = none,
) -> Summary<Int> {
  condition.summary(:count, along, 0, filter)
}

// A filter becomes a choice of the formula or 0. That gives it the right errors, and lets the two
// share their subformulas. `program.Gives` says how the filter itself is then read.
fn Formula.summary<T: Cell, R: Numeric>(
  take self,
  statistic: Statistic,
  take along: Axes,
  if_empty: R,
  take filter: Formula<Bool>?,
) -> Summary<R> {
  claim identical(result.request, Request {
    statistic,
    is_filtered: old filter is not none,
    if_empty: if_empty.scalar(),
  })

  claim result.axes == old along

  // The grid depends on the inputs of both.
  claim every name: Text {
    every kind: Kind {
      result.graph.reads(name, kind)
        == ((old self).reads(name, kind) or (old filter is some(own) and own.reads(name, kind)))
    }
  }

  claim result.formula_inputs == (old self).graph.inputs()
  claim result.filter_inputs == if old filter is some(own) { own.graph.inputs() } else { [] }

  request = Request { statistic, is_filtered: filter is not none, if_empty: if_empty.scalar() }
  (formula_inputs, filter_inputs) = (@graph.inputs(), filter?.graph.inputs() else [])
  cells = if take filter is some(condition) {
    choose(condition, self, constant(T.blank))
  } else {
    self
  }

  Summary { graph: cells.graph, formula_inputs, filter_inputs, request, axes: along }
}

pub fn Summary.evaluate(self, inputs: Inputs) -> Array<T>
    fails InputError | CellError | GroupError {
  claim fails InputError(_) or any grid: List<Int> { @suits(inputs, grid) }
  claim if succeeds {
    shapes.has_cells(result.shape, result.cells.size)
      and any grid: List<Int> { @suits(inputs, grid) and @axes.give(grid, result.shape) }
  }

  // Anything else is accepted, unless the result has too many cells to count.
  claim every grid: List<Int> {
    every shape: List<Int> {
      if @suits(inputs, grid) and @axes.give(grid, shape) and shapes.is_countable(shape) {
        never fails InputError(_)
      }
    }
  }

  grid = @grid(inputs)
  (cell_count, shape) = (named.count_cells(grid), @axes.result_shape(grid))
  var cells = List.filled(named.count_cells(shape), T.blank)
  @compute(inputs, grid, cell_count, shape, edit cells)
  Array { shape, cells }
}

// `shape` has to be exactly the result's. An InputError leaves `cells` untouched, while another
// error may leave them partly written.
//
// If its cells are integers, `cells` can also have 8, 16 or 32 bits. A group whose answer doesn't
// fit them is an overflow.
pub fn Summary.evaluate_into<T: Numeric, Out: NumericDestination of T.Value>(
  self,
  inputs: Inputs,
  shape: [Int],
  edit cells: [Out],
) fails InputError | CellError | GroupError {
  claim if fails InputError(_) { identical(cells, old cells) }
  claim if shapes.has_cells(shape, cells.size)
      and any grid: List<Int> { @suits(inputs, grid) and @axes.give(grid, shape) } {
    never fails InputError(_)
  } else {
    fails InputError(_)
  }

  named.check_size(shape, cells.size)
  grid = @grid(inputs)
  (cell_count, own_shape) = (named.count_cells(grid), @axes.result_shape(grid))
  if own_shape != shape { fail InputError.wrong_output(own_shape, shape) }
  @compute(inputs, grid, cell_count, shape, edit cells)
}

// The shape of the cells that are summarized.
fn Summary.grid(self, inputs: Inputs) -> List<Int> fails InputError {
  claim if succeeds {
    named.is_smallest_fit(inputs, @graph.nodes, result) and @filter_fits(inputs)
  }

  claim every grid: List<Int> {
    if named.all_fit(inputs, @graph.nodes, grid) and @filter_fits(inputs) { succeeds }
  }

  grid = named.common_shape(inputs, @graph.nodes)
  if @filter_inputs.is_empty() { return grid }

  formula = named.common_shape(inputs, @formula_inputs)
  filter = named.common_shape(inputs, @filter_inputs)
  if shapes.are_crossed(formula, filter) { fail InputError.crossed_filter(formula, filter) }
  grid
}

// Whether this is the shape that the inputs stretch to, the filter fits the formula, and the shape
// has the axes, each named once.
spec fn Summary.suits(self, inputs: Inputs, grid: [Int]) -> Bool {
  named.is_smallest_fit(inputs, @graph.nodes, grid)
    and @filter_fits(inputs)
    and shapes.is_countable(grid)
    and @axes.are_valid(grid.size)
}

// One of the two may be repeated to line up with the other, but not both. With no filter, or one
// that reads no input, there's nothing to line up with.
spec fn Summary.filter_fits(self, inputs: Inputs) -> Bool {
  @filter_inputs.is_empty() or any formula: List<Int> {
    any filter: List<Int> {
      named.is_smallest_fit(inputs, @formula_inputs, formula)
        and named.is_smallest_fit(inputs, @filter_inputs, filter)
        and not (shapes.is_repeated(formula, filter) and shapes.is_repeated(filter, formula))
    }
  }
}

// The grid has `cell_count` cells, and `shape` is that of `cells`.
fn Summary.compute<T: Numeric, Out: Answer>(
  self,
  inputs: Inputs,
  grid: [Int],
  cell_count: Size,
  shape: [Int],
  edit cells: [Out],
) fails CellError | GroupError {
  if cells.is_empty() { return }
  if cell_count == 0 {
    value = Out.from_scalar(@request.if_empty)
      else fail @group_error(shape, BadGroup { group: 0, problem: :overflow, is_empty: true })
    return cells.fill(value)
  }

  bound = terms.bind(@graph.nodes, inputs)
  trouble = shortcuts.with_program(bound, grid, cell_count, @request.needs(), program => {
    Work { program, layout: Layout(grid, shape), request: @request }.run(edit cells)
  })

  match trouble {
    none => {}
    some(:in_cell(failure)) => fail cell_error(grid, failure)
    some(:in_group(bad)) => fail @group_error(shape, bad)
  }
}

fn Summary.group_error(self, shape: [Int], bad: BadGroup) -> GroupError {
  GroupError {
    position: shapes.position(shape, bad.group),
    statistic: @request.statistic,
    problem: bad.problem,
    is_empty_group: bad.is_empty,
  }
}
