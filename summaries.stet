// Summarizes a formula, whole or along axes, without making its full-size result.
//
// Its program is made as for any other call. Then `batches` cuts up the grid, `summarizing` runs
// each batch, and `tallies` adds its cells to their groups' `totals`.

part of formulas

import ./engine/axes
import ./engine/batches { Layout }
import ./engine/summarizing
import ./engine/tallies { Answer }

pub type Axes = axes.Axes
pub type Statistic = tallies.Statistic

// The first group that has no answer, when every cell has one. `position` is in the result.
pub data GroupError { position: List<Int>, statistic: Statistic, problem: Problem }

GroupError is Shown {
  fn text(self) -> Text {
    "{@problem.name.replace("_", " ")} in {@statistic.name}, at the result's cell {@position}"
  }
}

// A summary whose cells are of type T. Like a formula, it can be kept and evaluated on any inputs.
pub type Summary<T: Numeric> { graph: Graph, statistic: Statistic, axes: Axes, if_empty: T }

// A sum of integers only overflows if its true total doesn't fit. One of floats is within 10^-12
// times the sum of their magnitudes.
pub fn Formula.sum<T: Numeric>(take self, take along: Axes) -> Summary<T> {
  Summary { graph: @graph, statistic: :sum, axes: along, if_empty: T.blank }
}

// A group with no cells gets `if_empty`. Among floats, -0 is below 0, and a NaN gives a NaN.
pub fn Formula.minimum<T: Numeric>(take self, take along: Axes, if_empty: T) -> Summary<T> {
  Summary { graph: @graph, statistic: :minimum, axes: along, if_empty }
}

pub fn Formula.maximum<T: Numeric>(take self, take along: Axes, if_empty: T) -> Summary<T> {
  Summary { graph: @graph, statistic: :maximum, axes: along, if_empty }
}

// It's the sum divided by the count, except that a mean of integers never overflows.
pub fn Formula.mean<T: Numeric>(take self, take along: Axes, if_empty: F64) -> Summary<F64> {
  Summary { graph: @graph, statistic: :mean, axes: along, if_empty }
}

// Counts the cells where a condition is true.
pub fn count(take condition: Formula<Bool>, take along: Axes) -> Summary<Int> {
  Summary { graph: condition.graph, statistic: :count, axes: along, if_empty: 0 }
}

pub fn Summary.evaluate(self, inputs: Inputs) -> Array<T>
    fails InputError | CellError | GroupError {
  grid = named.common_shape(inputs, @graph.nodes)
  (cell_count, shape) = (named.count_cells(grid), @axes.result_shape(grid))
  var cells = List.filled(named.count_cells(shape), T.blank)
  @compute(inputs, grid, cell_count, shape, edit cells)
  Array { shape, cells }
}

// `shape` has to be exactly the result's. An InputError leaves `cells` untouched, while another
// error may leave them partly written.
pub fn Summary.evaluate_into(self, inputs: Inputs, shape: [Int], edit cells: [T])
    fails InputError | CellError | GroupError {
  claim if fails InputError(_) { identical(cells, old cells) }

  named.check_size(shape, cells.size)
  grid = named.common_shape(inputs, @graph.nodes)
  (cell_count, own_shape) = (named.count_cells(grid), @axes.result_shape(grid))
  if own_shape != shape { fail InputError.wrong_output(own_shape, shape) }
  @compute(inputs, grid, cell_count, shape, edit cells)
}

// The grid has `cell_count` cells, and `shape` is that of `cells`.
fn Summary.compute(
  self,
  inputs: Inputs,
  grid: [Int],
  cell_count: Size,
  shape: [Int],
  edit cells: [T],
) fails CellError | GroupError {
  if cell_count == 0 { return cells.fill(@if_empty) }

  bound = terms.bind(@graph.nodes, inputs)
  trouble = shortcuts.with_program(bound, grid, cell_count, program => {
    summarizing.run(program, Layout(grid, shape), @statistic, edit cells)
  })

  match trouble {
    none => {}
    some(:in_cell(failure)) => fail cell_error(grid, failure)
    some(:in_group(bad)) => fail GroupError {
      position: shapes.position(shape, bad.group),
      statistic: @statistic,
      problem: bad.problem,
    }
  }
}
