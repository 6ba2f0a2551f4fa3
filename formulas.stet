// Evaluates arithmetic and conditional formulas over arrays of different shapes. It works in small
// blocks, so it never builds a full-size temporary array.
//
// A call goes through engine/ in this order. `terms` binds the formula to its arrays, `shortcuts`
// computes some subformulas in advance, `program` chooses each operation's form, `instructions`
// puts them in order, `outputs` and `chunks` share the output among the cores, `running` takes
// each block through the instructions, and `storing` writes it.

pub module

part summaries, proofs/formulas

import ./engine/faults
import ./engine/graph { Graph, Node }
import ./engine/inputs as named { Element }
import ./engine/outputs { Output }
import ./engine/running { Failure }
import ./engine/shapes
import ./engine/shortcuts
import ./engine/terms

pub type Kind = graph.Kind

pub type Inputs = named.Inputs
pub type InputError = named.InputError
pub type Operation = graph.Operation
pub type Problem = faults.Problem

// The first cell, in row-major order, that has no answer. `position` has an index for each axis.
pub data CellError { position: List<Int>, operation: Operation, problem: Problem }

CellError is Shown {
  fn text(self) -> Text {
    "{@problem.name.replace("_", " ")} in {@operation.name}, at the cell {@position}"
  }
}

// A result. Its cells are in row-major order.
pub data Array<T: Plain> { shape: List<Int>, cells: List<T> }

// The result's shape, and the steps and buffers that a block of cells takes in the formula as it's
// written. A step is an operation, or the copying of an input that isn't a full-size grid of Ints
// or F64s. An evaluation may skip or merge some of them, and keeps more buffers for constants and
// stretched inputs.
pub data Plan { shape: List<Int>, cell_count: Size, step_count: Size, buffer_count: Size }

// A formula whose cells are of type T. It's an ordinary value, which can be kept, used in other
// formulas and evaluated on any inputs.
pub type Formula<T: Cell> { graph: Graph }
  claim not @graph.nodes.is_empty()

// A type of cell that a caller's own array can have. It takes the results of a `Formula<Value>`.
pub trait Destination: Output { type Value }

// One that can take a summary's results too.
pub trait NumericDestination: Destination + Answer {}

// A type that formulas compute with.
pub trait Cell: Element + Destination {}

// A type of cell that has arithmetic.
pub trait Numeric: Cell + NumericDestination {}

// A type of cell that has fractions.
pub trait Real: Numeric {}

Int is Cell, Numeric
F64 is Cell, Numeric, Real
Bool is Cell

Int is Destination, NumericDestination { Value = Int }
F64 is Destination, NumericDestination { Value = F64 }
Bool is Destination { Value = Bool }
u8 is Destination, NumericDestination { Value = Int }
i8 is Destination, NumericDestination { Value = Int }
u16 is Destination, NumericDestination { Value = Int }
i16 is Destination, NumericDestination { Value = Int }
u32 is Destination, NumericDestination { Value = Int }
i32 is Destination, NumericDestination { Value = Int }

// A formula, or a plain value that stands for a constant.
pub trait Operand {
  type Cell: Cell
  formula(take self) -> Formula<Self.Cell>
}

pub Formula<T: Cell> is Operand {
  Cell = T
  fn formula(take self) -> Formula<T> { self }
}

Int is Operand {
  Cell = Int
  fn formula(take self) -> Formula<Int> { constant(self) }
}

F64 is Operand {
  Cell = F64
  fn formula(take self) -> Formula<F64> { constant(self) }
}

Bool is Operand {
  Cell = Bool
  fn formula(take self) -> Formula<Bool> { constant(self) }
}

// Stands for the array that's given this name in `Inputs`.
pub fn input<T: Cell>(name: Str) -> Formula<T> {
  claim result.graph.nodes == [Node { kind: T.kind, action: :input(name) }]

  Formula { graph: Graph.leaf(T.kind, :input(name)) }
}

pub fn constant<T: Cell>(value: T) -> Formula<T> {
  Formula { graph: Graph.leaf(T.kind, :constant(value.scalar())) }
}

pub fn Formula.plus<T: Numeric>(take self, take other: any Operand of T) -> Formula<T> {
  @binary(:add, other)
}

pub fn Formula.minus<T: Numeric>(take self, take other: any Operand of T) -> Formula<T> {
  @binary(:subtract, other)
}

pub fn Formula.times<T: Numeric>(take self, take other: any Operand of T) -> Formula<T> {
  @binary(:multiply, other)
}

// Integers round toward 0, as with `/`.
pub fn Formula.divided_by<T: Numeric>(take self, take other: any Operand of T) -> Formula<T> {
  @binary(:divide, other)
}

// The result has the sign of `self`, as with `%`.
pub fn Formula.remainder<T: Numeric>(take self, take other: any Operand of T) -> Formula<T> {
  @binary(:remainder, other)
}

pub fn Formula.min<T: Numeric>(take self, take other: any Operand of T) -> Formula<T> {
  @binary(:minimum, other)
}

pub fn Formula.max<T: Numeric>(take self, take other: any Operand of T) -> Formula<T> {
  @binary(:maximum, other)
}

// The same as `max(low).min(high)`, except that it's an invalid value wherever `low` is above
// `high`.
pub fn Formula.clamp<T: Numeric>(
  take self,
  take low: any Operand of T,
  take high: any Operand of T,
) -> Formula<T> {
  build(:clamp, [@graph, low.formula().graph, high.formula().graph])
}

pub fn Formula.negated<T: Numeric>(take self) -> Formula<T> { build(:negate, [@graph]) }

pub fn Formula.abs<T: Numeric>(take self) -> Formula<T> { build(:absolute, [@graph]) }

pub fn Formula.sqrt<T: Real>(take self) -> Formula<T> { build(:square_root, [@graph]) }

// Gives the nearest float.
pub fn Formula.to_float<T: Numeric>(take self) -> Formula<F64> {
  if T.kind is :float { Formula { graph: @graph } } else { build(:to_float, [@graph]) }
}

// Rounds toward 0. A NaN is an invalid value, and a number outside Int's range is an overflow.
pub fn Formula.to_int<T: Numeric>(take self) -> Formula<Int> {
  if T.kind is :integer { Formula { graph: @graph } } else { build(:to_integer, [@graph]) }
}

pub fn Formula.is_nan<T: Real>(self) -> Formula<Bool> { @not_equal_to(self) }

pub fn Formula.less_than<T: Numeric>(take self, take other: any Operand of T) -> Formula<Bool> {
  @binary(:less, other)
}

pub fn Formula.at_most<T: Numeric>(take self, take other: any Operand of T) -> Formula<Bool> {
  @binary(:at_most, other)
}

pub fn Formula.greater_than<T: Numeric>(take self, take other: any Operand of T) -> Formula<Bool> {
  @binary(:greater, other)
}

pub fn Formula.at_least<T: Numeric>(take self, take other: any Operand of T) -> Formula<Bool> {
  @binary(:at_least, other)
}

pub fn Formula.equal_to<T: Cell>(take self, take other: any Operand of T) -> Formula<Bool> {
  @binary(:equal, other)
}

pub fn Formula.not_equal_to<T: Cell>(take self, take other: any Operand of T) -> Formula<Bool> {
  @binary(:not_equal, other)
}

// Takes each cell from `yes` where the condition holds, and from `no` elsewhere. An error on the
// side that isn't chosen is never reported.
pub fn choose<T: Cell>(
  take condition: Formula<Bool>,
  take yes: any Operand of T,
  take no: any Operand of T,
) -> Formula<T> {
  build(:choose, [condition.graph, yes.formula().graph, no.formula().graph])
}

// As with `and`, an error in `second` only counts where `first` is true.
pub fn both(take first: Formula<Bool>, take second: Formula<Bool>) -> Formula<Bool> {
  choose(first, second, false)
}

// As with `or`, an error in `second` only counts where `first` is false.
pub fn either(take first: Formula<Bool>, take second: Formula<Bool>) -> Formula<Bool> {
  choose(first, true, second)
}

pub fn opposite(take condition: Formula<Bool>) -> Formula<Bool> { condition.equal_to(false) }

fn Formula.binary<T: Cell, R: Cell>(
  take self,
  operation: Operation,
  take other: any Operand of T,
) -> Formula<R> {
  build(operation, [@graph, other.formula().graph])
}

fn build<T: Cell>(operation: Operation, take operands: List<Graph>) -> Formula<T> {
  claim every name: Text {
    every kind: Kind {
      result.graph.reads(name, kind) == any operand in operands { operand.reads(name, kind) }
    }
  }

  Formula { graph: Graph.apply(T.kind, operation, operands) }
}

// Checks the inputs and says how much work they make, without computing any cells.
pub fn Formula.plan(self, inputs: Inputs) -> Plan fails InputError {
  claim if succeeds {
    named.is_smallest_fit(inputs, @graph.nodes, result.shape)
      and shapes.has_cells(result.shape, result.cell_count)
  }

  // Inputs that fit are accepted, unless the result has too many cells to count.
  claim every shape: List<Int> {
    if named.is_smallest_fit(inputs, @graph.nodes, shape) and shapes.is_countable(shape) {
      succeeds
    }
  }

  shape = named.common_shape(inputs, @graph.nodes)
  cell_count = named.count_cells(shape)
  if cell_count == 0 {
    return Plan { shape, cell_count, step_count: 0, buffer_count: 0 }
  }

  planned = terms.plain_plan(terms.bind(@graph.nodes, inputs), cell_count)
  Plan { shape, cell_count, step_count: planned.steps.size, buffer_count: planned.buffer_count }
}

pub fn Formula.evaluate(self, inputs: Inputs) -> Array<T> fails InputError | CellError {
  claim fails InputError(_) or any shape: List<Int> { named.all_fit(inputs, @graph.nodes, shape) }
  claim if succeeds {
    named.is_smallest_fit(inputs, @graph.nodes, result.shape)
      and shapes.has_cells(result.shape, result.cells.size)
  }

  // Inputs that fit are accepted, unless the result has too many cells to count.
  claim every shape: List<Int> {
    if named.is_smallest_fit(inputs, @graph.nodes, shape) and shapes.is_countable(shape) {
      never fails InputError(_)
    }
  }

  shape = named.common_shape(inputs, @graph.nodes)
  var cells = List.filled(named.count_cells(shape), T.blank)
  @compute(inputs, shape, edit cells)
  Array { shape, cells }
}

// Writes the result into `cells`, stretching it to `shape` if it's smaller. An InputError leaves
// `cells` untouched, while a CellError may leave them partly written.
//
// An integer formula's `cells` can also have 8, 16 or 32 bits. A result that doesn't fit them is an
// overflow in the operation `store`.
pub fn Formula.evaluate_into<T: Cell, Out: Destination of T.Value>(
  self,
  inputs: Inputs,
  shape: [Int],
  edit cells: [Out],
) fails InputError | CellError {
  claim if fails InputError(_) { identical(cells, old cells) }
  claim if named.all_fit(inputs, @graph.nodes, shape) and shapes.has_cells(shape, cells.size) {
    never fails InputError(_)
  } else {
    fails InputError(_)
  }

  named.check_size(shape, cells.size)
  own_shape = named.common_shape(inputs, @graph.nodes)
  if not shapes.stretches_to(own_shape, shape) { fail InputError.wrong_output(own_shape, shape) }
  @compute(inputs, shape, edit cells)
}

// The inputs have to stretch to the shape, which is that of `cells`.
fn Formula.compute<T: Cell, Out: Output>(self, inputs: Inputs, shape: [Int], edit cells: [Out])
    fails CellError {
  if cells.is_empty() { return }

  bound = terms.bind(@graph.nodes, inputs)
  shortcuts.run(bound, shape, edit cells) catch failure { fail cell_error(shape, failure) }
}

fn cell_error(shape: [Int], failure: Failure) -> CellError {
  (operation, problem) = faults.decode(failure.fault)
  CellError { position: shapes.position(shape, failure.cell), operation, problem }
}
