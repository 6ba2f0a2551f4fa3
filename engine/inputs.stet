// The named arrays that a formula reads, and the check that they fit it and each other.

import ./graph { Kind, Node, Scalar }
import ./shapes

// A call that fails with one of these hasn't written any output.
pub type InputError =
  | bad_shape(shape: List<Int>)
  | wrong_size(shape: List<Int>, cell_count: Int)
  | missing(name: Text)
  | wrong_type(name: Text, expected: Kind, found: Kind)
  | clash(name: Text, shape: List<Int>, others: List<Int>)
  | wrong_output(shape: List<Int>, output: List<Int>)
  | bad_axis(axis: Int, shape: List<Int>)
  | repeated_axis(axis: Int)
  | crossed_filter(formula: List<Int>, filter: List<Int>)

InputError is Shown {
  fn text(self) -> Text {
    match self {
      :bad_shape(shape) => "the shape {shape} has a negative extent, or too many cells"
      :wrong_size(shape, count) =>
        "an array of {count.with_noun("cell")} can't have the shape {shape}"
      :missing(name) => "no input is named {name}"
      :wrong_type(name, expected, found) =>
        "{name} has {found.name} cells, but is used as {expected.name}"
      :clash(name, shape, others) => "{name} has the shape {shape}, which doesn't fit {others}"
      :wrong_output(shape, output) => "a result of shape {shape} doesn't fit an output of {output}"
      :bad_axis(axis, shape) => "a grid of shape {shape} has no axis {axis}"
      :repeated_axis(axis) => "the axis {axis} is named twice"
      :crossed_filter(formula, filter) =>
        "a filter of shape {filter} doesn't fit a formula of shape {formula}"
    }
  }
}

// An array's cells are borrowed, in row-major order.
internal type Cells =
  | one(Scalar)
  | integers([Int])
  | floats([F64])
  | booleans([Bool])
  | u8s([u8])
  | i8s([i8])
  | u16s([u16])
  | i16s([i16])
  | u32s([u32])
  | i32s([i32])
  | f32s([F32])

internal fn Cells.size(self) -> Size {
  match self {
    :one(_) => 1
    :integers(cells) => cells.size
    :floats(cells) => cells.size
    :booleans(cells) => cells.size
    :u8s(cells) => cells.size
    :i8s(cells) => cells.size
    :u16s(cells) => cells.size
    :i16s(cells) => cells.size
    :u32s(cells) => cells.size
    :i32s(cells) => cells.size
    :f32s(cells) => cells.size
  }
}

internal data Input { kind: Kind, shape: List<Int>, cells: Cells }

// A type that an input's cells can have. Compact ones are widened to Int or F64 a block at a
// time, so that the caller needn't make a wide copy.
pub trait Element: Plain {
  const kind: Kind
  scalar(self) -> Scalar
  many(cells: [Self]) -> Cells
    claim result.size() == cells.size
}

Int is Element {
  kind = :integer
  fn scalar(self) -> Scalar { :integer(self) }
  fn many(cells: [Int]) -> Cells { :integers(cells) }
}

F64 is Element {
  kind = :float
  fn scalar(self) -> Scalar { :float_bits(@bits()) }
  fn many(cells: [F64]) -> Cells { :floats(cells) }
}

Bool is Element {
  kind = :boolean
  fn scalar(self) -> Scalar { :integer(Int(self)) }
  fn many(cells: [Bool]) -> Cells { :booleans(cells) }
}

u8 is Element {
  kind = :integer
  fn scalar(self) -> Scalar { :integer(self) }
  fn many(cells: [u8]) -> Cells { :u8s(cells) }
}

i8 is Element {
  kind = :integer
  fn scalar(self) -> Scalar { :integer(self) }
  fn many(cells: [i8]) -> Cells { :i8s(cells) }
}

u16 is Element {
  kind = :integer
  fn scalar(self) -> Scalar { :integer(self) }
  fn many(cells: [u16]) -> Cells { :u16s(cells) }
}

i16 is Element {
  kind = :integer
  fn scalar(self) -> Scalar { :integer(self) }
  fn many(cells: [i16]) -> Cells { :i16s(cells) }
}

u32 is Element {
  kind = :integer
  fn scalar(self) -> Scalar { :integer(self) }
  fn many(cells: [u32]) -> Cells { :u32s(cells) }
}

i32 is Element {
  kind = :integer
  fn scalar(self) -> Scalar { :integer(self) }
  fn many(cells: [i32]) -> Cells { :i32s(cells) }
}

F32 is Element {
  kind = :float
  fn scalar(self) -> Scalar { :float_bits(F64(self).bits()) }
  fn many(cells: [F32]) -> Cells { :f32s(cells) }
}

internal fn as_cells<T: Element>(cells: [T]) -> Cells {
  if cells is [only] { :one(only.scalar()) } else { T.many(cells) }
}

// Arrays by name. They're borrowed and never copied.
pub type Inputs { arrays: Map<Text, Input> }

pub fn Inputs.new() -> Inputs { Inputs { arrays: Map() } }

// Gives a name to an array whose cells are in row-major order, replacing any that had that name.
pub fn Inputs.set<T: Element>(edit self, name: Str, shape: [Int], cells: [T]) fails InputError {
  from cells
  claim succeeds == shapes.has_cells(shape, cells.size)
  claim if succeeds {
    @get(name) is some(input)
      and input.kind == T.kind
      and input.shape == shape
      and input.cells.size() == cells.size
  }

  claim every other: Text {
    other == name or identical(@get(other), (old self).get(other))
  }

  claim if fails { identical(self, old self) }

  check_size(shape, cells.size)
  @arrays[name] = Input { kind: T.kind, shape, cells: as_cells(cells) }
}

// Gives a name to a single value, which fits any shape.
pub fn Inputs.set_scalar<T: Element>(edit self, name: Str, value: T) {
  claim @get(name) is some(input)
    and input.kind == T.kind
    and input.shape.is_empty()
    and input.cells is :one(scalar)
    and scalar == value.scalar()

  claim every other: Text {
    other == name or identical(@get(other), (old self).get(other))
  }

  @arrays[name] = Input { kind: T.kind, shape: [], cells: :one(value.scalar()) }
}

internal fn Inputs.get(self, name: Str) -> read Input? { @arrays.get(name) }

// Returns the shape that all of a formula's inputs stretch to. Arrays that it doesn't use are
// ignored.
pub fn common_shape(inputs: Inputs, nodes: [Node]) -> List<Int> fails InputError {
  claim if succeeds { all_fit(inputs, nodes, result) }
  claim every target: List<Int> {
    if all_fit(inputs, nodes, target) { succeeds and shapes.can_stretch(result, target) }
  }

  var shape = List<Int>()
  for node in nodes {
    :input(name) = node.action else continue
    input = inputs.get(name) else fail :missing(name)
    if input.kind != node.kind { fail :wrong_type(name, node.kind, input.kind) }
    if shapes.stretches_to(input.shape, shape) { continue }
    shape = shapes.combine(shape, input.shape) else fail :clash(name, input.shape, shape)
  }

  shape
}

pub fn count_cells(shape: [Int]) -> Size fails InputError {
  shapes.cell_count(shape) else fail :bad_shape(shape)
}

pub fn check_size(shape: [Int], cell_count: Size) fails InputError {
  if count_cells(shape) != cell_count { fail :wrong_size(shape, cell_count) }
}

// Whether each input that the nodes name is there, has the right kind and stretches to the shape.
pub spec fn all_fit(inputs: Inputs, nodes: [Node], shape: [Int]) -> Bool {
  every node in nodes {
    if node.action is :input(name) {
      inputs.arrays.get(name) is some(input)
        and input.kind == node.kind
        and shapes.can_stretch(input.shape, shape)
    }
  }
}

// Whether the inputs fit this shape, and it stretches to any other that they fit.
pub spec fn is_smallest_fit(inputs: Inputs, nodes: [Node], shape: [Int]) -> Bool {
  all_fit(inputs, nodes, shape) and every other: List<Int> {
    if all_fit(inputs, nodes, other) { shapes.can_stretch(shape, other) }
  }
}
