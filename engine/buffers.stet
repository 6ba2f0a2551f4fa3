// Where a block's values are kept, and how a kernel gets at them.

import ./faults { Fault, no_fault }
import ./graph { Scalar }
import ./inputs { Cells }
import ./lanes { Lanes }

// A few buffers of this many cells fit in the first-level cache, beside the inputs' own blocks.
pub const block_size = 256

// The type that a value's lanes have: Bool, i32, Int or F64.
pub type Form = boolean | narrow | wide | float

// `whole` is a full-size input that's read where it lies.
pub type Place = scalar(Scalar) | whole(Cells) | cycle(Size) | buffer(Size)

// The lists are only allocated when they're first needed. `faults` is stale unless `has_faults`.
pub data Buffer {
  booleans: List<Bool> = [],
  narrows: List<i32> = [],
  wides: List<Int> = [],
  floats: List<F64> = [],
  faults: List<Fault> = [],
  has_faults: Bool = false,
}

// A stretched input that repeats after `period` cells, as a row does. It's written out for a block
// more than that, so that any block can be read from it without a copy.
pub data Cycle { period: Size, cells: Buffer }

pub trait Lane: Plain {
  const blank: Self
  from_scalar(value: Scalar) -> Self uses nothing
  from_cells(cells: Cells) -> [Self] uses nothing
  held_in(buffer: Buffer) -> [Self] uses nothing
}

Bool is Lane {
  blank = false
  fn from_scalar(value: Scalar) -> Bool { value != :integer(0) }

  fn from_cells(cells: Cells) -> [Bool] {
    if cells is :booleans(all) { all } else { wrong_form() }
  }

  fn held_in(buffer: Buffer) -> [Bool] { buffer.booleans }
}

i32 is Lane {
  blank = 0
  fn from_scalar(value: Scalar) -> i32 { i32(Int.from_scalar(value)) }
  fn from_cells(_cells: Cells) -> [i32] { wrong_form() }
  fn held_in(buffer: Buffer) -> [i32] { buffer.narrows }
}

Int is Lane {
  blank = 0

  fn from_scalar(value: Scalar) -> Int {
    if value is :integer(n) { n } else { wrong_form() }
  }

  fn from_cells(cells: Cells) -> [Int] {
    if cells is :integers(all) { all } else { wrong_form() }
  }

  fn held_in(buffer: Buffer) -> [Int] { buffer.wides }
}

F64 is Lane {
  blank = 0.0

  fn from_scalar(value: Scalar) -> F64 {
    if value is :float_bits(bits) { F64.from_bits(bits) } else { wrong_form() }
  }

  fn from_cells(cells: Cells) -> [F64] {
    if cells is :floats(all) { all } else { wrong_form() }
  }

  fn held_in(buffer: Buffer) -> [F64] { buffer.floats }
}

fn wrong_form() -> never { panic("a value was read in a form that it doesn't have") }

// Each of these returns the part of a list that a block of this size uses.
pub inline fn Buffer.boolean_room(edit self, size: Size) -> edit [Bool] {
  room(edit @booleans, size, false)
}

pub inline fn Buffer.narrow_room(edit self, size: Size) -> edit [i32] {
  room(edit @narrows, size, 0)
}

pub inline fn Buffer.wide_room(edit self, size: Size) -> edit [Int] { room(edit @wides, size, 0) }

pub inline fn Buffer.float_room(edit self, size: Size) -> edit [F64] {
  room(edit @floats, size, 0.0)
}

pub inline fn Buffer.fault_room(edit self, size: Size) -> edit [Fault] {
  room(edit @faults, size, no_fault)
}

inline fn room<T: Plain>(edit list: List<T>, size: Size, blank: T) -> edit [T] {
  if list.size < size { list = List.filled(size, blank) }
  list[..size]
}

// The output's cells from `start` on. A step can read the buffers `before` and `after` the one that
// it writes.
pub data Block { start: Size, size: Size, cycles: [Cycle], before: [Buffer], after: [Buffer] }

pub inline fn Block.lanes<T: Lane>(self, place: Place) -> Lanes<T> {
  match place {
    :scalar(value) => :one(T.from_scalar(value))
    :whole(cells) => :many(T.from_cells(cells)[@start..@start + @size])
    :cycle(index) => {
      offset = @start % @cycles[index].period
      :many(T.held_in(@cycles[index].cells)[offset..offset + @size])
    }
    :buffer(index) => :many(T.held_in(@buffer(index))[..@size])
  }
}

// Returns none if no lane has a fault.
pub inline fn Block.faults(self, place: Place) -> [Fault]? {
  :buffer(index) = place else return none
  buffer = @buffer(index)
  if buffer.has_faults { buffer.faults[..@size] } else { none }
}

inline fn Block.buffer(self, index: Size) -> read Buffer {
  if index < @before.size { return @before[index] }
  @after.get(index - @before.size - 1) else panic("a step never reads its own buffer")
}
