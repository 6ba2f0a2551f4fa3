// The buffers that a core keeps while it runs a chunk of the output.

import cpu/simd512
import ./instructions { Form }
import ./lanes { block_size }
import ./program { Program }
import ./stretch { Stretch }

// A stretched input that doesn't repeat soon is copied this many cells at a time.
pub const span_size = 16 * block_size

// The cells that all inputs which do repeat may have together. They stay in the second-level cache.
const cycle_budget = 1 << 15

// A slot's block starts at its offset, in the list for its form.
pub data Slots {
  booleans: List<Bool> = [],
  narrows: List<i32> = [],
  wides: List<Int> = [],
  floats: List<F64> = [],
  offsets: List<Size> = [],
  windows: List<Window> = [],
}

// A stretched input's slot moves along the `size` cells from `base` on, and then starts again. If
// they're a cycle, such as a row, they're written once, with a block to spare. Otherwise they're
// written for each span.
data Window { slot: Size, base: Size, size: Size, is_cycle: Bool, stretch: Stretch }

// For the `size` cells of the output from `start` on.
pub fn Slots.new(program: Program, start: Size, size: Size) -> Slots {
  // They take at most 8 KB each, and 256 KB for rows, whatever the grid's size.
  claim result.booleans.size + result.narrows.size + result.wides.size + result.floats.size
    <= 1024 * program.code.slots.size + 32_768

  var slots = Slots {}, totals = [0; 4], cycle_room: Int = cycle_budget
  slots.offsets.reserve(program.code.slots.size)
  for at, slot in program.code.slots {
    invariant cycle_room >= 0
    invariant totals[0] + totals[1] + totals[2] + totals[3] + cycle_room
      <= span_size * at + cycle_budget

    edit total = totals[Int(slot.form)]
    slots.offsets.push(total)
    var length = block_size
    if slot.holds is some(:stretched(grid)) {
      stretch = Stretch(grid.shape, program.shape)

      // A short period is repeated until it's a whole number of blocks.
      period = stretch.period
      turn = if period < block_size { period / period.gcd(block_size) * block_size } else { period }
      is_cycle = turn <= min(cycle_room, size / 2)
      window_size = if is_cycle { turn } else { min(span_size, size.round_up(block_size)) }
      slots.windows.push(Window { slot: at, base: total, size: window_size, is_cycle, stretch })
      length = window_size.round_up(block_size) + if is_cycle { block_size } else { 0 }
      if is_cycle { cycle_room -= turn }
    }

    total += length
  }

  slots.booleans = List.filled(totals[Int(Form.boolean)], false)
  slots.narrows = List.filled(totals[Int(Form.narrow)], 0)
  slots.wides = List.filled(totals[Int(Form.wide)], 0)
  slots.floats = List.filled(totals[Int(Form.float)], 0.0)
  slots.write_constants(program)
  for at in 0..slots.windows.size {
    if slots.windows[at].is_cycle {
      slots.write(program, at, start, slots.windows[at].size + block_size)
    }
  }

  slots
}

pub fn Slots.has_spans(self) -> Bool { @windows.any(window => not window.is_cycle) }

// Moves on, or back, to any cell of the output. The slots have to have been made from its cell 0.
pub fn Slots.seek(edit self, cell: Size) {
  for window in @windows {
    @offsets[window.slot] = window.base + if window.is_cycle { cell % window.size } else { 0 }
  }
}

// Readies the slots for a span of the output.
pub fn Slots.start_span(edit self, program: Program, start: Size, size: Size) {
  for at in 0..@windows.size {
    if not @windows[at].is_cycle { @write(program, at, start, size) }
  }
}

pub inline fn Slots.next_block(edit self) {
  for window in @windows {
    edit offset = @offsets[window.slot]
    next = offset + block_size
    offset = if next < window.base + window.size { next } else { next - window.size }
  }
}

pub inline fn Slots.boolean_row(self, slot: Size) -> edit [Bool] {
  row(edit @booleans, @offsets[slot])
}

pub inline fn Slots.narrow_row(self, slot: Size) -> edit [i32] {
  row(edit @narrows, @offsets[slot])
}

pub inline fn Slots.wide_row(self, slot: Size) -> edit [Int] { row(edit @wides, @offsets[slot]) }
pub inline fn Slots.float_row(self, slot: Size) -> edit [F64] { row(edit @floats, @offsets[slot]) }

inline fn row<T: Plain>(cells: [T], offset: Size) -> edit [T] { cells[offset..offset + block_size] }

simd fn Slots.write_constants(edit self, program: Program) {
  simd512.enable()

  for at, slot in program.code.slots {
    some(:constant(value)) = slot.holds else continue
    match slot.form {
      :boolean => repeat(value.as_integer() != 0, edit @boolean_row(at))
      :narrow => repeat(i32(value.as_integer()), edit @narrow_row(at))
      :wide => repeat(value.as_integer(), edit @wide_row(at))
      :float => repeat(value.as_float(), edit @float_row(at))
    }
  }
}

inline fn repeat<T: Plain>(value: T, edit out: [T]) {
  for lane in 0..block_size { out[lane] = value }
}

// Fills a window with `size` stretched cells from `start` on.
simd fn Slots.write(edit self, program: Program, at: Size, start: Size, size: Size) {
  simd512.enable()

  window = @windows[at]
  slot = program.code.slots[window.slot]
  some(:stretched(grid)) = slot.holds else panic("it has a window")
  refill = Refill {
    stretch: window.stretch,
    form: slot.form,
    start,
    from: window.base,
    to: window.base + size,
  }

  match grid.cells {
    :booleans(all) => refill.gather(all, edit @booleans, cell => cell)
    :integers(all) => refill.gather_integers(all, edit @narrows, edit @wides, Int)
    :u8s(all) => refill.gather_integers(all, edit @narrows, edit @wides, Int)
    :i8s(all) => refill.gather_integers(all, edit @narrows, edit @wides, Int)
    :u16s(all) => refill.gather_integers(all, edit @narrows, edit @wides, Int)
    :i16s(all) => refill.gather_integers(all, edit @narrows, edit @wides, Int)
    :u32s(all) => refill.gather_integers(all, edit @narrows, edit @wides, Int)
    :i32s(all) => refill.gather_integers(all, edit @narrows, edit @wides, Int)
    :floats(all) => refill.gather(all, edit @floats, F64)
    :f32s(all) => refill.gather(all, edit @floats, F64)
    :one(_) => panic("a single cell is a constant")
  }
}

// The stretched cells from `start` on, which go in `from..to` of a form's list.
type Refill { stretch: read Stretch, form: Form, start: Size, from: Size, to: Size }

inline fn Refill.gather<From: Plain, To: Plain>(
  self,
  cells: [From],
  edit list: [To],
  convert: fn(From) -> To,
) {
  @stretch.gather(cells, @start, edit list[@from..@to], convert)
}

// A narrow form is only asked for if every cell fits it.
inline fn Refill.gather_integers<T: Plain>(
  self,
  cells: [T],
  edit narrows: [i32],
  edit wides: [Int],
  to_int: fn(T) -> Int,
) {
  if @form is :narrow {
    @gather(cells, edit narrows, n => i32(to_int(n)))
  } else {
    @gather(cells, edit wides, to_int)
  }
}
