// Carries out one instruction on a block. It's all inlined into the loop that runs the blocks, so
// going on to the next instruction takes only a jump.

import cpu/simd
import ./condition_kernels { choose, compare, mirrored }
import ./exact
import ./float_kernels
import ./graph { Operation }
import ./inputs { Cells }
import ./instructions { Form, Instruction }
import ./integer_kernels
import ./integers { fits }
import ./lanes { Lane, Row, block_size, fill, update }
import ./limit_kernels { checked_clamp, max_then_min }
import ./narrow_kernels
import ./slots { Slots }
import ./streams
import ./tables

// Only the row for the form of the last value matters.
pub data Accumulator {
  booleans: Row<Bool> = [false; block_size],
  narrows: Row<i32> = [0; block_size],
  wides: Row<Int> = [0; block_size],
  floats: Row<F64> = [0.0; block_size],
}

// `start` is the block's first cell. Returns true if a lane may have a fault. A float's fault is
// only noticed by a later `check_finite`.
pub inline fn Accumulator.execute(
  edit self,
  instruction: Instruction,
  start: Size,
  edit slots: Slots,
) -> Bool {
  // No lane fails unnoticed, unless it's by the zero divisor of a guarded division.
  claim every lane in 0..block_size {
    if (old self).must_report(instruction, old slots, lane) { result }
  }

  claim if result { instruction.op.may_fail() }
  claim instruction.op is :save(_) or identical(slots, old slots)

  (slot, is_reversed) = (instruction.slot, instruction.is_reversed)
  match instruction.op {
    :load(cells) => @load(cells, start)
    :fill(:boolean, value) => fill(edit @booleans, _ => value.as_integer() != 0)
    :fill(:narrow, value) => fill(edit @narrows, _ => i32(value.as_integer()))
    :fill(:wide, value) => fill(edit @wides, _ => value.as_integer())
    :fill(:float, value) => fill(edit @floats, _ => value.as_float())
    :get(:boolean) => copy_row(slots.boolean_row(slot), edit @booleans)
    :get(:narrow) => copy_row(slots.narrow_row(slot), edit @narrows)
    :get(:wide) => copy_row(slots.wide_row(slot), edit @wides)
    :get(:float) => copy_row(slots.float_row(slot), edit @floats)
    :save(:boolean) => copy_row(@booleans, edit slots.boolean_row(slot))
    :save(:narrow) => copy_row(@narrows, edit slots.narrow_row(slot))
    :save(:wide) => copy_row(@wides, edit slots.wide_row(slot))
    :save(:float) => copy_row(@floats, edit slots.float_row(slot))
    :unary(:narrow, :to_float) => fill(edit @floats, lane => F64(@narrows[lane]))
    :unary(:wide, :to_float) => fill(edit @floats, lane => F64(@wides[lane]))
    :unary(_, :to_integer) => return float_kernels.to_integer(@floats, edit @wides)
    :unary(:narrow, operation) => narrow_kernels.apply_unary(operation, edit @narrows)
    :unary(:wide, operation) => return integer_kernels.apply_unary(operation, edit @wides)
    :unary(_, operation) => float_kernels.apply_unary(operation, edit @floats)
    :widen => fill(edit @wides, lane => Int(@narrows[lane]))
    :square => update(edit @floats, x => x * x)
    :max_then_min(:narrow, low, high) => max_then_min(edit @narrows, i32(low), i32(high))
    :max_then_min(_, low, high) => max_then_min(edit @wides, low, high)
    :look_up(answers) => @look_up(answers)
    :divide_by(:narrow, operation, divisor, reciprocal) =>
      narrow_kernels.divide_by(operation, edit @narrows, i32(divisor), reciprocal)
    :divide_by(_, operation, divisor, reciprocal) =>
      integer_kernels.divide_by(operation, edit @wides, divisor, reciprocal)
    :check_finite => return not float_kernels.is_all_finite(@floats)
    :on_narrows(operation) =>
      narrow_kernels.apply(operation, edit @narrows, slots.narrow_row(slot), is_reversed)
    :on_wides(operation) =>
      return integer_kernels.apply(operation, edit @wides, slots.wide_row(slot), is_reversed)
    :on_floats(operation) =>
      float_kernels.apply(operation, edit @floats, slots.float_row(slot), is_reversed)
    :bounded_multiply => integer_kernels.bounded_multiply(edit @wides, slots.wide_row(slot))
    :divide(:narrow, operation, is_guarded) =>
      return narrow_kernels.divide(operation, edit @narrows, slots.narrow_row(slot), is_guarded)
    :divide(_, operation, is_guarded) =>
      return integer_kernels.divide(operation, edit @wides, slots.wide_row(slot), is_guarded)
    :compare(form, operation) =>
      @compare(form, if is_reversed { mirrored(operation) } else { operation }, slot, slots)
    :choose(form) => @choose(form, slot, instruction.second_slot, slots)
    :checked_clamp(form) => return @checked_clamp(form, slot, instruction.second_slot, slots)
  }

  false
}

// Whether an instruction that gives an Int, divides or clamps has no answer in this lane, or one
// that checks a float finds a NaN or an infinity. It leaves out the overflows that ranges rule out.
pub spec fn Accumulator.must_report(
  self,
  instruction: Instruction,
  slots: Slots,
  lane: Lane,
) -> Bool {
  at = (slots.offsets.get(instruction.slot) else 0) + lane
  (held, other) = (@wides[lane], slots.wides.get(at) else 0)
  match instruction.op {
    :on_wides(operation) =>
      not fits(exact.answer_for(operation, held, other, instruction.is_reversed))
    :unary(:wide, :negate | :absolute) => not fits(-held)
    :divide(:wide, operation, is_guarded) => operation is :divide | :remainder
      and not exact.has_answer(operation, held, other)
      and not (is_guarded and other == 0)
    :divide(:narrow, _, is_guarded) => slots.narrows.get(at) == 0 and not is_guarded
    :unary(:float, :to_integer) =>
      not (-9_223_372_036_854_775_808.0 <= @floats[lane] < 9_223_372_036_854_775_808.0)
    :check_finite => not @floats[lane].is_finite()
    :checked_clamp(_) => has_crossed_limits(instruction, slots, lane)
    else => false
  }
}

// Whether it's a checked clamp whose low limit is above its high one in this lane.
pub spec fn has_crossed_limits(instruction: Instruction, slots: Slots, lane: Lane) -> Bool {
  low = (slots.offsets.get(instruction.slot) else 0) + lane
  high = (slots.offsets.get(instruction.second_slot) else 0) + lane
  match instruction.op {
    :checked_clamp(:narrow) => (slots.narrows.get(low) else 0) > (slots.narrows.get(high) else 0)
    :checked_clamp(:wide) => (slots.wides.get(low) else 0) > (slots.wides.get(high) else 0)
    :checked_clamp(:float) => (slots.floats.get(low) else 0.0) > (slots.floats.get(high) else 0.0)
    else => false
  }
}

inline fn copy_row<T: Plain>(from: [T], edit to: [T]) {
  for lane in 0..block_size { to[lane] = from[lane] }
}

inline fn Accumulator.load(edit self, cells: Cells, start: Size) {
  match cells {
    :booleans(all) => streams.load(all, 1, start, edit @booleans, cell => cell)
    :u8s(all) => streams.load(all, 1, start, edit @narrows, i32)
    :i8s(all) => streams.load(all, 1, start, edit @narrows, i32)
    :u16s(all) => streams.load(all, 2, start, edit @narrows, i32)
    :i16s(all) => streams.load(all, 2, start, edit @narrows, i32)
    :u32s(all) => streams.load(all, 4, start, edit @wides, Int)
    :i32s(all) => streams.load(all, 4, start, edit @wides, Int)
    :integers(all) => streams.load(all, 8, start, edit @wides, Int)
    :f32s(all) => streams.load(all, 4, start, edit @floats, F64)
    :floats(all) => streams.load(all, 8, start, edit @floats, F64)
    :one(_) => panic("a single cell is a constant")
  }
}

inline fn Accumulator.look_up(edit self, answers: Cells) {
  simd.enable_gathers()

  match answers {
    :booleans(all) => tables.look_up(all, @narrows, edit @booleans)
    :i32s(all) => tables.look_up(all, copy @narrows, edit @narrows)
    :integers(all) => tables.look_up(all, @narrows, edit @wides)
    :floats(all) => tables.look_up(all, @narrows, edit @floats)
    else => panic("a table has one of the forms")
  }
}

inline fn Accumulator.compare(
  edit self,
  form: Form,
  operation: Operation,
  slot: Size,
  slots: Slots,
) {
  match form {
    :boolean => compare(operation, copy @booleans, slots.boolean_row(slot), edit @booleans)
    :narrow => compare(operation, @narrows, slots.narrow_row(slot), edit @booleans)
    :wide => compare(operation, @wides, slots.wide_row(slot), edit @booleans)
    :float => compare(operation, @floats, slots.float_row(slot), edit @booleans)
  }
}

inline fn Accumulator.choose(edit self, form: Form, yes: Size, no: Size, slots: Slots) {
  match form {
    :boolean =>
      choose(copy @booleans, slots.boolean_row(yes), slots.boolean_row(no), edit @booleans)
    :narrow => choose(@booleans, slots.narrow_row(yes), slots.narrow_row(no), edit @narrows)
    :wide => choose(@booleans, slots.wide_row(yes), slots.wide_row(no), edit @wides)
    :float => choose(@booleans, slots.float_row(yes), slots.float_row(no), edit @floats)
  }
}

// Each form has its own `min` and `max`, since generic ones would take -0 and 0 as equal.
inline fn Accumulator.checked_clamp(
  edit self,
  form: Form,
  low: Size,
  high: Size,
  slots: Slots,
) -> Bool {
  match form {
    :narrow => checked_clamp(
      edit @narrows,
      slots.narrow_row(low),
      slots.narrow_row(high),
      (x, a, b) => min(max(x, a), b),
    )
    :wide => checked_clamp(
      edit @wides,
      slots.wide_row(low),
      slots.wide_row(high),
      (x, a, b) => min(max(x, a), b),
    )
    :float => checked_clamp(
      edit @floats,
      slots.float_row(low),
      slots.float_row(high),
      (x, a, b) => min(max(x, a), b),
    )
    :boolean => panic("a condition can't be clamped")
  }
}
