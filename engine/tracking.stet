// Follows each lane's fault through a block's instructions. It's only done for a block that may
// have one, to learn whether it reaches the result.

import ./condition_kernels
import ./exact
import ./faults { Fault, mark, no_fault }
import ./float_kernels
import ./instructions { Instruction, Op }
import ./integer_kernels
import ./lanes { Row, block_size, combine, fill }
import ./limit_kernels { mark_crossed }
import ./machine { Accumulator, has_crossed_limits }
import ./slots { Slots }

// The faults of the value in the accumulator, and of those in the slots.
pub type Tracker {
  pub readonly held: Row<Fault> = [no_fault; block_size],
  saved: List<Row<Fault>>,
  // An instruction overwrites its operand, which is needed to say what went wrong.
  wide_operand: Row<Int> = [0; block_size],
  float_operand: Row<F64> = [0.0; block_size],
}

pub inline fn Tracker.new(slot_count: Size) -> Tracker {
  Tracker { saved: List.filled(slot_count, [no_fault; block_size]) }
}

// Carries out an instruction, and works out the faults of its answer.
pub inline fn Tracker.execute(
  edit self,
  instruction: Instruction,
  start: Size,
  edit machine: Accumulator,
  edit slots: Slots,
) {
  // A choice has its condition's fault, or else the chosen side's, and never the other side's.
  claim every lane in 0..block_size {
    chosen = if (old machine).booleans[lane] { instruction.slot } else { instruction.second_slot }
    earlier = (old @held)[lane]
    if instruction.op is :choose(_) {
      @held[lane] == if earlier != no_fault { earlier } else { (old @saved)[chosen][lane] }
    }
  }

  // A clamp has the first fault of its value, its low limit and its high limit. If they have none,
  // it's an invalid value just where the limits are crossed.
  claim every lane in 0..block_size {
    if instruction.op is :checked_clamp(_) {
      (low, high) = (@saved[instruction.slot][lane], @saved[instruction.second_slot][lane])
      own = mark(
        has_crossed_limits(instruction, old slots, lane),
        faults.encode(:clamp, :invalid_value),
      )
      @held[lane] == first(first(first((old @held)[lane], low), high), own)
    }
  }

  // No other instruction drops the fault of an operand.
  claim every lane in 0..block_size {
    if instruction.op is not :load(_) | :fill(_, _) | :get(_) and (old @held)[lane] != no_fault {
      @held[lane] != no_fault
    }
  }

  claim every lane in 0..block_size {
    if has_two_operands(instruction.op) and (old @saved)[instruction.slot][lane] != no_fault {
      @held[lane] != no_fault
    }
  }

  // An integer's lane gets a fault if it fails. A float's is only tested, and so is that the
  // assembler never reverses a division.
  claim every lane in 0..block_size {
    if instruction.op is not :check_finite
        and not (instruction.op is :divide(_, _, _) and instruction.is_reversed)
        and (old machine).must_report(instruction, old slots, lane) {
      @held[lane] != no_fault
    }
  }

  // Arithmetic on two Ints makes no fault up, whatever has gone wrong in the other lanes.
  claim every lane in 0..block_size {
    if has_wide_answer(instruction, (old machine).wides[lane], old slots, lane)
        and (old @held)[lane] == no_fault
        and @saved[instruction.slot][lane] == no_fault {
      @held[lane] == no_fault
    }
  }

  // Faults go to and from a slot with their value, and an input has none.
  claim @saved
    == if instruction.op is :save(_) {
      (old @saved).with_item_at(instruction.slot, old @held)
    } else {
      old @saved
    }

  claim if instruction.op is :get(_) { @held == @saved[instruction.slot] }
  claim if instruction.op is :load(_) | :fill(_, _) {
    every fault in @held { fault == no_fault }
  }

  Instruction { op, slot, second_slot, is_reversed } = instruction
  match op {
    :check_finite => return
    :load(_) | :fill(_, _) => fill(edit @held, _ => no_fault)
    :get(_) => @held = @saved[slot]
    :save(_) => @saved[slot] = @held
    :unary(:wide, _) => fill(edit @wide_operand, lane => machine.wides[lane])
    :unary(:float, _) | :square => fill(edit @float_operand, lane => machine.floats[lane])
    :on_wides(_) | :divide(:wide, _, _) => {
      fill(edit @wide_operand, lane => machine.wides[lane])
      @inherit(slot, is_reversed)
    }
    :on_floats(_) => {
      fill(edit @float_operand, lane => machine.floats[lane])
      @inherit(slot, is_reversed)
    }
    :on_narrows(_) | :bounded_multiply | :divide(_, _, _) | :compare(_, _) =>
      @inherit(slot, is_reversed)
    :choose(_) => @choose(machine.booleans, slot, second_slot)
    :checked_clamp(_) => {
      @inherit(slot, false)
      @inherit(second_slot, false)
    }
    :unary(_, _) | :widen | :max_then_min(_, _, _) | :look_up(_) | :divide_by(_, _, _, _) => {}
  }

  is_flagged = machine.execute(instruction, start, edit slots) or match op {
    :on_floats(_) =>
      float_kernels.may_have_fault(@float_operand, slots.float_row(slot), machine.floats)
    :unary(:float, :square_root) | :square =>
      float_kernels.may_have_fault(@float_operand, @float_operand, machine.floats)
    else => false
  }

  if is_flagged {
    own = @own_faults(instruction, machine.floats, slots)
    combine(edit @held, own, first)
  }
}

spec fn has_wide_answer(instruction: Instruction, held: Int, slots: Slots, lane: Int) -> Bool {
  other = slots.wides.get((slots.offsets.get(instruction.slot) else 0) + lane) else 0
  (a, b) = if instruction.is_reversed { (other, held) } else { (held, other) }
  instruction.op is :on_wides(operation) | :divide(:wide, operation, _)
    and exact.has_answer(operation, a, b)
}

spec fn has_two_operands(op: Op) -> Bool {
  op is :on_narrows(_) | :on_wides(_) | :on_floats(_) | :bounded_multiply
    or op is :divide(_, _, _) | :compare(_, _)
}

inline fn Tracker.inherit(edit self, slot: Size, is_reversed: Bool) {
  claim every lane in 0..block_size {
    (held, other) = ((old @held)[lane], @saved[slot][lane])
    @held[lane] == if is_reversed { first(other, held) } else { first(held, other) }
  }

  if is_reversed {
    combine(edit @held, @saved[slot], (right, left) => first(left, right))
  } else {
    combine(edit @held, @saved[slot], first)
  }
}

// A plain evaluation meets the faults of operands first, from left to right.
inline fn first(earlier: Fault, later: Fault) -> Fault {
  if earlier != no_fault { earlier } else { later }
}

// Only the chosen side's faults are kept.
inline fn Tracker.choose(edit self, condition: Row<Bool>, yes: Size, no: Size) {
  claim every lane in 0..block_size {
    @held[lane] == first((old @held)[lane], @saved[if condition[lane] { yes } else { no }][lane])
  }

  var chosen = [no_fault; block_size]
  condition_kernels.choose(condition, @saved[yes], @saved[no], edit chosen)
  combine(edit @held, chosen, first)
}

// The faults that the instruction made itself.
inline fn Tracker.own_faults(
  self,
  instruction: Instruction,
  answers: Row<F64>,
  slots: Slots,
) -> Row<Fault> {
  claim every lane in 0..block_size {
    at = (slots.offsets.get(instruction.slot) else 0) + lane
    has_fault = result[lane] != no_fault
    match instruction.op {
      :divide(:narrow, _, _) => has_fault == (slots.narrows.get(at) == 0)
      :on_wides(_) | :divide(:wide, _, _) =>
        has_fault != has_wide_answer(instruction, @wide_operand[lane], slots, lane)
      :checked_clamp(_) => result[lane]
        == mark(has_crossed_limits(instruction, slots, lane), faults.encode(:clamp, :invalid_value))
      else => true
    }
  }

  Instruction { slot, second_slot, is_reversed, .. } = instruction
  var own = [no_fault; block_size]
  match instruction.op {
    :divide(:narrow, operation, _) => {
      (divisors, by_zero) = (slots.narrow_row(slot), faults.encode(operation, :division_by_zero))
      fill(edit own, lane => mark(divisors[lane] == 0, by_zero))
    }
    :on_wides(operation) | :divide(_, operation, _) => {
      (a, b) = in_order(@wide_operand, slots.wide_row(slot), is_reversed)
      integer_kernels.find_faults(operation, a, b, edit own)
    }
    :on_floats(operation) => {
      (a, b) = in_order(@float_operand, slots.float_row(slot), is_reversed)
      float_kernels.find_faults(operation, a, b, answers, edit own)
    }
    :unary(:wide, operation) =>
      integer_kernels.find_faults(operation, @wide_operand, @wide_operand, edit own)
    :unary(_, :to_integer) => float_kernels.find_conversion_faults(@float_operand, edit own)
    :unary(_, operation) =>
      float_kernels.find_faults(operation, @float_operand, @float_operand, answers, edit own)
    :square =>
      float_kernels.find_faults(:multiply, @float_operand, @float_operand, answers, edit own)
    :checked_clamp(:narrow) =>
      mark_crossed(slots.narrow_row(slot), slots.narrow_row(second_slot), edit own)
    :checked_clamp(:wide) =>
      mark_crossed(slots.wide_row(slot), slots.wide_row(second_slot), edit own)
    :checked_clamp(:float) =>
      mark_crossed(slots.float_row(slot), slots.float_row(second_slot), edit own)
    else => panic("this instruction has no faults")
  }

  own
}

inline fn in_order<T: Plain>(held: [T], other: [T], is_reversed: Bool) -> ([T], [T]) {
  if is_reversed { (other, held) } else { (held, other) }
}
