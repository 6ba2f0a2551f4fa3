// Follows each lane's fault through a block's instructions. It's only done for a block that may
// have one, to learn whether it reaches the result.

import ./condition_kernels
import ./faults { Fault, mark, no_fault }
import ./float_kernels
import ./instructions { Instruction }
import ./integer_kernels
import ./lanes { Row, block_size, combine, fill }
import ./machine { Accumulator }
import ./slots { Slots }

// The faults of the value in the accumulator, and of those in the slots.
pub type Tracker { pub readonly held: Row<Fault> = [no_fault; block_size], saved: List<Row<Fault>> }

pub fn Tracker.new(slot_count: Size) -> Tracker {
  Tracker { saved: List.filled(slot_count, [no_fault; block_size]) }
}

// Carries out an instruction, and works out the faults of its answer.
pub inline fn Tracker.execute(
  edit self,
  instruction: Instruction,
  start: Size,
  edit machine: Accumulator,
  edit slots: Slots,
) {
  Instruction { op, slot, second_slot, is_reversed } = instruction
  if op is :check_finite { return }

  // An instruction overwrites its operand, which is needed to say what went wrong.
  var operand = Accumulator {}
  match op {
    :on_wides(_) | :divide(:wide, _, _) | :unary(:wide, _) => operand.wides = machine.wides
    :on_floats(_) | :unary(:float, _) | :square => operand.floats = machine.floats
    :choose(_) => @choose(machine.booleans, slot, second_slot)
    else => {}
  }

  is_flagged = machine.execute(instruction, start, edit slots)
  match op {
    :load(_) | :fill(_, _) => fill(edit @held, _ => no_fault)
    :get(_) => @held = @saved[slot]
    :save(_) => @saved[slot] = @held
    :on_narrows(_)
        | :on_wides(_)
        | :on_floats(_)
        | :bounded_multiply
        | :divide(_, _, _)
        | :compare(_, _) => {
      combine(edit @held, @saved[slot], (held, other) => if is_reversed {
        first(other, held)
      } else {
        first(held, other)
      })
    }
    else => {}
  }

  makes_float = op is :on_floats(_) | :unary(:float, :square_root) | :square
  if is_flagged or (makes_float and not float_kernels.is_all_finite(machine.floats)) {
    own = own_faults(instruction, operand, machine, slots)
    combine(edit @held, own, first)
  }
}

// A plain evaluation meets the faults of operands first, from left to right.
inline fn first(earlier: Fault, later: Fault) -> Fault {
  if earlier != no_fault { earlier } else { later }
}

// Only the chosen side's faults are kept.
inline fn Tracker.choose(edit self, condition: Row<Bool>, yes: Size, no: Size) {
  var chosen = [no_fault; block_size]
  condition_kernels.choose(condition, @saved[yes], @saved[no], edit chosen)
  combine(edit @held, chosen, first)
}

// The faults that the instruction made itself.
inline fn own_faults(
  instruction: Instruction,
  operand: Accumulator,
  answer: Accumulator,
  slots: Slots,
) -> Row<Fault> {
  (slot, is_reversed) = (instruction.slot, instruction.is_reversed)
  var own = [no_fault; block_size]
  match instruction.op {
    :divide(:narrow, operation, _) => {
      (divisors, by_zero) = (slots.narrow_row(slot), faults.encode(operation, :division_by_zero))
      fill(edit own, lane => mark(divisors[lane] == 0, by_zero))
    }
    :on_wides(operation) | :divide(_, operation, _) => {
      (a, b) = in_order(operand.wides, slots.wide_row(slot), is_reversed)
      integer_kernels.find_faults(operation, a, b, edit own)
    }
    :on_floats(operation) => {
      (a, b) = in_order(operand.floats, slots.float_row(slot), is_reversed)
      float_kernels.find_faults(operation, a, b, answer.floats, edit own)
    }
    :unary(:wide, operation) =>
      integer_kernels.find_faults(operation, operand.wides, operand.wides, edit own)
    :unary(_, :to_integer) => float_kernels.find_conversion_faults(operand.floats, edit own)
    :unary(_, operation) =>
      float_kernels.find_faults(operation, operand.floats, operand.floats, answer.floats, edit own)
    :square =>
      float_kernels.find_faults(:multiply, operand.floats, operand.floats, answer.floats, edit own)
    else => panic("this instruction has no faults")
  }

  own
}

inline fn in_order<T: Plain>(held: [T], other: [T], is_reversed: Bool) -> ([T], [T]) {
  if is_reversed { (other, held) } else { (held, other) }
}
