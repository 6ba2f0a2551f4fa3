// Computes one value for one block, by calling the kernel for its work and keeping track of faults.

import ./bounded_kernels
import ./buffers { Block, Buffer, Form, Lane, Place }
import ./condition_kernels
import ./faults { Fault }
import ./float_kernels
import ./graph { Operation }
import ./integer_kernels
import ./load_kernels
import ./program { Value }
import ./tables

pub fn compute(value: Value, values: [Value], block: Block, edit target: Buffer) {
  target.has_faults = false
  operands = value.operands.all()
  match (value.work else panic("only a value with work has a step")) {
    :load(cells) => load_kernels.load(cells, none, value.form, block.start, block.size, edit target)
    :gather(cells, stretch) =>
      load_kernels.load(cells, stretch, value.form, block.start, block.size, edit target)
    :look_up(keys, answers) => tables.look_up(keys, answers, block.start, block.size, edit target)
    :apply(:choose) => {
      (condition, yes, no) = (values[operands[0]], values[operands[1]], values[operands[2]])
      choose(value.form, condition.place, yes.place, no.place, block, edit target)
    }
    :widen => {
      narrow = values[operands[0]].place
      load_kernels.widen(block.lanes(narrow), edit target.wide_room(block.size))
      inherit(block.faults(narrow), edit target)
    }
    :apply(operation) | :bounded(operation) => {
      (a, b) = (values[operands[0]].place, values[operands[1]].place)
      may_fail = value.work is :apply(_)
      match values[operands[0]].form {
        :boolean => compare<Bool>(operation, a, b, block, edit target)
        :narrow => apply_to_narrows(operation, may_fail, a, b, block, edit target)
        :wide => apply_to_wides(operation, may_fail, a, b, block, edit target)
        :float => apply_to_floats(operation, a, b, block, edit target)
      }

      inherit(block.faults(b), edit target)
      inherit(block.faults(a), edit target)
    }
  }
}

inline fn compare<T: Lane + Ordered>(
  operation: Operation,
  a: Place,
  b: Place,
  block: Block,
  edit target: Buffer,
) {
  (x, y) = (block.lanes<T>(a), block.lanes<T>(b))
  condition_kernels.compare(operation, x, y, edit target.boolean_room(block.size))
}

// A narrow result never overflows, so only a division can fail.
inline fn apply_to_narrows(
  operation: Operation,
  may_fail: Bool,
  a: Place,
  b: Place,
  block: Block,
  edit target: Buffer,
) {
  (x, y, size) = (block.lanes<i32>(a), block.lanes<i32>(b), block.size)
  if condition_kernels.is_comparison(operation) {
    compare<i32>(operation, a, b, block, edit target)
  } else if operation is :to_float {
    float_kernels.to_float(x, edit target.float_room(size))
  } else if operation is :divide | :remainder {
    bounded_kernels.divide(operation, x, y, edit target.narrow_room(size))
    target.has_faults =
      may_fail and bounded_kernels.find_zeros(operation, y, edit target.fault_room(size))
  } else {
    bounded_kernels.compute(operation, x, y, edit target.narrow_room(size))
  }
}

inline fn apply_to_wides(
  operation: Operation,
  may_fail: Bool,
  a: Place,
  b: Place,
  block: Block,
  edit target: Buffer,
) {
  (x, y, size) = (block.lanes<Int>(a), block.lanes<Int>(b), block.size)
  if condition_kernels.is_comparison(operation) {
    compare<Int>(operation, a, b, block, edit target)
  } else if operation is :to_float {
    float_kernels.to_float(x, edit target.float_room(size))
  } else if not may_fail and operation is not :divide | :remainder {
    bounded_kernels.compute(operation, x, y, edit target.wide_room(size))
  } else if integer_kernels.compute(operation, x, y, edit target.wide_room(size)) {
    target.has_faults = integer_kernels.find_faults(operation, x, y, edit target.fault_room(size))
  }
}

inline fn apply_to_floats(
  operation: Operation,
  a: Place,
  b: Place,
  block: Block,
  edit target: Buffer,
) {
  (x, y, size) = (block.lanes<F64>(a), block.lanes<F64>(b), block.size)
  if condition_kernels.is_comparison(operation) {
    compare<F64>(operation, a, b, block, edit target)
  } else if operation is :to_integer {
    target.has_faults = float_kernels.to_integer(x, edit target.wide_room(size))
    if target.has_faults {
      float_kernels.find_conversion_faults(x, edit target.fault_room(size))
    }
  } else if float_kernels.compute(operation, x, y, edit target.float_room(size)) {
    target.faults.grow_to(size, faults.no_fault)
    target.has_faults =
      float_kernels.find_faults(operation, x, y, target.floats[..size], edit target.faults[..size])
  }
}

inline fn choose(
  form: Form,
  condition: Place,
  yes: Place,
  no: Place,
  block: Block,
  edit target: Buffer,
) {
  (tests, size) = (block.lanes<Bool>(condition), block.size)
  match form {
    :boolean => condition_kernels.choose(
      tests,
      block.lanes(yes),
      block.lanes(no),
      edit target.boolean_room(size),
    )
    :narrow => condition_kernels.choose(
      tests,
      block.lanes(yes),
      block.lanes(no),
      edit target.narrow_room(size),
    )
    :wide => condition_kernels.choose(
      tests,
      block.lanes(yes),
      block.lanes(no),
      edit target.wide_room(size),
    )
    :float => condition_kernels.choose(
      tests,
      block.lanes(yes),
      block.lanes(no),
      edit target.float_room(size),
    )
  }

  // Only the chosen side's faults are kept.
  (yes_faults, no_faults) = (block.faults(yes), block.faults(no))
  if yes_faults is not none or no_faults is not none {
    edit out = target.fault_room(size)
    condition_kernels.choose(
      tests,
      faults.as_lanes(yes_faults),
      faults.as_lanes(no_faults),
      edit out,
    )
    target.has_faults = faults.has_any(out)
  }

  inherit(block.faults(condition), edit target)
}

// An operand's faults replace the buffer's own, as a plain evaluation would have met them first.
inline fn inherit(earlier: [Fault]?, edit target: Buffer) {
  found = earlier else return
  if target.has_faults {
    faults.overlay(found, edit target.faults[..found.size])
  } else {
    target.fault_room(found.size).copy_from(found)
  }

  target.has_faults = true
}
