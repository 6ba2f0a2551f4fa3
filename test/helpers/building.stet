// Turns a generated test's operations and arrays into the package's calls.

import formulas { Formula, Inputs, Kind, Numeric, Operation }
import ../models/values { Value }

pub const comparisons: List<Operation> = [:equal, :not_equal, :less, :at_most, :greater, :at_least]

pub const arithmetic: List<Operation> = [
  :add,
  :subtract,
  :multiply,
  :divide,
  :remainder,
  :minimum,
  :maximum,
]

// A grid's cells, in one of the types that a caller can supply.
pub type Stored =
  | wides(List<Int>)
  | u8s(List<u8>)
  | i8s(List<i8>)
  | u16s(List<u16>)
  | i16s(List<i16>)
  | u32s(List<u32>)
  | i32s(List<i32>)
  | floats(List<F64>)
  | f32s(List<F32>)
  | booleans(List<Bool>)

pub fn Stored.set_in(self, edit inputs: Inputs, name: Str, shape: [Int]) {
  from self

  match self {
    :wides(all) => inputs.set(name, shape, all)
    :u8s(all) => inputs.set(name, shape, all)
    :i8s(all) => inputs.set(name, shape, all)
    :u16s(all) => inputs.set(name, shape, all)
    :i16s(all) => inputs.set(name, shape, all)
    :u32s(all) => inputs.set(name, shape, all)
    :i32s(all) => inputs.set(name, shape, all)
    :floats(all) => inputs.set(name, shape, all)
    :f32s(all) => inputs.set(name, shape, all)
    :booleans(all) => inputs.set(name, shape, all)
  }
}

pub type Built = integer(Formula<Int>) | float(Formula<F64>) | boolean(Formula<Bool>)

pub fn input_of(kind: Kind, name: Str) -> Built {
  match kind {
    :integer => :integer(formulas.input<Int>(name))
    :float => :float(formulas.input<F64>(name))
    :boolean => :boolean(formulas.input<Bool>(name))
  }
}

pub fn constant_of(value: Value) -> Built {
  match value {
    :integer(n) => :integer(formulas.constant(n))
    :float(x) => :float(formulas.constant(x))
    :boolean(holds) => :boolean(formulas.constant(holds))
    :fault(_, _) => panic("an error can't be a constant")
  }
}

pub fn combined(operation: Operation, operands: [Built]) -> Built {
  match (operation, operands) {
    (_, [:boolean(test), :integer(a), :integer(b)]) => :integer(formulas.choose(test, a, b))
    (_, [:boolean(test), :float(a), :float(b)]) => :float(formulas.choose(test, a, b))
    (_, [:boolean(test), :boolean(a), :boolean(b)]) => :boolean(formulas.choose(test, a, b))
    (:clamp, [:integer(a), :integer(low), :integer(high)]) => :integer(a.clamp(low, high))
    (:clamp, [:float(a), :float(low), :float(high)]) => :float(a.clamp(low, high))
    (:equal, [:boolean(a), :boolean(b)]) => :boolean(a.equal_to(b))
    (:not_equal, [:boolean(a), :boolean(b)]) => :boolean(a.not_equal_to(b))
    (:to_float, [:integer(a)]) => :float(a.to_float())
    (:to_integer, [:float(a)]) => :integer(a.to_int())
    (:square_root, [:float(a)]) => :float(a.sqrt())
    (:negate, [:integer(a)]) => :integer(a.negated())
    (:negate, [:float(a)]) => :float(a.negated())
    (:absolute, [:integer(a)]) => :integer(a.abs())
    (:absolute, [:float(a)]) => :float(a.abs())
    (_, [:integer(a), :integer(b)]) if comparisons.has(operation) =>
      :boolean(comparison(operation, a, b))
    (_, [:float(a), :float(b)]) if comparisons.has(operation) =>
      :boolean(comparison(operation, a, b))
    (_, [:integer(a), :integer(b)]) => :integer(calculation(operation, a, b))
    (_, [:float(a), :float(b)]) => :float(calculation(operation, a, b))
    else => panic("{operation} doesn't take these operands")
  }
}

fn calculation<T: Numeric>(operation: Operation, a: Formula<T>, b: Formula<T>) -> Formula<T> {
  match operation {
    :add => a.plus(b)
    :subtract => a.minus(b)
    :multiply => a.times(b)
    :divide => a.divided_by(b)
    :remainder => a.remainder(b)
    :minimum => a.min(b)
    else => a.max(b)
  }
}

fn comparison<T: Numeric>(operation: Operation, a: Formula<T>, b: Formula<T>) -> Formula<Bool> {
  match operation {
    :less => a.less_than(b)
    :at_most => a.at_most(b)
    :greater => a.greater_than(b)
    :at_least => a.at_least(b)
    :equal => a.equal_to(b)
    else => a.not_equal_to(b)
  }
}
