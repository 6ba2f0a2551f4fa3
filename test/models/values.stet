// One cell of any type, as the plain models and the tests hold it.

import formulas { Operation, Problem }

// A model may keep a cell's error as its value, or fail with it instead.
pub type Value = integer(Int) | float(F64) | boolean(Bool) | fault(Operation, Problem)

// Floats have to have the same bits.
pub fn is_same(a: Value, b: Value) -> Bool {
  if a is :float(x) and b is :float(y) { x.bits() == y.bits() } else { a == b }
}

pub fn Value.as_integer(self) -> Int? {
  if self is :integer(n) { n } else { none }
}

pub fn Value.as_float(self) -> F64? {
  if self is :float(x) { x } else { none }
}

pub fn Value.as_boolean(self) -> Bool? {
  if self is :boolean(holds) { holds } else { none }
}
