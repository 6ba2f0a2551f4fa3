// Each way of building a formula reads just the inputs that its operands do, and `evaluate_into`
// keeps its claims for each type of output.

part of formulas

spec fn Formula.reads(self, name: Text, kind: Kind) -> Bool { @graph.reads(name, kind) }

// Floats have every method, and the other types of cell share their code.
pub proof fn methods_keep_inputs(
  a: Formula<F64>,
  b: Formula<F64>,
  c: Formula<F64>,
  name: Text,
  kind: Kind,
) {
  spec in_a = a.reads(name, kind)
  spec in_either = in_a or b.reads(name, kind)

  claim if a.plus(b) returns made { made.reads(name, kind) == in_either }
  claim if a.minus(b) returns made { made.reads(name, kind) == in_either }
  claim if a.times(b) returns made { made.reads(name, kind) == in_either }
  claim if a.divided_by(b) returns made { made.reads(name, kind) == in_either }
  claim if a.remainder(b) returns made { made.reads(name, kind) == in_either }
  claim if a.min(b) returns made { made.reads(name, kind) == in_either }
  claim if a.max(b) returns made { made.reads(name, kind) == in_either }
  claim if a.less_than(b) returns made { made.reads(name, kind) == in_either }
  claim if a.at_most(b) returns made { made.reads(name, kind) == in_either }
  claim if a.greater_than(b) returns made { made.reads(name, kind) == in_either }
  claim if a.at_least(b) returns made { made.reads(name, kind) == in_either }
  claim if a.equal_to(b) returns made { made.reads(name, kind) == in_either }
  claim if a.not_equal_to(b) returns made { made.reads(name, kind) == in_either }
  claim if a.negated() returns made { made.reads(name, kind) == in_a }
  claim if a.abs() returns made { made.reads(name, kind) == in_a }
  claim if a.sqrt() returns made { made.reads(name, kind) == in_a }
  claim if a.to_float() returns made { made.reads(name, kind) == in_a }
  claim if a.to_int() returns made { made.reads(name, kind) == in_a }
  claim if a.is_nan() returns made { made.reads(name, kind) == in_a }
  claim if a.to_int().to_int().to_float() returns made { made.reads(name, kind) == in_a }
  claim if a.clamp(b, c) returns made {
    made.reads(name, kind) == (in_either or c.reads(name, kind))
  }
}

// So an input has to fit even if it's on a side that's never chosen.
pub proof fn conditions_keep_inputs(
  a: Formula<Bool>,
  b: Formula<Bool>,
  c: Formula<Bool>,
  name: Text,
  kind: Kind,
) {
  spec in_either = a.reads(name, kind) or b.reads(name, kind)

  claim if choose(a, b, c) returns made {
    made.reads(name, kind) == (in_either or c.reads(name, kind))
  }

  claim if both(a, b) returns made { made.reads(name, kind) == in_either }
  claim if either(a, b) returns made { made.reads(name, kind) == in_either }
  claim if opposite(a) returns made { made.reads(name, kind) == a.reads(name, kind) }
}

// A generic function's claims are only proved for the types that it's called with. So this calls
// both forms of `evaluate_into` with each type of output.
// allow(unread): only the prover needs it
fn claims_cover_every_output(inputs: Inputs) fails InputError | CellError | GroupError {
  fill_both<Int, Int>(0, inputs)
  fill_both<Int, u8>(0, inputs)
  fill_both<Int, i8>(0, inputs)
  fill_both<Int, u16>(0, inputs)
  fill_both<Int, i16>(0, inputs)
  fill_both<Int, u32>(0, inputs)
  fill_both<Int, i32>(0, inputs)
  fill_both<F64, F64>(0.0, inputs)

  var out = [false]
  constant(true).evaluate_into(inputs, [], edit out)
}

fn fill_both<T: Numeric, Out: NumericDestination of T.Value>(value: T, inputs: Inputs)
    fails InputError | CellError | GroupError {
  var out = [Out.blank]
  constant(value).evaluate_into(inputs, [], edit out)
  constant(value).sum(:all).evaluate_into(inputs, [], edit out)
}
