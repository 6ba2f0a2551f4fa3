// Clamps whose limits may be the wrong way around.

import formulas { CellError, Formula, Inputs, choose, constant, input }
import ./samples { frame, frame_and_gains, gain, only_x, x }

const lows: List<Int> = [0, 60, 0]
const highs: List<Int> = [100, 50]

fn arrays() -> Inputs {
  var inputs = frame_and_gains()
  inputs.set("low", [3], lows)
  inputs.set("high", [2, 1], highs)
  inputs
}

fn error_of<T: formulas.Cell>(formula: Formula<T>) -> Text? {
  _ = formula.evaluate(arrays()) catch CellError(error) { return "{error}" }
  none
}

test "a clamp's swapped limits are an invalid value, in any output and in a sum" {
  (swapped, message) = (x().clamp(100, 0), "invalid value in clamp, at the cell [0, 0]")
  var out = [u8(9); 6]
  expect error_of(swapped) == message
  expect swapped.evaluate_into(arrays(), [2, 3], edit out) fails CellError(error)
    and "{error}" == message
  expect swapped.sum(:all).evaluate(arrays()) fails CellError(error) and "{error}" == message
}

test "a clamp to equal limits or on an empty grid is no error, and nor is a crossed max and min" {
  expect x().clamp(20, 20).evaluate(arrays()).cells == [20; 6]
  expect x().max(100).min(0).evaluate(arrays()).cells == [0; 6]
  expect x().clamp(100, 0).evaluate(only_x([0, 3], frame[..0])).cells.is_empty()
}

test "a clamp's limits that are formulas are an error just where they cross, and are chosen" {
  (low, high) = (input<Int>("low"), input<Int>("high"))
  clamped = x().clamp(low, high)
  expect error_of(clamped) == "invalid value in clamp, at the cell [1, 1]"
  expect choose(low.greater_than(high), -1, clamped).evaluate(arrays()).cells
    == [10, 60, 100, 0, -1, 30]
  expect clamped.sum(:all, low.at_most(high)).evaluate(arrays()).cells == [200]
  expect error_of(x().divided_by(gain()).clamp(low, high))
    == "division by zero in divide, at the cell [0, 1]"
}

fn with_limits(low: Int, high: Int) -> Inputs {
  var inputs = frame_and_gains()
  inputs.set_scalar("low", low)
  inputs.set_scalar("high", high)
  inputs
}

test "a clamp's limits that are set as single numbers are checked on each call" {
  clamped = x().clamp(input<Int>("low"), input<Int>("high"))
  expect clamped.evaluate(with_limits(15, 40)).cells == [15, 40, 40, 15, 20, 30]
  expect clamped.evaluate(with_limits(40, 15)) fails CellError(error)
    and "{error}" == "invalid value in clamp, at the cell [0, 0]"
  expect clamped.evaluate(with_limits(15, 15)).cells == [15; 6]
}

test "of crossed limits and a cell that doesn't fit the output, the earlier is reported" {
  clamped = x().clamp(input<Int>("low"), input<Int>("high"))
  var inputs = arrays(), out = [u8(9); 6]
  inputs.set("high", [2, 1], [1000, 50])
  expect clamped.evaluate_into(inputs, [2, 3], edit out) fails CellError(error)
    and "{error}" == "overflow in store, at the cell [0, 2]"

  inputs.set("high", [2, 1], [255, 50])
  expect clamped.evaluate_into(inputs, [2, 3], edit out) fails CellError(error)
    and "{error}" == "invalid value in clamp, at the cell [1, 1]"
}

test "a clamp reports an error in its value, its low limit or its high limit, in that order" {
  value = constant(1).divided_by(x().minus(10))
  (low, high) = (constant(1).remainder(0).plus(100), constant(Int.min_value()).abs())
  expect error_of(value.clamp(100, 0)) == "division by zero in divide, at the cell [0, 0]"
  expect error_of(value.clamp(low, high)) == "division by zero in divide, at the cell [0, 0]"
  expect error_of(x().clamp(low, high)) == "division by zero in remainder, at the cell [0, 0]"
  expect error_of(x().clamp(100, high)) == "overflow in absolute, at the cell [0, 0]"
}

test "a float's swapped limits are an error whatever the value is, and a NaN limit isn't" {
  (half, nan) = (constant(0.5), F64.nan())
  expect error_of(half.clamp(1.0, 0.0)) == "invalid value in clamp, at the cell []"
  expect error_of(constant(nan).clamp(1.0, 0.0)) == "invalid value in clamp, at the cell []"
  expect half.clamp(0.0, -0.0).evaluate(Inputs()).cells[0].bits() == (-0.0).bits()
  expect half.clamp(nan, 1.0).evaluate(Inputs()).cells[0].is_nan()
  expect half.clamp(0.0, nan).evaluate(Inputs()).cells[0].is_nan()
}
