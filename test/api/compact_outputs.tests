// Results that are written into arrays of 8, 16 or 32 bits.

import formulas {
  CellError, Destination, Formula, GroupError, InputError, Inputs, NumericDestination, Summary,
  choose, constant, count, input,
}
import ./samples { frame, frame_and_gains, gain, gains, only_x, signal, x }

fn two_by_three<T: Destination of Int>(formula: Formula<Int>, blank: T) -> [T; 6] {
  var out = [blank; 6]
  formula.evaluate_into(frame_and_gains(), [2, 3], edit out)
  out
}

test "one formula fills arrays of several kinds" {
  formula = signal()
  expect two_by_three(formula, u8(9)) == [5, 0, 200, 0, 0, 50]
  expect two_by_three(formula, u16(9)) == [5, 0, 200, 0, 0, 50]
  expect two_by_three(formula, i16(9)) == [5, 0, 200, 0, 0, 50]
  expect two_by_three(formula, u32(9)) == [5, 0, 200, 0, 0, 50]
  expect two_by_three(formula, i32(9)) == [5, 0, 200, 0, 0, 50]
}

test "one formula fills the same array from a frame that a loop refills" {
  formula = signal()
  var readings = [u16(0); 6], out = [u8(9); 6], seen = List<[u8; 6]>()
  for drift in [0, 10, 20] {
    for at, cell in frame { readings[at] = u16(cell + drift) }
    var inputs = Inputs()
    inputs.set("x", [2, 3], readings)
    inputs.set("gain", [3], gains)
    formula.evaluate_into(inputs, [2, 3], edit out)
    seen.push(out)
  }

  expect seen == [[5, 0, 200, 0, 0, 50], [15, 0, 200, 5, 0, 70], [25, 0, 200, 15, 0, 90]]
}

test "a signed array takes negative cells, and a result stretches to it" {
  expect two_by_three(x().minus(100), i16(9)) == [-90, -50, 800, -100, -80, -70]
  expect two_by_three(gain().minus(1), i8(9)) == [0, -1, 1, 0, -1, 1]
}

test "a formula that fills a compact output reports its own error, unless that isn't chosen" {
  ratio = x().divided_by(gain())
  expect two_by_three(ratio, u16(9)) fails CellError {
    position: [0, 1],
    operation: :divide,
    problem: :division_by_zero,
  }

  expect two_by_three(choose(gain().equal_to(0), 0, ratio), u16(9)) == [10, 0, 450, 0, 0, 15]
}

test "an array of the wrong shape is refused, and left untouched" {
  var out = [u8(9); 6]
  expect signal().evaluate_into(frame_and_gains(), [3, 2], edit out) fails InputError.wrong_output(
    [2, 3],
    [3, 2],
  )
  expect out == [9; 6]
}

test "an 8-bit picture times three gains fills another 8-bit picture" {
  var inputs = Inputs(), out = [u8(9); 6]
  inputs.set("picture", [2, 3], [u8(100), 100, 100, 250, 10, 200])
  inputs.set("balance", [3], [300, 256, 410])
  balanced = input<Int>("picture").times(input<Int>("balance")).divided_by(256).min(255)
  balanced.evaluate_into(inputs, [2, 3], edit out)
  expect out == [117, 100, 160, 255, 10, 255]
}

// `ends` has the least and the greatest number of a kind, and `low` and `high` are the same as
// Ints.
fn check_ends<T: Equal + NumericDestination of Int>(ends: [T; 2], low: Int, high: Int) {
  var out = [ends[1], ends[0]]
  x().evaluate_into(only_x([2], [low, high]), [2], edit out)
  expect out == ends
  x().sum(:along([])).evaluate_into(only_x([2], [high, low]), [2], edit out)
  expect out == [ends[1], ends[0]]
  out = ends

  for beyond in [low - 1, high + 1, low + (1 << 32), Int.min_value(), Int.max_value()] {
    expect x().evaluate_into(only_x([2], [low, beyond]), [2], edit out) fails CellError {
      position: [1],
      operation: :store,
      problem: :overflow,
    }

    expect x()
      .sum(:along([]))
      .evaluate_into(only_x([2], [low, beyond]), [2], edit out) fails GroupError {
        position: [1],
        statistic: :sum,
        problem: :overflow,
        is_empty_group: false,
      }

    // No wrapped number is left behind.
    expect out == ends
  }
}

test "each compact output takes its whole range, and anything beyond it is an overflow" {
  check_ends<u8>([0, 255], 0, 255)
  check_ends<i8>([-128, 127], -128, 127)
  check_ends<u16>([0, 65_535], 0, 65_535)
  check_ends<i16>([-32_768, 32_767], -32_768, 32_767)
  check_ends<u32>([0, 4_294_967_295], 0, 4_294_967_295)
  check_ends<i32>([-2_147_483_648, 2_147_483_647], -2_147_483_648, 2_147_483_647)
}

test "only a formula's final cells have to fit a compact output" {
  expect two_by_three(x().times(1 << 40).divided_by(10 << 40), i8(9)) == [1, 5, 90, 0, 2, 3]
  expect two_by_three(choose(x().at_most(255), x(), 255), u8(9)) == [10, 50, 255, 0, 20, 30]

  var nothing = List<u8>()
  constant(900).evaluate_into(Inputs(), [0, 3], edit nothing)
}

test "a cell that doesn't fit is named by its place in the output" {
  _ = two_by_three(gain().minus(1), u8(9)) catch CellError(error) {
    expect "{error}" == "overflow in store, at the cell [0, 1]"
    return
  }

  expect false
}

// These are in the same block, in the same part and in different parts.
const places: List<Int> = [0, 1, 63, 64, 1023, 1024, 1030, 2099]

test "the first bad cell is reported, whether it has no answer or doesn't fit" {
  (too_large, by_zero) = (each(places), each(places))
  var divisors = List.filled(2100, 2), out = List.filled(2100, u8(9))
  divisors[too_large] = 1
  divisors[by_zero] = 0
  expected = if too_large < by_zero {
    CellError { position: [too_large], operation: :store, problem: :overflow }
  } else {
    CellError { position: [by_zero], operation: :divide, problem: :division_by_zero }
  }

  expect constant(300)
      .divided_by(x())
      .evaluate_into(only_x([2100], divisors), [2100], edit out) fails CellError(error)
    and error == expected
}

test "a row and a column line up in every part and chunk" {
  (rows, columns) = each((900, 3), (40, 64), (5, 777), (2, 33_001))
  line = List.filled_by(max(rows, columns), at => at)
  var inputs = Inputs(), out = List.filled(rows * columns, i32(-1))
  inputs.set("column", [rows, 1], line[..rows])
  inputs.set("row", [columns], line[..columns])
  place = input<Int>("column").times(columns).plus(input<Int>("row"))
  place.evaluate_into(inputs, [rows, columns], edit out)
  expect out.size.all_below(at => out[at] == at)
}

test "a maximum, a count and a sum fill compact arrays" {
  inputs = frame_and_gains()
  var peaks = [u16(9); 3], counts = [u8(9); 2], total = [i32(9)]
  x().maximum(:along([0]), 0).evaluate_into(inputs, [1, 3], edit peaks)
  count(x().greater_than(25), :along([1])).evaluate_into(inputs, [2, 1], edit counts)
  x().sum(:all).evaluate_into(inputs, [1, 1], edit total)
  expect peaks == [10, 50, 900] and counts == [2, 1] and total == [1010]
}

test "a summary's array has to have exactly its shape" {
  var out = [u16(9); 3]
  expect x()
    .maximum(:along([0]), 0)
    .evaluate_into(frame_and_gains(), [3], edit out) fails InputError.wrong_output([1, 3], [3])
  expect out == [9; 3]
}

test "only a group's answer has to fit, and not its cells or its total so far" {
  var out = [u8(9)]
  x().sum(:all).evaluate_into(only_x([3], [900, 1 << 40, -700 - (1 << 40)]), [1], edit out)
  expect out == [200]
  x().minimum(:all, 0).evaluate_into(only_x([2], [900, 7]), [1], edit out)
  expect out == [7]
  x().maximum(:all, 0, x().less_than(256)).evaluate_into(frame_and_gains(), [1, 1], edit out)
  expect out == [50]
}

test "a count that doesn't fit is an overflow" {
  var out = [u8(9)]
  (ones, lit) = (List.filled(256, 1), count(x().greater_than(0), :all))
  lit.evaluate_into(only_x([255], ones[..255]), [1], edit out)
  expect out == [255]
  expect lit.evaluate_into(only_x([256], ones), [1], edit out) fails GroupError {
    position: [0],
    statistic: :count,
    problem: :overflow,
    is_empty_group: false,
  }
}

test "the value for an empty group only has to fit if there is one" {
  var out = [u8(9); 3], signed = [i8(9); 3]
  x().minimum(:along([0]), -1, x().less_than(40)).evaluate_into(frame_and_gains(), [1, 3], edit out)
  expect out == [0, 20, 30]

  lowest = x().minimum(:along([0]), -1, gain().not_equal_to(0))
  lowest.evaluate_into(frame_and_gains(), [1, 3], edit signed)
  expect signed == [0, -1, 30]
  expect lowest.evaluate_into(frame_and_gains(), [1, 3], edit out) fails GroupError {
    position: [0, 1],
    statistic: :minimum,
    problem: :overflow,
    is_empty_group: true,
  }
}

fn peaks_error<T: NumericDestination of Int>(
  summary: Summary<Int>,
  inputs: Inputs,
  blank: T,
) -> Text? {
  var out = [blank; 3]
  summary.evaluate_into(inputs, [1, 3], edit out) catch GroupError(error) { return "{error}" }
  none
}

const empty_group_message = "overflow in maximum, at the result's cell [0, 0]: "
  + "the group is empty, and its if_empty value doesn't fit the output"

test "an overflow says so if it's the value for an empty group that doesn't fit" {
  (inputs, bright) = (frame_and_gains(), x().maximum(:along([0]), -1, x().greater_than(15)))
  expect peaks_error(bright, inputs, u16(9)) == empty_group_message
  expect peaks_error(bright, inputs, u8(9)) == empty_group_message

  lit = x().maximum(:along([0]), -1, x().greater_than(5))
  var out = [u16(9); 3]
  lit.evaluate_into(inputs, [1, 3], edit out)
  expect out == [10, 50, 900]
  expect peaks_error(lit, inputs, u8(9)) == "overflow in maximum, at the result's cell [0, 2]"
}

test "a cell that happens to equal the value for an empty group is still blamed" {
  var out = [u8(9); 3]
  peaks = x().maximum(:along([0]), 900, x().greater_than(5))
  expect peaks.evaluate_into(frame_and_gains(), [1, 3], edit out) fails GroupError {
    position: [0, 2],
    is_empty_group: false,
    ..,
  }
}

// The arguments are as for `check_ends`.
fn check_empty_grid<T: Equal + NumericDestination of Int>(ends: [T; 2], low: Int, high: Int) {
  inputs = only_x([0, 3], frame[..0])
  for at, if_empty in [low, high] {
    var out = [ends[1 - at]; 3]
    x().maximum(:along([0]), if_empty).evaluate_into(inputs, [1, 3], edit out)
    expect out == [ends[at]; 3]
  }

  for beyond in [low - 1, high + 1] {
    var out = [ends[0]; 3]
    peaks = x().maximum(:along([0]), beyond)
    expect peaks_error(peaks, inputs, ends[0]) == empty_group_message
    expect peaks.evaluate_into(inputs, [1, 3], edit out) fails GroupError {
      position: [0, 0],
      statistic: :maximum,
      problem: :overflow,
      is_empty_group: true,
    }

    // Along the other axis there are no groups, so nothing has to fit.
    expect x().maximum(:along([1]), beyond).evaluate_into(inputs, [0, 1], edit out[..0]) succeeds
  }
}

test "an empty grid's value for its groups has to be in the range of each compact output" {
  check_empty_grid<u8>([0, 255], 0, 255)
  check_empty_grid<i8>([-128, 127], -128, 127)
  check_empty_grid<u16>([0, 65_535], 0, 65_535)
  check_empty_grid<i16>([-32_768, 32_767], -32_768, 32_767)
  check_empty_grid<u32>([0, 4_294_967_295], 0, 4_294_967_295)
  check_empty_grid<i32>([-2_147_483_648, 2_147_483_647], -2_147_483_648, 2_147_483_647)
}

// The last two groups are in another strip. The huge total wraps all the way around, to 0.
test "the first bad group is reported, whether it's too large for the array or for 64 bits" {
  (large, huge) = (each(0, 1, 4998, 4999), each(0, 1, 4998, 4999))
  var cells = List.filled(2 * 5000, 1), out = List.filled(5000, u8(9))
  cells[large] = 255
  (cells[huge], cells[5000 + huge]) = (Int.min_value(), Int.min_value())
  expect x()
      .sum(:along([0]))
      .evaluate_into(only_x([2, 5000], cells), [1, 5000], edit out) fails GroupError {
        position: [0, at],
        problem: :overflow,
        ..,
      }
    and at == min(large, huge)
}

test "a cell's error comes before a group that doesn't fit" {
  var cells = List.filled(9000, 1), out = List.filled(9000, u8(9))
  cells[8999] = 0
  ratio = constant(900).divided_by(x())
  expect ratio.sum(:along([]))
    .evaluate_into(only_x([9000], cells), [9000], edit out) fails CellError {
      position: [8999],
      problem: :division_by_zero,
      ..,
    }
}
