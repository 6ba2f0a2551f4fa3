import ./engine/chunks { chunk_size }

test "a row stretches over a grid" {
  var inputs = Inputs()
  inputs.set("grid", [2, 3], [1, 2, 3, 4, 5, 6])
  inputs.set("row", [3], [10, 20, 30])
  sum = input<Int>("grid").plus(input<Int>("row")).plus(100)
  expect sum.evaluate(inputs) == Array { shape: [2, 3], cells: [111, 122, 133, 114, 125, 136] }
}

test "a clamped difference is multiplied by its row's gain" {
  var inputs = Inputs()
  inputs.set("before", [2, 2], [5, 5, 5, 5])
  inputs.set("after", [2, 2], [1, 6, 8, 99])
  inputs.set("gain", [2, 1], [2, 3])
  signal = input<Int>("after").minus(input<Int>("before")).clamp(0, 10).times(input<Int>("gain"))
  expect signal.evaluate(inputs).cells == [0, 2, 9, 30]
}

test "a maximum and a minimum apply in order, even where they cross" {
  var inputs = Inputs()
  inputs.set("compact", [3], [u8(0), 7, 200])
  inputs.set("wide", [3], [0, 7, 200])
  a = input<Int>(each("compact", "wide"))
  expect a.max(9).min(5).evaluate(inputs).cells == [5, 5, 5]
  expect a.min(5).max(9).evaluate(inputs).cells == [9, 9, 9]
  expect a.clamp(3, 50).min(90).evaluate(inputs).cells == [3, 7, 50]
  expect a.clamp(3, 50).plus(a.max(3)).evaluate(inputs).cells == [6, 14, 250]
  expect a.clamp(-(1 << 40), 1 << 40).evaluate(inputs).cells == [0, 7, 200]
}

// A column is read in advance, so that it gets 32-bit lanes if its cells allow.
test "a single limit changes no number on its other side, even at the end of a lane's range" {
  top = each((1 << 31) - 1, 1 << 31, Int.max_value())
  ends = [-top, 0, top, -top - each(0, 1)]
  var inputs = Inputs(), out = [0; 16]
  inputs.set("column", [4, 1], ends)
  a = input<Int>("column")
  a.max(5).evaluate_into(inputs, [4, 4], edit out)
  expect out == ends.flat_map(n => List.filled(4, max(n, 5)))
  a.min(5).evaluate_into(inputs, [4, 4], edit out)
  expect out == ends.flat_map(n => List.filled(4, min(n, 5)))
}

test "a formula with no inputs is one cell" {
  expect constant(7).evaluate(Inputs()) == Array { shape: [], cells: [7] }
  expect constant(-7).remainder(4).abs().negated().evaluate(Inputs()).cells == [-3]
}

test "a single value replaces what had its name, and has no axes" {
  var inputs = Inputs()
  inputs.set("gain", [2], [1, 2])
  for gain in [3, 4] {
    inputs.set_scalar("gain", gain)
    expect input<Int>("gain").evaluate(inputs) == Array { shape: [], cells: [gain] }
  }
}

test "an error names the first cell that has no answer" {
  var cells = List.filled(3000, 1), inputs = Inputs()
  cells[1700] = 0
  cells[2900] = 0
  inputs.set("a", [3, 1000], cells)
  _ = constant(1).divided_by(input<Int>("a")).plus(1).evaluate(inputs) catch CellError(e) {
    expect "{e}" == "division by zero in divide, at the cell [1, 700]"
    return
  }

  expect false
}

test "shapes that don't fit leave the output untouched" {
  var inputs = Inputs(), out = [9; 6]
  inputs.set("grid", [2, 3], [1, 2, 3, 4, 5, 6])
  inputs.set("pair", [2], [1, 2])
  grid = input<Int>("grid")
  expect grid.plus(input<Int>("pair"))
    .evaluate_into(inputs, [2, 3], edit out) fails InputError.clash("pair", [2], [2, 3])
  expect grid.evaluate_into(inputs, [3, 2], edit out) fails InputError.wrong_output([2, 3], [3, 2])
  expect grid.evaluate_into(inputs, [2, 3], edit out[..5]) fails InputError.wrong_size([2, 3], 5)
  expect out == [9; 6]
}

test "a result stretches to fit a larger output" {
  var inputs = Inputs(), out = [0; 4]
  inputs.set("pair", [2], [1, 2])
  input<Int>("pair").evaluate_into(inputs, [2, 2], edit out)
  expect out == [1, 2, 1, 2]
}

test "an empty result has no cell to fail" {
  var inputs = Inputs()
  inputs.set("none", [0, 3], List<Int>())
  expect input<Int>("none").plus(1).plan(inputs).step_count == 0
  expect input<Int>("none").divided_by(0).evaluate(inputs) == Array { shape: [0, 3], cells: [] }
}

test "an error on the unchosen side isn't reported, and one on the chosen side is" {
  var inputs = Inputs()
  inputs.set("a", [3], [4, 0, -2])
  a = input<Int>("a")
  ratio = constant(8).divided_by(a)
  huge = a.times(Int.max_value())
  expect choose(a.not_equal_to(0), ratio, huge).evaluate(inputs).cells == [2, 0, -4]
  expect choose(a.at_least(0), ratio, 0).evaluate(inputs) fails CellError {
    position: [1],
    operation: :divide,
    problem: :division_by_zero,
  }
}

test "an input has to be there even on a side that's never chosen" {
  var inputs = Inputs()
  inputs.set("x", [2, 3], [10, 50, 900, 0, 20, 30])
  just_x = choose(constant(true), input<Int>("x"), input<Int>("offset"))
  expect just_x.evaluate(inputs) fails InputError.missing("offset")
}

test "a guarded division still reports an overflow on its chosen side" {
  (n, d) = (input<Int>("n"), input<Int>("d"))
  ratio =
    each(choose(d.equal_to(0), 0, n.divided_by(d)), choose(d.less_than(0), n.divided_by(d), 0))
  bad = each(0, 63, 64, 199)
  var dividends = List.filled(200, 6), divisors = List.filled_by(200, at => -(at % 3))
  (dividends[bad], divisors[bad]) = (Int.min_value(), -1)
  var inputs = Inputs()
  inputs.set("n", [200], dividends)
  inputs.set("d", [200], divisors)
  expect ratio.evaluate(inputs) fails CellError {
    position: [at],
    operation: :divide,
    problem: :overflow,
  } and at == bad
}

test "a shared subformula's error counts wherever it's chosen" {
  var inputs = Inputs()
  inputs.set("a", [2], [1, 0])
  ratio = constant(8).divided_by(input<Int>("a"))
  guarded = choose(input<Int>("a").equal_to(0), 0, ratio)
  expect guarded.evaluate(inputs).cells == [8, 0]
  expect guarded.plus(ratio).evaluate(inputs) fails CellError { position: [1], .. }
}

test "an error in a choice's condition is reported" {
  broken = constant(1).divided_by(0).greater_than(0)
  expect choose(broken, 1, 1).evaluate(Inputs()) fails CellError { problem: :division_by_zero, .. }
}

test "both and either guard their right sides" {
  var inputs = Inputs()
  inputs.set("a", [3], [0, 2, 9])
  a = input<Int>("a")
  divides_ten = constant(10).remainder(a).equal_to(0)
  expect both(a.greater_than(0), divides_ten).evaluate(inputs).cells == [false, true, false]
  expect opposite(either(a.less_than(1), divides_ten)).evaluate(inputs).cells
    == [false, false, true]
}

test "a mask stretches like any other input, and has its own type" {
  var inputs = Inputs()
  inputs.set("mask", [2, 1], [true, false])
  inputs.set("a", [2], [1, 2])
  expect choose(input<Bool>("mask"), input<Int>("a"), 0).evaluate(inputs).cells == [1, 2, 0, 0]
  expect input<Int>("mask").evaluate(inputs) fails InputError.wrong_type("mask", :integer, :boolean)
}

fn problem_of<T: Cell>(formula: Formula<T>) -> Problem? {
  _ = formula.evaluate(Inputs()) catch CellError(e) { return e.problem }
  none
}

test "making a NaN or an infinity is an error" {
  expect problem_of(constant(1e308).times(10.0)) == :overflow
  expect problem_of(constant(1e308).divided_by(0.1)) == :overflow
  expect problem_of(constant(1.0).divided_by(-0.0)) == :division_by_zero
  expect problem_of(constant(0.0).divided_by(0.0)) == :invalid_value
  expect problem_of(constant(-1.0).sqrt()) == :invalid_value
  expect problem_of(constant(F64.infinity()).minus(F64.infinity())) == :invalid_value
}

test "a float's error is reported even if a later operation would lose the infinity" {
  huge = constant(1e308).times(10.0).negated().abs()
  expect problem_of(huge.min(1.0)) == :overflow
  expect problem_of(constant(1.0).max(huge.negated())) == :overflow
  expect problem_of(constant(1.0).divided_by(huge)) == :overflow
  expect problem_of(constant(1.0).remainder(huge)) == :overflow
  expect problem_of(choose(constant(true), huge, 0.0).less_than(1.0)) == :overflow
  expect problem_of(choose(constant(false), huge, 0.0).less_than(1.0)) is none
}

test "a NaN or an infinity in an input passes through" {
  var inputs = Inputs()
  inputs.set("x", [4], [F64.nan(), F64.infinity(), 4.0, -4.0])
  x = input<F64>("x")
  root = choose(x.less_than(0.0), 0.0, x.sqrt()).times(2.0)
  expect root.evaluate(inputs).cells.map(F64.bits)
    == [F64.nan(), F64.infinity(), 4.0, 0.0].map(F64.bits)
  expect root.is_nan().evaluate(inputs).cells == [true, false, false, false]
}

test "a float becomes an integer only if it fits" {
  limit = F64(Int.max_value())
  expect constant(-2.9).to_int().evaluate(Inputs()).cells == [-2]
  expect constant(-limit).to_int().evaluate(Inputs()).cells == [Int.min_value()]
  expect problem_of(constant(limit).to_int()) == :overflow
  expect problem_of(constant(F64.nan()).to_int()) == :invalid_value
  expect constant(7).to_int().to_float().to_float().divided_by(2.0).evaluate(Inputs()).cells
    == [3.5]
}

test "arithmetic on an integer that was a float is exact, and reports its overflow" {
  bits = each(31..63)
  n = constant(F64(1 << bits)).to_int()
  expect n.minus(1).evaluate(Inputs()).cells == [(1 << bits) - 1]
  expect problem_of(n.times(1 << (63 - bits))) == :overflow
  expect problem_of(n.negated().to_float().to_int().times(-(1 << (63 - bits)))) == :overflow
}

// Reads the cells as an array, and the last of them as a scalar.
fn widened<T: Element, Wide: Cell>(cells: [T]) -> List<Wide> {
  var inputs = Inputs()
  inputs.set("all", [cells.size], cells)
  inputs.set_scalar("last", cells[cells.size - 1])
  input<Wide>("all").evaluate(inputs).cells + input<Wide>("last").evaluate(inputs).cells
}

test "compact inputs are widened" {
  expect widened<u8, Int>([0, 255]) == [0, 255, 255]
  expect widened<i8, Int>([127, -128]) == [127, -128, -128]
  expect widened<u16, Int>([0, 65_535]) == [0, 65_535, 65_535]
  expect widened<i16, Int>([1, -32_768]) == [1, -32_768, -32_768]
  expect widened<u32, Int>([0, 0xffff_ffff]) == [0, 0xffff_ffff, 0xffff_ffff]
  expect widened<i32, Int>([1, -(1 << 31)]) == [1, -(1 << 31), -(1 << 31)]
  expect widened<F32, F64>([0.5, -1.25]) == [0.5, -1.25, -1.25]
}

test "arithmetic on bytes isn't limited to a byte's range" {
  var inputs = Inputs()
  inputs.set("pixel", [2], [u8(3), 200])
  expect input<Int>("pixel").minus(5).times(2).evaluate(inputs).cells == [-4, 390]
}

test "the chunks that cores take line up, and the earliest one's error wins" {
  columns = chunk_size - 3
  row = List.filled_by(columns, i => i)
  var inputs = Inputs()
  inputs.set("row", [columns], row)
  inputs.set("column", [3, 1], [-1, 10, 20])
  gap = input<Int>("row").minus(input<Int>("column"))
  expect gap.evaluate(inputs).cells
    == row.map(n => n + 1) + row.map(n => n - 10) + row.map(n => n - 20)
  expect constant(1).divided_by(gap).evaluate(inputs) fails CellError { position: [1, 10], .. }
}

test "rows line up in every block, whether or not there's room to write them out" {
  (rows, columns) = each((900, 3), (40, 64), (5, 777), (3, 12_000))
  cells = List.filled_by(columns, i => i)
  var inputs = Inputs(), sum = constant(0)
  for name in ["a", "b", "c"] {
    inputs.set(name, [columns], cells)
    sum = sum.plus(input<Int>(name))
  }

  var out = List.filled(rows * columns, -1)
  sum.evaluate_into(inputs, [rows, columns], edit out)
  expect out == cells.map(n => 3 * n).repeat(rows)
}

test "arithmetic on a table's answers is exact, and reports its overflow" {
  bytes = List.filled_by(9000, i8.wrap)
  var inputs = Inputs()
  inputs.set("key", [9000], bytes)
  inputs.set("gain", [9000], bytes)
  (key, gain) = (input<Int>("key"), input<Int>("gain"))
  scale = each(1 << 23, 1 << 40)
  curve = key.times(scale).divided_by(key.abs().remainder(2).plus(1))
  expect curve.times(gain.times(9)).evaluate(inputs).cells
    == bytes.map(Int).map(n => n * scale / (n.abs() % 2 + 1) * n * 9)
  expect curve.times(gain.times(1 << 41)).evaluate(inputs) fails CellError {
    position: [1],
    operation: :multiply,
    problem: :overflow,
  }
}

test "a long row that's computed in advance lines up from end to end" {
  row = List.filled_by(9000, u16)
  var inputs = Inputs(), out = List.filled(8 * row.size, -1)
  inputs.set("row", [row.size], row)
  input<Int>("row").times(3).evaluate_into(inputs, [8, row.size], edit out)
  expect out == row.map(n => Int(n) * 3).repeat(8)
}

test "an error in a long row is reported wherever it is, and only if it's chosen" {
  (bad, dividend) = (each(0, 4095, 4096, 8999), each(6, 1 << 40))
  row = List.filled_by(9000, at => u8(at != bad))
  var inputs = Inputs(), out = List.filled(8 * row.size, -1)
  inputs.set("row", [row.size], row)
  inputs.set("is_chosen", [8, 1], [false, false, true, true, true, true, true, true])
  ratio = choose(input<Bool>("is_chosen"), constant(dividend).divided_by(input<Int>("row")), 0)
  expect ratio.evaluate_into(inputs, [8, row.size], edit out) fails CellError {
    position: [2, at],
    operation: :divide,
    problem: :division_by_zero,
  } and at == bad
}

test "a formula can have any number of constants, of each type" {
  var inputs = Inputs(), sum = input<Int>("a")
  inputs.set("a", [2], [u8(0), 1])
  for n in 1..=100 { sum = sum.plus(n) }
  large = sum.plus(1 << 40).to_float().plus(0.5)
  expect choose(both(sum.less_than(5051), large.at_least(2.0)), large, -1.0).evaluate(inputs).cells
    == [F64((1 << 40) + 5050) + 0.5, -1.0]
  expect either(sum.less_than(5051), large.less_than(2.0)).evaluate(inputs).cells == [true, false]
}

test "the spare lanes of a short last block never cause an error" {
  size = each(2, 63, 65, 1100)
  ones = List.filled(size, 1)
  var inputs = Inputs(), out = List.filled(3 * size, 0)
  inputs.set("column", [size, 1], ones)
  constant(6).divided_by(input<Int>("column")).evaluate_into(inputs, [size, 3], edit out)
  expect out.all(n => n == 6)
}

test "a repeated subformula takes one step" {
  var inputs = Inputs()
  inputs.set("a", [2], [5, 7])
  inputs.set("b", [2], [1, 2])
  square = input<Int>("a").minus(input<Int>("b")).times(input<Int>("a").minus(input<Int>("b")))
  expect square.plan(inputs) == Plan { shape: [2], cell_count: 2, step_count: 2, buffer_count: 2 }
  expect square.evaluate(inputs).cells == [16, 25]
}

test "subformulas are only shared if their operands are in the same order" {
  var inputs = Inputs()
  inputs.set("x", [2, 3], [10, 50, 900, 0, 20, 30])
  inputs.set("y", [2, 3], [1, 2, 3, 4, 5, 6])
  (x, y) = (input<Int>("x"), input<Int>("y"))
  for (other, step_count) in [(x.plus(y), 2), (y.plus(x), 3)] {
    square = x.plus(y).times(other)
    expect square.plan(inputs).step_count == step_count
    expect square.evaluate(inputs).cells == [121, 2704, 815_409, 16, 625, 1296]
  }
}

test "a plan has a step for copying an input, unless that's a full-size grid of Ints or F64s" {
  var inputs = Inputs()
  inputs.set("wide", [2], [1.0, 2.0])
  inputs.set("compact", [2], [F32(1.0), 2.0])
  expect input<F64>("wide").negated().plan(inputs).step_count == 1
  expect input<F64>("compact").negated().plan(inputs).step_count == 2
}

test "a plan for a trillion cells takes as few buffers as one for four" {
  side = each(2, 1 << 20)
  cells = List.filled(side, u8(1))
  var inputs = Inputs()
  inputs.set("row", [side], cells)
  inputs.set("column", [side, 1], cells)
  plan = input<Int>("row").minus(input<Int>("column")).clamp(0, 9).times(3).plan(inputs)
  expect plan
    == Plan { shape: [side, side], cell_count: side * side, step_count: 5, buffer_count: 3 }
}

test "a result with too many cells to count is refused" {
  cells = List.filled(1 << 16, u8(1))
  var inputs = Inputs(), sum = constant(0), shape: List<Int> = [1 << 16]
  for axis in 0..4 {
    inputs.set("{axis}", shape, cells)
    sum = sum.plus(input<Int>("{axis}"))
    shape.push(1)
  }

  expect sum.evaluate(inputs) fails InputError.bad_shape([65_536, 65_536, 65_536, 65_536])
}

test "each InputError says what to mend" {
  expect "{InputError.bad_shape([-1])}" == "the shape [-1] has a negative extent, or too many cells"
  expect "{InputError.wrong_size([2, 2], 3)}" == "an array of 3 cells can't have the shape [2, 2]"
  expect "{InputError.missing("gain")}" == "no input is named gain"
  expect "{InputError.wrong_type("gain", :float, :integer)}"
    == "gain has integer cells, but is used as float"
  expect "{InputError.clash("gain", [2], [2, 3])}"
    == "gain has the shape [2], which doesn't fit [2, 3]"
  expect "{InputError.wrong_output([2], [3])}"
    == "a result of shape [2] doesn't fit an output of [3]"
}
