// Fills large arrays of 8, 16 and 32 bits on real vectors and threads, and again under a limit on
// the heap, which leaves no room for a 64-bit copy.

import formulas { CellError, GroupError, InputError, Inputs, constant, input }
import ./helpers/checks { check, kb, under_heap_limit }

// Panics unless `fill` gives the expected cells, on all cores and on one. On one, it may take
// `allowance` bytes beside its inputs and its output, whose cells have `bytes` bytes.
fn check_cells<T: Plain + Equal>(
  what: Str,
  size: Size,
  blank: T,
  bytes: Int,
  allowance: Int,
  fill: pure fn(edit [T]) fails InputError | CellError | GroupError,
  expected: pure fn(Int) -> T,
) {
  var out = List.filled(size, blank)
  fill(edit out)
  check(size.all_below(at => out[at] == expected(at)), what)

  is_same = under_heap_limit(what, size * bytes + allowance, () => {
    var again = List.filled(size, blank)
    fill(edit again)
    again == out
  })

  check(is_same, "{what}, on one core")
}

fn row_and_column(line: [Int], rows: Size, columns: Size) -> Inputs {
  from line

  var inputs = Inputs()
  inputs.set("column", [rows, 1], line[..rows])
  inputs.set("row", [columns], line[..columns])
  inputs
}

// The largest output takes three rounds.
fn check_formulas() {
  line = List.filled_by(12_000, at => at)
  (column, row) = (input<Int>("column"), input<Int>("row"))
  (frame, square) = (row_and_column(line, 3000, 4000), row_and_column(line, 12_000, 12_000))
  check_cells(
    "a column plus a row",
    12_000_000,
    u16(9),
    2,
    128 * kb,
    (edit out) => column.plus(row).evaluate_into(frame, [3000, 4000], edit out),
    at => u16(at / 4000 + at % 4000),
  )
  check_cells(
    "each cell's place",
    12_000_000,
    i32(9),
    4,
    128 * kb,
    (edit out) => column.times(-4000).minus(row).evaluate_into(frame, [3000, 4000], edit out),
    at => i32(-at),
  )
  check_cells(
    "three rounds of bytes",
    144_000_000,
    u8(9),
    1,
    128 * kb,
    (edit out) => column.plus(row).remainder(251).evaluate_into(square, [12_000, 12_000], edit out),
    at => u8((at / 12_000 + at % 12_000) % 251),
  )
}

// A large result is shared out by strips, and a small one is added up from separate totals.
fn check_summaries() {
  line = List.filled_by(8_000_000, at => at % 30_000)
  (column, row) = (input<Int>("column"), input<Int>("row"))
  (wide, tall) = (row_and_column(line, 4, 8_000_000), row_and_column(line, 2000, 5000))
  peak = row.minus(column).maximum(:along([0]), 0, column.greater_than(1))
  check_cells(
    "many maximums",
    8_000_000,
    i16(9),
    2,
    400 * kb,
    (edit out) => peak.evaluate_into(wide, [1, 8_000_000], edit out),
    at => i16(at % 30_000 - 2),
  )
  check_cells(
    "a few sums",
    5000,
    u32(9),
    4,
    2400 * kb,
    (edit out) => row.plus(column).sum(:along([0])).evaluate_into(tall, [1, 5000], edit out),
    at => u32(2000 * at + 1_999_000),
  )
}

// Many cores find cells that don't fit, and divisions by zero before or after the first of them.
fn check_errors() {
  line = List.filled_by(4000, at => at)
  inputs = row_and_column(line, 3000, 4000)
  place = input<Int>("column").times(4000).plus(input<Int>("row"))
  var out = List.filled(12_000_000, u16(9))

  // It's 65,536 at [1638, 1600], and goes on growing.
  level = place.divided_by(100)
  for (row, expected) in [
    (1637, CellError { position: [1637, 0], operation: :divide, problem: :division_by_zero }),
    (1639, CellError { position: [1638, 1600], operation: :store, problem: :overflow }),
  ] {
    broken = (copy level).divided_by(constant(row).minus(input<Int>("column")).clamp(0, 1))
    var found: CellError? = none
    broken.evaluate_into(inputs, [3000, 4000], edit out) catch CellError(error) { found = error }
    check(found == expected, "the first bad cell")
  }

  var group = List<Int>()
  level.maximum(:along([1]), 0)
      .evaluate_into(inputs, [3000, 1], edit out[..3000]) catch GroupError(error) {
    group = error.position
  }

  check(group == [1638, 0], "the first bad group")
}

fn main() {
  check_formulas()
  check_summaries()
  check_errors()
}
