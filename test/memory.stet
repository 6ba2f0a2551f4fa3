// Evaluates large grids under a limit on the heap. Work that's under a limit runs on one core, so
// each allowance is what a whole call keeps, plus one core's buffers.

import formulas { Formula, Inputs, constant, input }
import ./helpers/checks { check, kb, under_heap_limit }

// What a short formula's lists take. It's mostly the heap's rounding, of some KB for each size.
const planning = 64 * kb

// Panics unless the formula is true in just the expected cells, and takes at most `allowance` bytes
// beside its inputs and its output.
fn check_memory(
  what: Str,
  formula: Formula<Bool>,
  inputs: Inputs,
  allowance: Int,
  expected: fn(Int) -> Bool,
) {
  limit = formula.plan(inputs).cell_count + allowance
  under_heap_limit(what, limit, () => { _ = formula.evaluate(inputs) })

  // Without the limit, it runs on all cores.
  cells = formula.evaluate(inputs).cells
  check(cells.size.all_below(at => cells[at] == expected(at)), what)
}

// The largest output takes three rounds.
fn check_growing_output() {
  for side in [1 << 8, 1 << 11, 12_000] {
    line = List.filled_by(side, at => at)
    var inputs = Inputs()
    inputs.set("row", [side], line)
    inputs.set("column", [side, 1], line)
    is_below = input<Int>("row").less_than(input<Int>("column"))
    allowance = planning + 4 * side  // The row is short enough to be written out, in 32 bits.
    check_memory("a row against a column", is_below, inputs, allowance, at => at % side < at / side)
  }
}

// Every block has an unchosen overflow, so each is run carefully too.
fn check_growing_input() {
  for size in [1 << 14, 1 << 23] {
    cells = List.filled_by(size, at => i32(at % 3))
    var inputs = Inputs()
    inputs.set("grid", [size], cells)
    x = input<Int>("grid")
    is_one = formulas.both(x.at_most(1), x.times(Int.max_value()).greater_than(0))
    check_memory("a full-size input", is_one, inputs, planning, at => at % 3 == 1)
  }
}

// Each of these could have a table of 512 KB.
fn check_many_tables() {
  words = List.filled_by(1 << 20, u16.wrap)
  var inputs = Inputs(), sum = constant(0.0)
  for n in 0..12 {
    inputs.set("{n}", [words.size], words)
    sum = sum.plus(input<Int>("{n}").to_float().sqrt())
  }

  check_memory("many tables", sum.less_than(1200.0), inputs, 1200 * kb, at => words[at] < 10_000)
}

// Each of these rows takes 80 KB. It could be written out, and doubled in advance.
fn check_many_rows() {
  (rows, columns) = (100, 10_000)
  (row, column) = (List.filled_by(columns, F64), List.filled_by(rows, at => F64(at * 40)))
  var inputs = Inputs(), sum = input<F64>("column"), doubled = input<F64>("column")
  inputs.set("column", [rows, 1], column)
  for n in 0..40 {
    inputs.set("{n}", [columns], row)
    sum = sum.minus(input<F64>("{n}"))
    doubled = doubled.minus(input<F64>("{n}").times(2.0))
  }

  check_memory("many rows", sum.equal_to(0.0), inputs, 600 * kb, at => at / columns == at % columns)
  check_memory("many subformulas of rows", doubled.equal_to(0.0), inputs, 1650 * kb, at => {
    at / columns == at % columns * 2
  })
}

fn main() {
  check_growing_output()
  check_growing_input()
  check_many_tables()
  check_many_rows()
}
