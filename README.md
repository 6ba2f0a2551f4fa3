# formulas
Evaluates one arithmetic or conditional formula over arrays of different shapes. It checks the shapes, computes a repeated subformula once, and runs each operation with SIMD on blocks of 64 cells, in a few reused buffers. It never builds a full-size temporary array, and a large grid is shared among the cores.

Add it to a project with `stet add PATH_TO_THIS_FOLDER local/formulas`.

```stet
import local/formulas { Inputs, choose, input }

fn main() {
  (before, after, gain) = (input<Int>("before"), input<Int>("after"), input<Int>("gain"))
  signal = after.minus(before).clamp(0, 100).times(gain)

  var inputs = Inputs()
  inputs.set("after", [2, 3], [10, 50, 900, 0, 20, 30])
  inputs.set("gain", [3], [1, 0, 2])  // One row, which stretches over both.
  inputs.set_scalar("before", 5)
  Console.print("{signal.evaluate(inputs).cells}")  // [5, 0, 200, 0, 0, 50]

  // The division by zero is on the unchosen side, so it isn't an error.
  ratio = choose(gain.equal_to(0), -1, after.divided_by(gain))
  Console.print("{ratio.evaluate(inputs).cells}")  // [10, -1, 450, 0, -1, 15]
}
```

demo/main.stet is a longer program. Build it with `stet build demo/main.stet -o tmp/demo`, and run `tmp/demo`.

## Formulas
A `Formula<Int>`, `Formula<F64>` or `Formula<Bool>` is an ordinary value, which you can keep and use on any inputs. Mixing types doesn't compile. A method's argument, or a side of `choose`, can be a formula or a plain value.

| To | Write |
|-|-|
| Start | `input<T>(name)`, `constant(value)` |
| Calculate | `plus`, `minus`, `times`, `divided_by`, `remainder`, `negated`, `abs`, `min`, `max`, `clamp`, and for floats `sqrt` |
| Convert | `to_float`, `to_int` |
| Compare | `less_than`, `at_most`, `greater_than`, `at_least`, `equal_to`, `not_equal_to`, and for floats `is_nan` |
| Decide | `choose(condition, yes, no)`, `both(a, b)`, `either(a, b)`, `opposite(a)` |
| Get a new array | `evaluate(inputs)`, which has `shape` and `cells` |
| Fill your own array | `evaluate_into(inputs, shape, edit cells)` |
| See the shape first, and the steps and buffers of the formula as it's written | `plan(inputs)` |

Each operation means what it does in Stet, so integer division and `to_int` round toward 0. `clamp(low, high)` is `max(low).min(high)`, which gives `high` if that's the lower one.

## Arrays and shapes
`inputs.set(name, shape, cells)` borrows cells that are in row-major order. `input<Int>` reads Int, u8, i8, u16, i16, u32 or i32 cells, and `input<F64>` reads F64 or F32. The answers are always those of 64-bit arithmetic.

Shapes have any number of axes, and stretch as in NumPy. They're lined up at their last axes, and an axis that's missing or has an extent of 1 stretches. So against `[rows, columns]`, a row is `[columns]` and a column is `[rows, 1]`.

## Errors
- An `InputError` is a missing input, one of the wrong type, or shapes that don't fit. Nothing has been written.
- A `CellError` is an overflow, a division by zero or an invalid value. It names the operation and the first cell that has no answer, as a plain evaluation from left to right would. `evaluate_into` may have written part of its output.
- An error on the unchosen side of `choose` is never reported, and nor is one in the second half of `both` or `either` where the first half decides.
- With floats, it's an error to make an infinity from finite numbers, or a NaN from numbers that aren't NaN. One that's already in an input passes through, except in `to_int`.

## Speed
Each call plans its formula for the arrays that it's given, which takes about half a microsecond for a short one.
- It works out each integer's range from the inputs' types, the constants and any small rows or columns. Where that allows, it uses 32-bit lanes and leaves out overflow checks. So supply narrow cells as they are.
- On a large grid, a subformula of just rows, columns or numbers is computed once. A long one that reads just one grid of 8 or 16 bits is looked up in a table. Together these keep at most 1 MB.
- A block that may have an error is run again, to learn whether the error counts. A division that's guarded by comparing its divisor with a number doesn't cause that.

bench/batch.stet applies nine formulas to 40 frames of 12 million cells, and one of them to 100,000 tiles of 64 by 64. That takes 2.4 s on four cores of a Xeon with AVX-512, or 3.0 s if it's built with `--no-avx512`. Most of the time is spent waiting for memory. These are milliseconds for each frame.

| Formula | As a new array | Into your own |
|-|-:|-:|
| A clamped difference of 16-bit grids, times a row of gains | 6.6 | 3.8 |
| The same on 64-bit grids | 9.1 | 7.2 |
| A guarded division of 16-bit grids | 8.3 | 5.4 |
| An 8-bit picture times three gains, scaled and capped | 4.3 | 2.9 |
| Two thresholds on 16-bit grids | 2.4 | 1.8 |
| A curve of eight pieces, on a 16-bit grid | 6.3 | 4.1 |
| A wind speed from 32-bit floats, under a mask | 8.8 | 6.3 |
| A float grid times a row's factor, plus a column's term | 6.8 | 5.3 |
| The time of day, from timestamps | 8.0 | 5.6 |

A tile takes 3 to 4 microseconds. `evaluate_into` is quicker than `evaluate` since the system has no new memory to clear.

bench/main.stet compares other formulas with loops written by hand, and bench/unusual.stet times the slow cases. A grid where most blocks have a NaN or an unchosen error takes 1.3 to 2.7 ns a cell on one core. These are done a cell at a time:
- A float's `remainder`.
- The overflow test for a block of products whose operands have over 62 bits between them.
- A block of integer divisions with an operand beyond 2^50. If the divisor is a single positive number, the limit is a quotient beyond 2^48.

## What's proved, and what's tested
Proved:
- `evaluate_into` fails with an `InputError` if an input that the formula uses is missing, has the wrong type or doesn't stretch to the output's shape. After any `InputError`, the output is unchanged. Recording which inputs a formula uses is only tested.
- Two shapes are refused exactly when they have lined-up axes that differ, neither of which is 1. Otherwise both stretch to their combined shape.
- For one cell, the tests for overflow in `+`, `-`, `*` and `/` are exact. So are the sum, the difference, the 32-bit product, and the quotient and remainder that are used for large numbers and a varying divisor, wherever there's an answer. Deciding which cells need those tests is only tested.

Only tested:
- That whole results and errors match a plain cell-by-cell evaluation, including that the unchosen side's errors are dropped. Generated formulas, shapes, types of cell and extreme values are compared with a separate model, and test/large.stet checks four million cells on real vectors and threads.
- That an integer stays in the range that's worked out for it, and all arithmetic in 32-bit lanes.
- That every block with an error is noticed, and that a division is only taken as guarded if it is.
- The vector loops, the quick integer divisions that use floats or shifts, and all float operations.
- That subformulas which are computed in advance or looked up give the same answers.
- That valid inputs are accepted, that stretched cells line up, that subformulas are shared, that buffers are reused safely, and that the number that `plan` gives doesn't depend on the grid's size.

Indexes inside the engine are checked at run time.
