# formulas
Evaluates one arithmetic or conditional formula over arrays of different shapes. It checks the shapes, computes a repeated subformula once, and runs each operation with SIMD on blocks of 256 cells, in a few reused buffers. It never builds a full-size temporary array, and a large grid is shared among the cores.

Add it to a project with `stet add PATH_TO_THIS_FOLDER local/formulas`.

```stet
import local/formulas { Inputs, choose, input }

fn main() {
  (before, after, gain) = (input<Int>("before"), input<Int>("after"), input<Int>("gain"))
  signal = after.minus(before).clamp(0, 100).times(gain)

  var inputs = Inputs()
  inputs.set("after", [2, 3], [10, 50, 900, 0, 20, 30])
  inputs.set("gain", [3], [1, 0, 2])  // One row, which stretches over both.
  inputs.set_scalar("before", 5)
  Console.print("{signal.evaluate(inputs).cells}")  // [5, 0, 200, 0, 0, 50]

  // The division by zero is on the unchosen side, so it isn't an error.
  ratio = choose(gain.equal_to(0), -1, after.divided_by(gain))
  Console.print("{ratio.evaluate(inputs).cells}")  // [10, -1, 450, 0, -1, 15]
}
```

demo/main.stet is a longer program. Build it with `stet build demo/main.stet -o tmp/demo`, and run `tmp/demo`.

## Formulas
A `Formula<Int>`, `Formula<F64>` or `Formula<Bool>` is an ordinary value, which you can keep and use on any inputs. Mixing types doesn't compile. A method's argument, or a side of `choose`, can be a formula or a plain value.

| To | Write |
|-|-|
| Start | `input<T>(name)`, `constant(value)` |
| Calculate | `plus`, `minus`, `times`, `divided_by`, `remainder`, `negated`, `abs`, `min`, `max`, `clamp`, and for floats `sqrt` |
| Convert | `to_float`, `to_int` |
| Compare | `less_than`, `at_most`, `greater_than`, `at_least`, `equal_to`, `not_equal_to`, and for floats `is_nan` |
| Decide | `choose(condition, yes, no)`, `both(a, b)`, `either(a, b)`, `opposite(a)` |
| Get a new array | `evaluate(inputs)`, which has `shape` and `cells` |
| Fill your own array | `evaluate_into(inputs, shape, edit cells)` |
| See the shape, steps and buffers first | `plan(inputs)` |

Each operation means what it does in Stet, so integer division and `to_int` round toward 0. `clamp(low, high)` is `max(low).min(high)`, which gives `high` if that's the lower one.

## Arrays and shapes
`inputs.set(name, shape, cells)` borrows cells that are in row-major order. `input<Int>` reads Int, u8, i8, u16, i16, u32 or i32 cells, and `input<F64>` reads F64 or F32. The arithmetic is always in 64 bits.

Shapes have any number of axes, and stretch as in NumPy. They're lined up at their last axes, and an axis that's missing or has an extent of 1 stretches. So against `[rows, columns]`, a row is `[columns]` and a column is `[rows, 1]`.

## Errors
- An `InputError` is a missing input, one of the wrong type, or shapes that don't fit. Nothing has been written.
- A `CellError` is an overflow, a division by zero or an invalid value. It names the operation and the first cell that has no answer, as a plain evaluation from left to right would. `evaluate_into` may have written part of its output.
- An error on the unchosen side of `choose` is never reported, and nor is one in the second half of `both` or `either` where the first half decides.
- With floats, it's an error to make an infinity from finite numbers, or a NaN from numbers that aren't NaN. One that's already in an input passes through, except in `to_int`.

## Speed
bench/main.stet times grids of 16 million cells, beside a loop written by hand for each formula. These are nanoseconds for each cell, on a Xeon with AVX-512.

| Formula | Four cores | One core | By hand, one core |
|-|-:|-:|-:|
| A clamped difference times a row of gains | 0.5 | 1.5 | 1.7 |
| A guarded integer division | 0.6 | 1.9 | 5.4 |
| A float polynomial of six operations | 0.4 | 1.3 | 1.1 |
| A guarded square root, with half of the cells negative | 0.7 | 2.1 | 1.2 |

Three things are done a cell at a time: a float's `remainder`, a block of integer products with an operand beyond 32 bits, and a block of integer divisions with one beyond 2^50.

## What's proved, and what's tested
Proved:
- `evaluate_into` fails with an `InputError` if an input that the formula uses is missing, has the wrong type or doesn't stretch to the output's shape. After any `InputError`, the output is unchanged. Recording which inputs a formula uses is only tested.
- Two shapes are refused exactly when they have lined-up axes that differ, neither of which is 1. Otherwise both stretch to their combined shape.
- For one cell, the tests for overflow in `+`, `-`, `*` and `/` are exact. So are the sum, the difference, the 32-bit product, and the quotient and remainder that are used for large numbers, wherever there's an answer.

Only tested:
- That whole results and errors match a plain cell-by-cell evaluation, including that the unchosen side's errors are dropped. Generated formulas, shapes and extreme values are compared with a separate model, and test/large.stet checks four million cells on real vectors and threads.
- The vector loops, the quick integer division that uses floats, and all float operations.
- That valid inputs are accepted, that stretched cells line up, that subformulas are shared, that buffers are reused safely, and that their number doesn't depend on the grid's size.

Indexes inside the engine are checked at run time.
