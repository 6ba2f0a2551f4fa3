# formulas
Evaluates one arithmetic or conditional formula over arrays of different shapes. It checks the shapes, computes a repeated subformula once, and runs each operation with SIMD on blocks of 64 cells, in a few reused buffers. It never builds a full-size temporary array, and a large grid is shared among the cores.

Add it to a project with `stet add PATH_TO_THIS_FOLDER local/formulas`.

```stet
import local/formulas { Inputs, choose, input }

fn main() {
  (before, after, gain) = (input<Int>("before"), input<Int>("after"), input<Int>("gain"))
  signal = after.minus(before).clamp(0, 100).times(gain)

  var inputs = Inputs()
  inputs.set("after", [2, 3], [10, 50, 900, 0, 20, 30])
  inputs.set("gain", [3], [1, 0, 2])  // One row, which stretches over both.
  inputs.set_scalar("before", 5)
  Console.print("{signal.evaluate(inputs).cells}")  // [5, 0, 200, 0, 0, 50]

  // The division by zero is on the unchosen side, so it isn't an error.
  ratio = choose(gain.equal_to(0), -1, after.divided_by(gain))
  Console.print("{ratio.evaluate(inputs).cells}")  // [10, -1, 450, 0, -1, 15]
}
```

demo/main.stet is a longer program. Build it with `stet build demo/main.stet -o tmp/demo`, and run `tmp/demo`.

## Formulas
A `Formula<Int>`, `Formula<F64>` or `Formula<Bool>` is an ordinary value, which you can keep and use on any inputs. Mixing types doesn't compile. A method's argument, or a side of `choose`, can be a formula or a plain value.

| To | Write |
|-|-|
| Start | `input<T>(name)`, `constant(value)` |
| Calculate | `plus`, `minus`, `times`, `divided_by`, `remainder`, `negated`, `abs`, `min`, `max`, `clamp`, and for floats `sqrt` |
| Convert | `to_float`, `to_int` |
| Compare | `less_than`, `at_most`, `greater_than`, `at_least`, `equal_to`, `not_equal_to`, and for floats `is_nan` |
| Decide | `choose(condition, yes, no)`, `both(a, b)`, `either(a, b)`, `opposite(a)` |
| Get a new array | `evaluate(inputs)`, which has `shape` and `cells` |
| Fill your own array | `evaluate_into(inputs, shape, edit cells)` |
| See the shape first, and the steps and buffers of the formula as it's written | `plan(inputs)` |

Each operation means what it does in Stet, so integer division and `to_int` round toward 0. `clamp(low, high)` is `max(low).min(high)`, which gives `high` if that's the lower one.

## Arrays and shapes
`inputs.set(name, shape, cells)` borrows cells that are in row-major order. `input<Int>` reads Int, u8, i8, u16, i16, u32 or i32 cells, and `input<F64>` reads F64 or F32. The answers are always those of 64-bit arithmetic.

Shapes have any number of axes, and stretch as in NumPy. They're lined up at their last axes, and an axis that's missing or has an extent of 1 stretches. So against `[rows, columns]`, a row is `[columns]` and a column is `[rows, 1]`.

## Errors
- An `InputError` is a missing input, one of the wrong type, or shapes that don't fit. Nothing has been written.
- A `CellError` is an overflow, a division by zero or an invalid value. It names the operation and the first cell that has no answer, as a plain evaluation from left to right would. `evaluate_into` may have written part of its output.
- An error on the unchosen side of `choose` is never reported, and nor is one in the second half of `both` or `either` where the first half decides.
- With floats, it's an error to make an infinity from finite numbers, or a NaN from numbers that aren't NaN. A NaN that's already in an input passes through, except in `to_int`. So does an infinity, unless it makes a NaN, as it does times 0 or minus another infinity.

## Speed
Each call plans its formula for the arrays that it's given, which takes about half a microsecond for a short one.
- It works out each integer's range from the inputs' types, the constants and any small rows or columns. Where that allows, it uses 32-bit lanes and leaves out overflow checks. So supply narrow cells as they are.
- On a large grid, a subformula of just rows, columns or numbers is computed once. A long one that reads just one grid of 8 or 16 bits is looked up in a table. Together these keep at most 1 MB.
- A block that may have an error is run again, to learn whether the error counts. An integer division doesn't cause that if the nearest `choose` around it compares its divisor with a number, to rule out 0.

bench/batch.stet applies nine formulas to 40 frames of 12 million cells, and one of them to 100,000 tiles of 64 by 64. That takes 2.4 s on four cores of a Xeon with AVX-512, or 3.0 s if it's built with `--no-avx512`. Most of the time is spent waiting for memory. These are milliseconds for each frame.

| Formula | As a new array | Into your own |
|-|-:|-:|
| A clamped difference of 16-bit grids, times a row of gains | 6.6 | 3.8 |
| The same on 64-bit grids | 9.1 | 7.2 |
| A guarded division of 16-bit grids | 8.3 | 5.4 |
| An 8-bit picture times three gains, scaled and capped | 4.3 | 2.9 |
| Two thresholds on 16-bit grids | 2.4 | 1.8 |
| A curve of eight pieces, on a 16-bit grid | 6.3 | 4.1 |
| A wind speed from 32-bit floats, under a mask | 8.8 | 6.3 |
| A float grid times a row's factor, plus a column's term | 6.8 | 5.3 |
| The time of day, from timestamps | 8.0 | 5.6 |

A tile takes 3 to 4 microseconds. `evaluate_into` is quicker than `evaluate` since the system has no new memory to clear.

bench/main.stet compares other formulas with loops written by hand, and bench/unusual.stet times the slow cases. A grid where most blocks have a NaN or an unchosen error takes 1.3 to 2.7 ns a cell on one core. These are done a cell at a time:
- A float's `remainder`.
- The overflow test for a block of products whose operands have over 62 bits between them.
- A block of integer divisions with an operand beyond 2^50. If the divisor is a single positive number, the limit is a quotient beyond 2^48.

Two more things are slow:
- A table is given up if any possible key has an error, and up to 32 are tried. A polynomial in `1 / (x + 1)` takes 7 ms on 530,000 i16 cells, and 0.7 ms on 500,000, where none is tried.
- Using a formula twice copies it, so a loop that does that at each step takes quadratic time to build. Newton's method takes 0.1 s for 1000 steps, and 2 s for 4000.

## Memory
Beside your inputs and output, a call keeps its plan, which depends on the formula and the number of axes, and a fixed allowance. That's at most 1 MB of subformulas and tables, 160 KB more while a table is built, and a few KB to share the output among the cores. Each core then has at most 256 KB for rows and 8 KB for each slot.

There are more slots than the buffers that `plan` counts. Each stretched input takes one or two, and constants take up to 64. A buffer takes one for each type that's saved in it, and a repeated subformula keeps its buffer until its last use. So a sum of 500 long rows takes 4 MB a core, though `plan` says 3 buffers. And a variance of n grids, written as a sum and a sum of squares, takes n + 3 buffers.

## What's proved, and what's tested
The parts below are proved one at a time, for calls that return. No proof joins them, so **that a whole result or error matches a plain cell-by-cell evaluation is only tested**. Generated formulas, shapes, types of cell and extreme values are compared with a separate model, and test/random_formulas.stet does the same for long formulas on real vectors and threads. test/large.stet checks four million cells there.

**Accepting and refusing inputs**
- Proved: `evaluate_into` fails with an `InputError` exactly when an input that the formula reads is missing, has the wrong type or doesn't stretch to the output's shape, or that shape isn't the output's size. The output is then unchanged.
- Proved: `evaluate` and `plan` refuse inputs that don't fit. They accept those that do, unless the result has over 2^56 cells, and give the smallest shape that they fit.
- Proved: `set` accepts an array exactly when its shape has that many cells. It and `set_scalar` replace that name's type and shape, and leave the other names alone. That the cells are read as they were given is only tested.
- Proved: two shapes are refused exactly when they have lined-up axes that differ, neither of which is 1. Otherwise both stretch to their combined shape.
- Proved: each way of building a formula reads just the inputs that its operands do. That's stated for floats' methods and for conditions, whose code the other types share.
- Checked on every call: a formula that's built ends in its new operation. That this is the one which the method names, with its operands in order, is only tested.

**Exact integers**
- Proved: an input's range holds all of its cells, and an operation's holds every answer for operands in theirs. Arithmetic is only put in 32-bit lanes, and a product's check is only dropped, where all such answers fit.
- Proved: in a block of 32-bit or 64-bit lanes, `plus`, `minus`, `times`, `negated`, `abs`, and `min` and `max` of two blocks, are exact wherever the answer fits. In 64-bit lanes, the checked forms flag every overflow, which covers the 62-bit test for products.
- Proved: dividing 32-bit lanes by a positive number is exact, by a shift or by its reciprocal. So is dividing by a varying divisor where an operand is beyond 2^50.
- The other quick divisions are only proved exact given these facts, which are `tested claim`s. Dividing a 32-bit number by one of its factors as floats doesn't round. Floats that are built from their bits give the quotient and remainder of numbers within 2^50. An Int times a reciprocal rounds to the quotient, to one past it, or to a number beyond 2^48.
- Only tested: that ranges are carried from term to term, through choices and tables too, that each term gets the right instruction, and that an instruction hands its operands to the right one of those loops. So are loading and storing cells, comparisons, conversions and limits that are single numbers.

**Errors and conditions**
- Proved: an instruction is flagged if any lane has a checked overflow, an unguarded integer division by zero or a float that doesn't fit `to_int`, or if it checks floats and finds a NaN or an infinity. The quick pass then writes no more blocks, and doesn't say that it finished.
- Proved: in the careful pass, such a lane of integers gets a fault, supposing that a division's operands weren't swapped, which is only tested. A choice has its condition's fault, or else its chosen side's, and never the other side's. No other instruction drops an operand's fault, and checked arithmetic on two Ints makes none up.
- Proved: a division is only taken as guarded if a plain evaluation never reaches it with a divisor of 0. That supposes that each term comes after its operands, which is proved as a formula is built, and only tested from there. A guard never excuses an overflow.
- Only tested: all float arithmetic and its errors, including where its checks go. So are that the other instructions make no fault up, that a flagged block is run again, and that the first error is the one reported.

**Stretching and shortcuts**
- Proved: a copy of any run of stretched cells takes each from the place that it lines up with, for any number of axes.
- Proved: a table has a key for every cell of 8 or 16 bits, and a cell looks up the answer in its own key's place.
- Proved: the run that computes a table, or a subformula in advance, gives no answers if any part of it reports an error.
- Only tested: that each block reads the right part of such a copy, that chunks cover the output, and that the answers in tables and in subformulas computed in advance are right.

**Sharing and buffers**
- Proved: a formula never holds the same node twice, and a plan computes no node twice. Each operand is computed before it's read, and no step takes its buffer until after that. A slot that values are saved to serves just one of those buffers, and never has a constant or an input. A buffer uses its slot again for each value of the same type.
- Only tested: that the instructions follow the plan, saving each value that's needed and reading the right slots in the right order. So is that a chain or a tree takes few buffers, and that the number that `plan` gives doesn't depend on the grid's size.

**Memory**
- Proved: the limits above on the cells in subformulas and tables, on the total in a core's rows and slots, and on the list of chunks.
- Only tested: how many slots there are, the memory for building a table, and that nothing else grows with the grid. test/memory.stet evaluates up to 144 million cells under a limit on the heap, on one core, and formulas with more rows and tables than there's room for.

Indexes inside the engine are checked at run time.
