# formulas
Evaluates one arithmetic or conditional formula over arrays of different shapes. It checks the shapes, computes a repeated subformula once, and runs each operation with SIMD on blocks of 64 cells, in a few reused buffers. It never builds a full-size temporary array, and a large grid is shared among the cores. It can also give just a formula's sum, minimum, maximum, mean or count, whole or along axes.

Add it to a project with `stet add PATH_TO_THIS_FOLDER local/formulas`.

```stet
import local/formulas { Inputs, choose, input }

fn main() {
  (before, after, gain) = (input<Int>("before"), input<Int>("after"), input<Int>("gain"))
  signal = after.minus(before).clamp(0, 100).times(gain)

  var inputs = Inputs()
  inputs.set("after", [2, 3], [10, 50, 900, 0, 20, 30])
  inputs.set("gain", [3], [1, 0, 2])  // One row, which stretches over both.
  inputs.set_scalar("before", 5)
  Console.print("{signal.evaluate(inputs).cells}")  // [5, 0, 200, 0, 0, 50]

  // The division by zero is on the unchosen side, so it isn't an error.
  ratio = choose(gain.equal_to(0), -1, after.divided_by(gain))
  Console.print("{ratio.evaluate(inputs).cells}")  // [10, -1, 450, 0, -1, 15]
}
```

demo/main.stet is a longer program. Build it with `stet build demo/main.stet -o tmp/demo`, and run `tmp/demo`.

## Formulas
A `Formula<Int>`, `Formula<F64>` or `Formula<Bool>` is an ordinary value, which you can keep and use on any inputs. Mixing types doesn't compile. A method's argument, or a side of `choose`, can be a formula or a plain value.

| To | Write |
|-|-|
| Start | `input<T>(name)`, `constant(value)` |
| Calculate | `plus`, `minus`, `times`, `divided_by`, `remainder`, `negated`, `abs`, `min`, `max`, `clamp`, and for floats `sqrt` |
| Convert | `to_float`, `to_int` |
| Compare | `less_than`, `at_most`, `greater_than`, `at_least`, `equal_to`, `not_equal_to`, and for floats `is_nan` |
| Decide | `choose(condition, yes, no)`, `both(a, b)`, `either(a, b)`, `opposite(a)` |
| Get a new array | `evaluate(inputs)`, which has `shape` and `cells` |
| Fill your own array | `evaluate_into(inputs, shape, edit cells)` |
| See the shape first, and the steps and buffers of the formula as it's written | `plan(inputs)` |

Each operation means what it does in Stet, so integer division and `to_int` round toward 0. `clamp(low, high)` is `max(low).min(high)`, except that it's an invalid value wherever `low` is above `high`, whatever the value is. Equal limits, including 0 and -0, are fine, and a limit that's NaN gives a NaN.

## Arrays and shapes
`inputs.set(name, shape, cells)` borrows cells that are in row-major order. `input<Int>` reads Int, u8, i8, u16, i16, u32 or i32 cells, and `input<F64>` reads F64 or F32. The answers are always those of 64-bit arithmetic.

Shapes have any number of axes, and stretch as in NumPy. They're lined up at their last axes, and an axis that's missing or has an extent of 1 stretches. So against `[rows, columns]`, a row is `[columns]` and a column is `[rows, 1]`.

## Summaries
A summary gives a cell for each group of a grid's cells, without making the formula's full-size result.

```stet
import local/formulas { Inputs, count, input }

fn main() {
  (x, gain) = (input<Int>("x"), input<Int>("gain"))
  var inputs = Inputs()
  inputs.set("x", [2, 3], [10, 50, 900, 0, 20, 30])
  inputs.set("gain", [3], [1, 0, 2])

  signal = x.minus(5).clamp(0, 100).times(gain)
  Console.print("{signal.sum(:all).evaluate(inputs).cells}")  // [255]
  Console.print("{count(signal.greater_than(0), :along([1])).evaluate(inputs).cells}")  // [2, 1]

  // The middle column is left out, along with its divisions by zero.
  lowest = x.divided_by(gain).minimum(:along([0]), if_empty: -1, filter: gain.not_equal_to(0))
  Console.print("{lowest.evaluate(inputs).cells}")  // [0, -1, 15]
}
```

| Write | Its cells | An empty group gets |
|-|-|-|
| `formula.sum(axes)` | The formula's type | 0 |
| `formula.minimum(axes, if_empty)`, `formula.maximum(axes, if_empty)` | The formula's type | `if_empty` |
| `formula.mean(axes, if_empty)` | F64 | `if_empty` |
| `count(condition, axes)` | Int | 0 |

Each is a `Summary`, which you can keep and use on any inputs. It has `evaluate(inputs)` and `evaluate_into(inputs, shape, edit cells)`, where `shape` has to be exactly the result's.

The axes are `:all`, or a list such as `:along([2, 0])`, numbered from 0. The result keeps them with an extent of 1, so it stretches back as an input. With `:along([])`, each cell is its own group.

Each also takes a condition as its `filter`. Either the formula or the filter may stretch to the other, and that's the grid. If each would stretch along some axis of the other, as with shapes of `[3]` and `[3, 1]`, it's an `InputError`, even if the grid is empty. The inputs within each still stretch together.

Where the filter is false, the cell is left out, along with any error in the formula there. The filter's own errors always count, and come first within a cell.

- An integer sum only overflows if its true total doesn't fit in 64 bits. A mean of integers never does.
- A float sum is within 10^-12 times the sum of its cells' magnitudes, however many there are. A mean has that bound divided by its count, underflow aside. The bits are the same on any number of cores.
- A NaN in a group makes its summary NaN. Otherwise, in a sum or mean, infinities of both signs are an invalid value, and those of one sign give that infinity.
- Finite cells give a finite sum or mean. If their magnitudes add up to over 10^308, they may give an overflow instead.
- In a minimum or maximum, -0 is below 0.

## 8, 16 and 32-bit outputs
The array that you give `evaluate_into` can have u8, i8, u16, i16, u32 or i32 cells, for an integer formula or for a summary whose cells are integers. No 64-bit copy is made. Shapes work as they do for an array of Ints, and `evaluate` still gives Ints.

```stet
import local/formulas { CellError, Inputs, input }

fn main() {
  var inputs = Inputs()
  inputs.set("picture", [2, 3], [u8(100), 100, 100, 250, 10, 200])
  inputs.set("balance", [3], [300, 256, 410])
  balanced = input<Int>("picture").times(input<Int>("balance")).divided_by(256)

  var pixels = List.filled(6, u8(0)), peaks = List.filled(3, u16(0))
  balanced.min(255).evaluate_into(inputs, [2, 3], edit pixels)
  Console.print("{pixels.map(Int)}")  // [117, 100, 160, 255, 10, 255]
  balanced.maximum(:along([0]), if_empty: 0).evaluate_into(inputs, [1, 3], edit peaks)
  Console.print("{peaks}")  // [292, 100, 320]

  // Without the cap, 292 doesn't fit.
  balanced.evaluate_into(inputs, [2, 3], edit pixels) catch CellError(error) {
    Console.print("{error}")  // overflow in store, at the cell [1, 0]
  }
}
```

A result that doesn't fit your array is never wrapped or capped, so use `clamp` if you want it capped. For a formula it's a `CellError`, an overflow in the operation `store`. For a summary it's a `GroupError`, an overflow too.

An `if_empty` only has to fit once a group is empty. If it doesn't, that `GroupError` has `is_empty_group` set, and its message says that the group is empty and that this value doesn't fit. Every other `GroupError` has it false.

To write a function for any of these kinds, ask for `T: Destination of Int`, or for a summary `T: NumericDestination of Int`.

## Errors
- An `InputError` is a missing input, one of the wrong type, shapes that don't fit, a filter that crosses its formula, or an axis that's out of range or repeated. Nothing has been written.
- A `CellError` is an overflow, a division by zero or an invalid value. It names the operation and the first cell that has no answer, as a plain evaluation from left to right would. For a summary, its position is in the grid.
- A `GroupError` is an overflow or an invalid value in a sum or a mean, or any summary's answer that doesn't fit your array. It names the first such group, by its position in the result, and is only reported if no cell has an error.
- A clamp's crossed limits come after any error in its value, its low limit and its high limit, in that order.
- An error on the unchosen side of `choose` is never reported, and nor is one in the second half of `both` or `either` where the first half decides.
- With floats, it's an error to make an infinity from finite numbers, or a NaN from numbers that aren't NaN. A NaN that's already in an input passes through, except in `to_int`. So does an infinity, unless it makes a NaN, as it does times 0 or minus another infinity.

## Limits
- After a `CellError` or a `GroupError`, `evaluate_into` may have written part of its output.
- An infinity can't safely mark a missing reading, since it's an error once it makes a NaN. Use a NaN, or a filter.
- A shape has at most 2^56 cells. `evaluate` ends the program if its result is too large for memory, as any allocation of that size does. It makes room first, so that happens even if the first cell is bad. A formula's `plan` gives the shape first.
- `plan` counts the steps and buffers of the formula as it's written, not those that really run, so it can't be used to budget memory. See Memory.
- A formula that shares a lot takes many buffers. A variance of n grids, written as a sum and a sum of squares, takes n + 3.
- If each step of a formula uses the last one twice, keep it to a few thousand operations. Using a formula twice copies it, so building that takes quadratic time. Newton's method takes 0.1 s for 1000 steps, and 2 s for 4000.
- A table (see Speed) is given up if any possible key has an error, and up to 32 are tried. That only costs time. A polynomial in `1 / (x + 1)` takes 7 ms on 530,000 i16 cells, and 0.7 ms on 500,000, where none is tried.

## Speed
Each call plans its formula for the arrays that it's given, which takes about half a microsecond for a short one.
- It works out each integer's range from the inputs' types, the constants and any small rows or columns. Where that allows, it uses 32-bit lanes and leaves out overflow checks. So supply narrow cells as they are.
- On a large grid, a subformula of just rows, columns or numbers is computed once. A long one that reads just one grid of 8 or 16 bits is looked up in a table. Together these keep at most 1 MB.
- A clamp's limits are compared for each cell, unless they're both numbers.
- A block that may have an error is run again, to learn whether the error counts. An integer division doesn't cause that if the nearest `choose` around it compares its divisor with a number, to rule out 0.

bench/batch.stet applies nine formulas to 40 frames of 12 million cells, and one of them to 100,000 tiles of 64 by 64. That takes 2.4 s on four cores of a Xeon with AVX-512, or 3.0 s if it's built with `--no-avx512`. Most of the time is spent waiting for memory. These are milliseconds for each frame.

| Formula | As a new array | Into your own |
|-|-:|-:|
| A clamped difference of 16-bit grids, times a row of gains | 6.6 | 3.8 |
| The same on 64-bit grids | 9.1 | 7.2 |
| A guarded division of 16-bit grids | 8.3 | 5.4 |
| An 8-bit picture times three gains, scaled and capped | 4.3 | 2.9 |
| Two thresholds on 16-bit grids | 2.4 | 1.8 |
| A curve of eight pieces, on a 16-bit grid | 6.3 | 4.1 |
| A wind speed from 32-bit floats, under a mask | 8.8 | 6.3 |
| A float grid times a row's factor, plus a column's term | 6.8 | 5.3 |
| The time of day, from timestamps | 8.0 | 5.6 |

A tile takes 3 to 4 microseconds. `evaluate_into` is quicker than `evaluate` since the system has no new memory to clear.

bench/main.stet compares other formulas with loops written by hand, and bench/unusual.stet times the slow cases. A grid where most blocks have a NaN or an unchosen error takes 1.3 to 2.7 ns a cell on one core. These are done a cell at a time:
- A float's `remainder`.
- The overflow test for a block of products whose operands have over 62 bits between them.
- A block of integer divisions with an operand beyond 2^50. If the divisor is a single positive number, the limit is a quotient beyond 2^48.

bench/summaries.stet summarizes 48 million 16-bit cells in twenty ways, on four cores. These are milliseconds for the summary, and then for making the full result and looping over it on one core.

| Shape | Axes | Integer sum | Float sum | Filtered maximum | Count |
|-|-|-:|-:|-:|-:|
| `[16, 1000, 3000]` | All | 12, 94 | 11, 105 | 20, 88 | 5, 17 |
| `[16, 1000, 3000]` | 0 | 18, 125 | 23, 116 | 35, 120 | 11, 62 |
| `[16, 1000, 3000]` | 2 | 13, 86 | 11, 115 | 25, 94 | 6, 16 |
| `[16, 1000, 3000]` | None | 64, 198 | 74, 188 | 90, 256 | 45, 113 |
| `[24000000, 2]` | 0 | 25, 221 | 22, 214 | 38, 272 | 16, 159 |
| `[24000000, 2]` | 1 | 56, 225 | 60, 253 | 86, 305 | 41, 175 |

The summary is quicker in all of them. With only one core, a count or a filtered maximum of short rows, or along no axes, can take about as long as the loop.

For a short formula, a summary reports a bad cell among the grid's first million, in row-major order, within a second, along any axes and however many cells follow. On a grid of 2^24 cells or more, the first 2^20 are computed in advance to look for one, which takes a few milliseconds. That's skipped if the formula has nothing to check, as with most sums and products of narrow cells. **A later bad cell can take as long as the whole summary would without it.** For a sum of quotients on four cores, that's about 7 s for 10 billion cells.

bench/compact.stet fills narrow arrays of 12 million cells, on four cores. These are milliseconds on a busy machine, where bench/batch.stet took twice as long as it does above.

| Result | Straight into the array | Into Ints, and then copied on one core |
|-|-:|-:|
| A picture times gains, scaled and capped, as u8 | 3.4 | 18 |
| A clamped difference times gains, as u16 | 4.2 | 17 |
| A guarded division, as i32 | 8.8 | 23 |
| The maximum of two frames, as u16 | 8.9 | 26 |
| The sum of two frames, as i32 | 15 | 31 |

## Memory
Beside your inputs and output, a call keeps its plan, which depends on the formula and the number of axes, and a fixed allowance. That's at most 1 MB of subformulas and tables, 160 KB more while a table is built, and a few KB to share the output among the cores. Each core then has at most 256 KB for rows and 8 KB for each slot, and 8 KB more for a formula's narrow output.

There are more slots than the buffers that `plan` counts. Each stretched input takes one or two, and constants take up to 64. A buffer takes one for each type that's saved in it, and a repeated subformula keeps its buffer until its last use. So a sum of 500 long rows takes 4 MB a core, though `plan` says 3 buffers.

A summary takes up to 200 KB more on each core, for a batch of at most 4096 cells and their groups' totals. If its result has too few cells to share among the cores, they keep separate totals instead, which take at most 2 MB in all.

## What's proved, and what's tested
Which inputs and shapes are refused is proved for a whole call. The computing is proved one piece at a time, and no proof joins the pieces. So **that a whole result or error matches a plain cell-by-cell evaluation is only tested**. For every piece below, it's only tested that it's used when it should be, that it's given the right cells, and that its answer or error reaches you.

The tests compare generated formulas and summaries with separate models, over many shapes, types of cell and extreme values. test/random_formulas.stet does that for long formulas on real vectors and threads, and test/large.stet checks four million cells.

The proofs are about calls that return, so they don't rule out a panic. Indexes inside the engine are checked at run time.

**Accepting and refusing inputs**
- Proved: `evaluate_into` fails with an `InputError` exactly when an input that the formula reads is missing, has the wrong type or doesn't stretch to the output's shape, or that shape isn't the output's size. The output is then unchanged.
- Proved: `evaluate` and `plan` refuse inputs that don't fit. They accept those that do, unless the result has over 2^56 cells, and give the smallest shape that they fit.
- Proved: `set` accepts an array exactly when its shape has that many cells. It and `set_scalar` replace that name's type and shape, and leave the other names alone.
- Proved: two shapes are refused exactly when they have lined-up axes that differ, neither of which is 1. Otherwise both stretch to their combined shape.
- Proved: a formula reads just the inputs of the formulas that it's built from. That's proved for floats and conditions, and integers use the same code.
- Checked on every call: the operation that you add to a formula becomes its last one. That it's the one which the method names, with its operands in order, is only tested.

**Exact integers**
- Proved: the range that's worked out for an input holds all of its cells, and an operation's range holds every answer for operands in theirs. Going by those ranges, arithmetic is only done in 32 bits, and a product's overflow check is only dropped, where every answer fits.
- Proved: on a block of cells, `plus`, `minus`, `times`, `negated`, `abs`, `min` and `max` are exact wherever the answer fits. In 64 bits, their checks notice every overflow.
- Proved: division and remainder are exact for 32-bit values and a single positive divisor. They're also exact for a divisor that varies, where an operand is beyond 2^50.
- Other divisions go through floats. That they're exact rests on facts about rounding that are only tested, which are the `tested claim`s in engine/.
- Only tested: carrying ranges through a whole formula, reading and writing cells, comparisons, conversions, the answers of `clamp`, and `min` or `max` with a single number.

**Errors and conditions**

Blocks are run quickly until one may have an error. That one is run again carefully, keeping track of each cell's error.
- Proved: the quick run stops, without writing the block, if a check finds an overflow, an integer division by zero, a float that doesn't fit `to_int`, a clamp's crossed limits, a NaN or an infinity.
- Proved: in the careful run, a cell with one of those integer errors is marked, and later operations keep the mark. Checked arithmetic on two Ints never marks a good cell.
- Proved: where a clamp compares its limits, it takes the first error of its value, its low limit and its high limit. With none, it's an invalid value exactly where the low one is above the high one. It's only tested that it compares all limits but numbers that are in order.
- Proved: `choose` takes its condition's error, or else the chosen side's, and never the other side's.
- Proved: a division only skips its check for 0 where a plain evaluation never divides by 0, and it's still checked for overflow. That supposes that operands come before their operations, which is proved as a formula is built, and only tested from there.
- Only tested: all float arithmetic and its errors, including where its checks go. So are that no other operation marks a good cell, and that the error you get is the first one, with the right operation and problem.

**Stretching and shortcuts**
- Proved: when a stretched array's cells are copied for a block, each comes from the place that it lines up with, for any number of axes.
- Proved: a table has a place for every value of 8 or 16 bits, and a cell looks up its own value's place.
- Proved: if computing a table, or a subformula in advance, reports an error, that run gives no answers.
- Only tested: that each block reads the right part of such a copy, that the cores cover the whole output between them, and that the answers in tables and in subformulas computed in advance are right.

**Sharing and buffers**
- Proved: a formula holds a repeated subformula once, and its plan computes each one once.
- Proved: in a plan, each value is computed before it's read, and its buffer isn't reused until after that. Two buffers never share a slot, and no value is saved over a constant or an input. A buffer takes one slot for each type that's saved in it.
- Only tested: that a run follows its plan, that a chain or a tree takes few buffers, and that the number that `plan` gives doesn't depend on the grid's size.

**Summaries**
- Proved: a summary's `evaluate_into` fails with an `InputError` exactly when its inputs don't fit, its formula and its filter would each stretch along an axis of the other, its grid has over 2^56 cells, an axis is out of range or repeated, or the output doesn't have the result's shape and size. The output is then unchanged.
- Proved: `evaluate` refuses the same inputs and axes, and accepts the rest unless the result has over 2^56 cells. Its shape is the grid's, with 1 along just those axes.
- Proved: a summary reads just the inputs that its formula and its filter do, and each one's shape comes from its own inputs.
- Proved: the loops that add cells to a count or an integer sum, or join two of them, are exact and change no other group. An integer sum's total is given exactly if it fits in 64 bits, and is an overflow if it doesn't.
- Proved: the loops for an integer minimum or maximum keep the best of the cells that they're given, and a cell that's marked as left out never beats another.
- Proved: when two errors are compared, a cell's is chosen before a group's, and otherwise the earlier one.
- Only tested: that `sum`, `minimum`, `maximum`, `mean` and `count` pass on your axes and filter, and use the right loop.
- Only tested: **that each kept cell reaches those loops once, in its own group**, that a cell which the filter leaves out changes nothing and raises no error, and that the first error is the one reported.
- Only tested: how soon an early bad cell is reported. test/early_errors.sh times that on grids of up to hundreds of billions of cells, on one core and on all of them.
- Only tested: all float summaries and all means, with their error bound, and empty groups. test/large_summaries.stet checks that one core gives the same bits as all of them, and sums billions of cells.

**8, 16 and 32-bit outputs**

Results are copied into your array in parts of at most 4096 cells.
- Proved: for each of the six kinds, a part is copied exactly and in order. If a number doesn't fit, that part isn't written, and its first such number is named. **Other parts of your array may still be written**, both before and after it.
- Proved: what's said above of the inputs, axes and shapes that `evaluate_into` refuses holds for each kind of output.
- Only tested: **that each part lands in the right place in your array**, that the first bad cell or group is the one reported, and the value for an empty group, with its error. test/large_compact.stet fills up to 144 million cells under a limit on the heap.

**Memory**
- Proved: subformulas and tables keep at most 1 MB, and the list that shares the output among the cores takes a few KB. A core's rows and slots together take at most 256 KB, plus 8 KB for each slot.
- Proved: a summary's batch has at most 4096 cells, and the cores' separate totals are planned to have at most 65,536 groups in all.
- Only tested: how many slots there are, the memory for building a table, and that nothing else grows with the grid. test/memory.stet evaluates up to 144 million cells under a limit on the heap, on one core, and formulas with more rows and tables than there's room for. test/large_summaries.stet does the same for summaries of up to 1.28 billion cells, and for results of up to 8 million.
