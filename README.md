# formulas
This package applies one formula, such as a clamped difference times a gain, to grids with millions of cells. You build the formula once, and give it named arrays. A row, a column or a single number stretches to fit a larger grid. You get back every cell, or just a sum, minimum, maximum, mean or count.

It uses all of your cores and their vector instructions, and never builds a full-size temporary array. Integer answers are exact, and an overflow is an error that names its cell.

## Getting started
In your project, run `stet add PATH_TO_THIS_FOLDER local/formulas`. Save this as example.stet, and run it with `stet run example.stet`. The comment after each `Console.print` shows what it prints. For real work use `stet build`, since `stet run` doesn't optimize.

```stet
import local/formulas { Inputs, choose, input }

fn main() {
  (before, after, gain) = (input<Int>("before"), input<Int>("after"), input<Int>("gain"))
  signal = after.minus(before).clamp(0, 100).times(gain)

  // The gains are one row, which stretches over both of the grid's.
  var inputs = Inputs()
  inputs.set("after", [2, 3], [10, 50, 900, 0, 20, 30])
  inputs.set("gain", [3], [1, 0, 2])
  inputs.set_scalar("before", 5)
  Console.print("{signal.evaluate(inputs).cells}")  // [5, 0, 200, 0, 0, 50]

  // The division by zero is on the unchosen side, so it isn't an error.
  ratio = choose(gain.equal_to(0), -1, after.divided_by(gain))
  Console.print("{ratio.evaluate(inputs).cells}")  // [10, -1, 450, 0, -1, 15]
}
```

### One frame after another
`Inputs` borrows your arrays, so you can't change one while an `Inputs` that holds it is still to be used. **A loop that refills its frame has to make a new `Inputs` each time.** That copies no cells, and you can keep the formula and the output.

```stet
import local/formulas { Inputs, input }

fn main() {
  signal = input<Int>("x").minus(5).clamp(0, 100).times(input<Int>("gain"))
  (readings, gains) = ([10, 50, 900, 0, 20, 30], [1, 0, 2])
  var frame = List.filled(6, u16(0)), out = List.filled(6, u8(0))

  for drift in [0, 10, 20] {
    for at, reading in readings { frame[at] = u16(reading + drift) }

    var inputs = Inputs()
    inputs.set("x", [2, 3], frame)
    inputs.set("gain", [3], gains)
    signal.evaluate_into(inputs, [2, 3], edit out)
    Console.print("{out.map(Int)}")
  }
}
```

It prints these lines.

```text
[5, 0, 200, 0, 0, 50]
[15, 0, 200, 5, 0, 70]
[25, 0, 200, 15, 0, 90]
```

## Formulas
A `Formula<Int>`, `Formula<F64>` or `Formula<Bool>` is an ordinary value, which you can keep and use on any inputs. Mixing types doesn't compile. A method's argument, or a side of `choose`, can be a formula or a plain value.

| To | Write |
|-|-|
| Start | `input<T>(name)`, `constant(value)` |
| Calculate | `plus`, `minus`, `times`, `divided_by`, `remainder`, `negated`, `abs`, `min`, `max`, `clamp`, and for floats `sqrt` |
| Convert | `to_float`, `to_int` |
| Compare | `less_than`, `at_most`, `greater_than`, `at_least`, `equal_to`, `not_equal_to`, and for floats `is_nan` |
| Decide | `choose(condition, yes, no)`, `both(a, b)`, `either(a, b)`, `opposite(a)` |
| Get a new array | `evaluate(inputs)`, which has `shape` and `cells` |
| Fill your own array | `evaluate_into(inputs, shape, edit cells)` |
| See the result's shape first | `plan(inputs)` |

Each operation means what it does in Stet, so integer division and `to_int` round toward 0. `clamp(low, high)` is `max(low).min(high)`, except that it's an invalid value wherever `low` is above `high`, whatever the value is. Equal limits, including 0 and -0, are fine, and a limit that's NaN gives a NaN.

## Arrays and shapes
`inputs.set(name, shape, cells)` takes cells in row-major order, and `set_scalar` takes one value. Setting a name again replaces what it had. `input<Int>` reads Int, u8, i8, u16, i16, u32 or i32 cells, and `input<F64>` reads F64 or F32. The answers are always those of 64-bit arithmetic, but smaller cells are quicker, so supply them as they are.

Shapes have any number of axes, and stretch as in NumPy. They're lined up at their last axes, and an axis that's missing or has an extent of 1 stretches. So against `[rows, columns]`, a row is `[columns]` and a column is `[rows, 1]`. A formula's `evaluate_into` also stretches a smaller result to your array's shape.

`evaluate` gives integers as Ints. For an integer formula or summary, the array that you give `evaluate_into` can also have u8, i8, u16, i16, u32 or i32 cells, and no 64-bit copy is made. An answer that doesn't fit is an overflow. It's never wrapped or capped, so use `clamp` if you want it capped. To write a function for any of these kinds, ask for `T: Destination of Int`, or for a summary `T: NumericDestination of Int`.

## Summaries
A summary gives a cell for each group of a grid's cells, without making the formula's full-size result.

```stet
import local/formulas { Inputs, count, input }

fn main() {
  (x, gain) = (input<Int>("x"), input<Int>("gain"))
  var inputs = Inputs()
  inputs.set("x", [2, 3], [10, 50, 900, 0, 20, 30])
  inputs.set("gain", [3], [1, 0, 2])

  signal = x.minus(5).clamp(0, 100).times(gain)
  Console.print("{signal.sum(:all).evaluate(inputs).cells}")  // [255]
  Console.print("{count(signal.greater_than(0), :along([1])).evaluate(inputs).cells}")  // [2, 1]

  // The middle column is left out, along with its divisions by zero.
  lowest = x.divided_by(gain).minimum(:along([0]), if_empty: -1, filter: gain.not_equal_to(0))
  Console.print("{lowest.evaluate(inputs).cells}")  // [0, -1, 15]
}
```

| Write | Its cells | An empty group gets |
|-|-|-|
| `formula.sum(axes)` | The formula's type | 0 |
| `formula.minimum(axes, if_empty)`, `formula.maximum(axes, if_empty)` | The formula's type | `if_empty` |
| `formula.mean(axes, if_empty)` | F64 | `if_empty` |
| `count(condition, axes)` | Int | 0 |

Each is a `Summary`, which you can keep and use on any inputs. It has `evaluate(inputs)` and `evaluate_into(inputs, shape, edit cells)`, where `shape` has to be exactly the result's.

The axes are `:all`, or a list such as `:along([2, 0])`, numbered from 0. The result keeps them with an extent of 1, so it stretches back as an input. With `:along([])`, each cell is its own group.

Each also takes a condition as its `filter`. Either the formula or the filter may stretch to the other, and that's the grid. If each would stretch along some axis of the other, as with shapes of `[3]` and `[3, 1]`, it's an `InputError`, even if the grid is empty. The inputs within each still stretch together.

Where the filter is false, the cell is left out, along with any error in the formula there. The filter's own errors always count, and come first within a cell.

- An integer sum only overflows if its true total doesn't fit in 64 bits. A mean of integers never does.
- A float sum is within 10^-12 times the sum of its cells' magnitudes, however many there are. A mean has that bound divided by its count, underflow aside. The bits are the same on any number of cores.
- A NaN in a group makes its summary NaN. Otherwise, in a sum or mean, infinities of both signs are an invalid value, and those of one sign give that infinity.
- Finite cells give a finite sum or mean. If their magnitudes add up to over 10^308, they may give an overflow instead.
- In a minimum or maximum, -0 is below 0.

## Errors
- An `InputError` is a missing input, one of the wrong type, shapes that don't fit, a filter that crosses its formula, or an axis that's out of range or repeated. Nothing has been written.
- A `CellError` is an overflow, a division by zero or an invalid value. It names the operation and the first cell that has no answer, as a plain evaluation from left to right would. For a summary, its position is in the grid. If a formula's answer doesn't fit your array, the operation is `store`.
- A `GroupError` is an overflow or an invalid value in a sum or a mean, or any summary's answer that doesn't fit your array. It names the first such group, by its position in the result, and is only reported if no cell has an error. It has `is_empty_group` set just when it's an empty group's `if_empty` that doesn't fit, and its message then says so.
- A clamp's crossed limits come after any error in its value, its low limit and its high limit, in that order.
- An error on the unchosen side of `choose` is never reported, and nor is one in the second half of `both` or `either` where the first half decides.
- With floats, it's an error to make an infinity from finite numbers, or a NaN from numbers that aren't NaN. A NaN that's already in an input passes through, except in `to_int`. So does an infinity, unless it makes a NaN, as it does times 0 or minus another infinity.

## Limits
- **After a `CellError` or a `GroupError`, your array may be part new and part old,** both before and after the bad cell. One answer that doesn't fit is enough to lose what the array held.
- An `if_empty` only has to fit your array once a group is empty. So a filtered maximum with `if_empty: -1` fills u8 cells until the day that the filter empties a group.
- A shape has at most 2^56 cells. If a result is too large for memory, `evaluate` ends the program, even if its first cell is bad. Giving a column for a row by mistake can be enough. A formula's `plan` gives the shape first, and under `tasks.isolated` with a memory limit, only that task ends.
- A float mean can overflow though its answer fits, as the mean of 1e308 and 1e308 does.
- An infinity can't safely mark a missing reading, since even multiplying it by 0 is an error. Use a NaN, or a filter.
- **A summary can take as long to report a bad cell as it would to finish.** For a sum of quotients on four cores, that's about 7 seconds for 10 billion cells. A bad cell among the grid's first million, in row-major order, is reported within a second, along any axes and however many cells follow, but only if the formula is short and its operations are quick.
- **A float's `remainder` isn't quick if its dividends are far larger than its divisors.** In a sum of 16 million of them, with dividends near 10^300 and divisors under 15, the first cell's error took 3.4 seconds on four cores, and 13 on one. With dividends near 10^9, it took 0.1 seconds on one.
- If each step of a formula uses the last one twice, keep it to a few thousand operations, since building it takes quadratic time. Newton's method takes 2 seconds for 4000 steps. A sum of grids that skips NaNs, by `choose(g.is_nan(), total, total.plus(g))`, takes 3 seconds for 4000 grids and 11 for 8000.
- Beside your arrays, a short formula takes at most about 3 MB, and half a MB more for each core, however large the grid and the result are. A formula with hundreds of rows or shared subformulas takes more. `plan` counts the steps and buffers of the formula as it's written, so it can't be used to budget memory.

On four cores, a short formula takes 2 to 9 milliseconds for 12 million cells. [DETAILS.md](DETAILS.md) has the timings, the slow cases and the exact allowance of memory.

## What's proved, and what's tested
**That a whole result, or the error for a cell or a group, matches a plain cell-by-cell evaluation is only tested.** The tests compare generated formulas and summaries with separate plain models, over many shapes, types of cell and extreme values. They also run grids of billions of cells, and check memory under a limit. Nothing has been tried on ARM.

One thing is proved for a whole call. `evaluate_into` gives an `InputError` exactly when its inputs, shapes, filter or axes don't fit, and your array is then unchanged. `evaluate` refuses the same inputs, and its result has the right shape.

These pieces of the computing are proved one at a time. It's only tested that each is used when it should be, that it's given the right cells, and that its answer or error reaches you.
- Integer addition, subtraction, multiplication, negation and `abs` are exact where the answer fits, and their checks notice every overflow.
- A choice takes the error of its condition or of its chosen side, and never that of the other side.
- When a clamp compares its limits, it adds an error just where they're crossed.
- A stretched array's cells are copied from the places that they line up with.
- A repeated subformula is planned once, and a buffer isn't reused while its value is needed.
- An integer sum, count, minimum or maximum is exact for the cells that it's given.
- A number is copied into an array of 8, 16 or 32 bits exactly, or else refused.

Float arithmetic, float summaries and all means are only tested. So are comparisons, conversions, most integer divisions, the answers of `clamp`, that the error you get is the first one, how soon you get it, and the total memory. The proofs are about calls that return, so they don't rule out a panic. [DETAILS.md](DETAILS.md#the-proofs-piece-by-piece) lists each proof and what it leaves out.

## Working on the package
| Where | What's there |
|-|-|
| formulas.stet, summaries.stet | These have the public calls. The top of each says how a call goes through the engine. |
| engine/ | This does the computing. A module's own tests are in the .tests file beside it. |
| proofs/, engine/proofs/ | These have the longer proofs. Most claims are in the functions that they're about. |
| formulas.tests, test/api/ | These test the public calls, on examples and on generated formulas. |
| test/ | The files at its top are scripts, which run large grids on real vectors and threads. test/models/ and test/helpers/ have the plain models and the shared helpers. |
| timed_tests/ | This has the test that needs an optimized build, which test/early_errors.sh runs. |
| bench/, demo/ | These have the benchmarks, and a longer example. |

`stet test` runs the quick tests, and `stet test --scripts` adds the scripts. Before a change lands, it has to pass `stet prove --thorough` and `stet test --thorough --scripts`, which take a few minutes. To run a benchmark or the demo, build it first, as in `stet build bench/batch.stet -o tmp/batch && tmp/batch`. [NOTES.md](NOTES.md) has the rules that must always hold, and a few finer ones.
