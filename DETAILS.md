# Speed, memory and proofs in detail
[README.md](README.md) says how to use the package. This page is for those who tune a program that uses it, or change the package itself. It uses a few of the engine's words.
- A *block* is 64 cells, which go through the formula together. A *lane* is one of them.
- A *slot* is a buffer that holds a block of an input, a constant or a value that's needed later.
- A block's *quick run* only notices that it may have an error. Its *careful run* then follows each cell's error, to learn whether it counts.
- *Compact* cells are a caller's cells of 8, 16 or 32 bits.

## Speed
Each call plans its formula for the arrays that it's given, which takes about half a microsecond for a short one.
- It works out each integer's range from the inputs' types, the constants and any small rows or columns. Where that allows, it uses 32-bit lanes and leaves out overflow checks. So supply compact cells as they are.
- On a large grid, a subformula of just rows, columns or numbers is computed once. A long one that reads just one grid of 8 or 16 bits is looked up in a table. Together these keep at most 1 MB.
- A table is given up if any possible key has an error, and up to 32 are tried. That only costs time. A polynomial in `1 / (x + 1)` takes 7 ms on 530,000 i16 cells, and 0.7 ms on 500,000, where none is tried.
- A clamp's limits are compared for each cell, unless they're both numbers.
- A block that may have an error is run again, to learn whether the error counts. An integer division doesn't cause that if the nearest `choose` around it compares its divisor with a number, to rule out 0.

bench/batch.stet applies nine formulas to 40 frames of 12 million cells, and one of them to 100,000 tiles of 64 by 64. That takes 2.4 s on four cores of a Xeon with AVX-512, or 3.0 s if it's built with `--no-avx512`. Most of the time is spent waiting for memory. These are milliseconds for each frame.

| Formula | As a new array | Into your own |
|-|-:|-:|
| A clamped difference of 16-bit grids, times a row of gains | 6.6 | 3.8 |
| The same on 64-bit grids | 9.1 | 7.2 |
| A guarded division of 16-bit grids | 8.3 | 5.4 |
| An 8-bit picture times three gains, scaled and capped | 4.3 | 2.9 |
| Two thresholds on 16-bit grids | 2.4 | 1.8 |
| A curve of eight pieces, on a 16-bit grid | 6.3 | 4.1 |
| A wind speed from 32-bit floats, under a mask | 8.8 | 6.3 |
| A float grid times a row's factor, plus a column's term | 6.8 | 5.3 |
| The time of day, from timestamps | 8.0 | 5.6 |

A tile takes 3 to 4 microseconds. `evaluate_into` is quicker than `evaluate` since the system has no new memory to clear.

bench/main.stet compares other formulas with loops written by hand, and bench/unusual.stet times the slow cases. A grid where most blocks have a NaN or an unchosen error takes 1.3 to 2.7 ns a cell on one core. These are done a cell at a time:
- A float's `remainder`. It's slower the further its dividend is above its divisor, at about 800 ns a cell for 10^300 by a number under 15.
- The overflow test for a block of products whose operands have over 62 bits between them.
- A block of integer divisions with an operand beyond 2^50. If the divisor is a single positive number, the limit is a quotient beyond 2^48.

bench/summaries.stet summarizes 48 million 16-bit cells in twenty ways, on four cores. These are milliseconds for the summary, and then for making the full result and looping over it on one core.

| Shape | Axes | Integer sum | Float sum | Filtered maximum | Count |
|-|-|-:|-:|-:|-:|
| `[16, 1000, 3000]` | All | 12, 94 | 11, 105 | 20, 88 | 5, 17 |
| `[16, 1000, 3000]` | 0 | 18, 125 | 23, 116 | 35, 120 | 11, 62 |
| `[16, 1000, 3000]` | 2 | 13, 86 | 11, 115 | 25, 94 | 6, 16 |
| `[16, 1000, 3000]` | None | 64, 198 | 74, 188 | 90, 256 | 45, 113 |
| `[24000000, 2]` | 0 | 25, 221 | 22, 214 | 38, 272 | 16, 159 |
| `[24000000, 2]` | 1 | 56, 225 | 60, 253 | 86, 305 | 41, 175 |

The summary is quicker in all of them. With only one core, a count or a filtered maximum of short rows, or along no axes, can take about as long as the loop.

bench/compact.stet fills compact arrays of 12 million cells, on four cores. These are milliseconds on a busy machine, where bench/batch.stet took twice as long as it does above.

| Result | Straight into the array | Into Ints, and then copied on one core |
|-|-:|-:|
| A picture times gains, scaled and capped, as u8 | 3.4 | 18 |
| A clamped difference times gains, as u16 | 4.2 | 17 |
| A guarded division, as i32 | 8.8 | 23 |
| The maximum of two frames, as u16 | 8.9 | 26 |
| The sum of two frames, as i32 | 15 | 31 |

On one core, a formula with many NaNs or unchosen errors gains little or nothing from a compact output.

Using a formula twice copies it, so building one whose every step does that takes quadratic time. Newton's method takes 0.1 s for 1000 steps, and 2 s for 4000. A sum of grids that skips NaNs takes 0.15 s for 1000 grids, 3 s for 4000 and 11 s for 8000.

### How soon a summary reports a bad cell
A core can't stop at another core's bad cell, so an error can take as long as the whole summary would without it. On a grid of 2^24 cells or more, the first 2^20 are therefore computed in advance to look for one, which usually takes a few milliseconds. That's skipped if the formula has nothing to check, as with most sums and products of compact cells.

So a bad cell among the first million takes at most about as long as computing 2^24 cells. That's within a second for a short formula of quick operations. It isn't for a long formula, or for the slow float `remainder` that README.md gives the times of.

## Memory
Beside your inputs and output, a call keeps its plan, which depends on the formula and the number of axes, and a fixed allowance. That's at most 1 MB of subformulas and tables, 160 KB more while a table is built, and a few KB to share the output among the cores. Each core then has at most 256 KB for rows and 8 KB for each slot, and 8 KB more for a formula's compact output.

There are more slots than the buffers that `plan` counts. Each stretched input takes one or two, and constants take up to 64. A buffer takes one for each type that's saved in it, and a repeated subformula keeps its buffer until its last use. So a sum of 500 long rows takes 4 MB a core, though `plan` says 3 buffers. A formula that shares a lot takes many buffers too. A variance of n grids, written as a sum and a sum of squares, takes n + 3.

A summary takes up to 200 KB more on each core, for a batch of at most 4096 cells and their groups' totals. If its result has too few cells to share among the cores, they keep separate totals instead, which take at most 2 MB in all.

## The proofs, piece by piece
Which inputs and shapes are refused is proved for a whole call. The computing is proved one piece at a time, and no proof joins the pieces. So **that a whole result or error matches a plain cell-by-cell evaluation is only tested**. For every piece below, it's only tested that it's used when it should be, that it's given the right cells, and that its answer or error reaches you.

The tests compare generated formulas and summaries with separate models, over many shapes, types of cell and extreme values. test/random_formulas.stet does that for long formulas on real vectors and threads, and test/large.stet checks four million cells.

The proofs are about calls that return, so they don't rule out a panic. Indexes inside the engine are checked at run time.

**Accepting and refusing inputs**
- Proved: `evaluate_into` fails with an `InputError` exactly when an input that the formula reads is missing, has the wrong type or doesn't stretch to the output's shape, or that shape isn't the output's size. The output is then unchanged.
- Proved: `evaluate` and `plan` refuse inputs that don't fit. They accept those that do, unless the result has over 2^56 cells, and give the smallest shape that they fit.
- Proved: `set` accepts an array exactly when its shape has that many cells. It and `set_scalar` replace that name's type and shape, and leave the other names alone.
- Proved: two shapes are refused exactly when they have lined-up axes that differ, neither of which is 1. Otherwise both stretch to their combined shape.
- Proved: a formula reads just the inputs of the formulas that it's built from. That's proved for floats and conditions, and integers use the same code.
- Checked on every call: the operation that you add to a formula becomes its last one. That it's the one which the method names, with its operands in order, is only tested.

**Exact integers**
- Proved: the range that's worked out for an input holds all of its cells, and an operation's range holds every answer for operands in theirs. Going by those ranges, arithmetic is only done in 32 bits, and a product's overflow check is only dropped, where every answer fits.
- Proved: on a block of cells, `plus`, `minus`, `times`, `negated`, `abs`, `min` and `max` are exact wherever the answer fits. In 64 bits, their checks notice every overflow.
- Proved: division and remainder are exact for 32-bit values and a single positive divisor. They're also exact for a divisor that varies, where an operand is beyond 2^50.
- Other divisions go through floats. That they're exact rests on facts about rounding that are only tested, which are the `tested claim`s in engine/.
- Only tested: carrying ranges through a whole formula, reading and writing cells, comparisons, conversions, the answers of `clamp`, and `min` or `max` with a single number.

**Errors and conditions**

Blocks are run quickly until one may have an error. That one is run again carefully, keeping track of each cell's error.
- Proved: the quick run stops, without writing the block, if a check finds an overflow, an integer division by zero, a float that doesn't fit `to_int`, a clamp's crossed limits, a NaN or an infinity.
- Proved: in the careful run, a cell with one of those integer errors is marked, and later operations keep the mark. Checked arithmetic on two Ints never marks a good cell.
- Proved: where a clamp compares its limits, it takes the first error of its value, its low limit and its high limit. With none, it's an invalid value exactly where the low one is above the high one. It's only tested that it compares all limits but numbers that are in order.
- Proved: `choose` takes its condition's error, or else the chosen side's, and never the other side's.
- Proved: a division only skips its check for 0 where a plain evaluation never divides by 0, and it's still checked for overflow. That supposes that operands come before their operations, which is proved as a formula is built, and only tested from there.
- Only tested: all float arithmetic and its errors, including where its checks go. So are that no other operation marks a good cell, and that the error you get is the first one, with the right operation and problem.

**Stretching and shortcuts**
- Proved: when a stretched array's cells are copied for a block, each comes from the place that it lines up with, for any number of axes.
- Proved: a table has a place for every value of 8 or 16 bits, and a cell looks up its own value's place.
- Proved: if computing a table, or a subformula in advance, reports an error, that run gives no answers.
- Only tested: that each block reads the right part of such a copy, that the cores cover the whole output between them, and that the answers in tables and in subformulas computed in advance are right.

**Sharing and buffers**
- Proved: a formula holds a repeated subformula once, and its plan computes each one once.
- Proved: in a plan, each value is computed before it's read, and its buffer isn't reused until after that. Two buffers never share a slot, and no value is saved over a constant or an input. A buffer takes one slot for each type that's saved in it.
- Only tested: that a run follows its plan, that a chain or a tree takes few buffers, and that the number that `plan` gives doesn't depend on the grid's size.

**Summaries**
- Proved: a summary's `evaluate_into` fails with an `InputError` exactly when its inputs don't fit, its formula and its filter would each stretch along an axis of the other, its grid has over 2^56 cells, an axis is out of range or repeated, or the output doesn't have the result's shape and size. The output is then unchanged.
- Proved: `evaluate` refuses the same inputs and axes, and accepts the rest unless the result has over 2^56 cells. Its shape is the grid's, with 1 along just those axes.
- Proved: a summary reads just the inputs that its formula and its filter do, and each one's shape comes from its own inputs.
- Proved: the loops that add cells to a count or an integer sum, or join two of them, are exact and change no other group. An integer sum's total is given exactly if it fits in 64 bits, and is an overflow if it doesn't.
- Proved: the loops for an integer minimum or maximum keep the best of the cells that they're given, and a cell that's marked as left out never beats another.
- Proved: when two errors are compared, a cell's is chosen before a group's, and otherwise the earlier one.
- Only tested: that `sum`, `minimum`, `maximum`, `mean` and `count` pass on your axes and filter, and use the right loop.
- Only tested: **that each kept cell reaches those loops once, in its own group**, that a cell which the filter leaves out changes nothing and raises no error, and that the first error is the one reported.
- Only tested: how soon an early bad cell is reported. test/early_errors.sh times that on grids of up to hundreds of billions of cells, on one core and on all of them.
- Only tested: all float summaries and all means, with their error bound, and empty groups. test/large_summaries.stet checks that one core gives the same bits as all of them, and sums billions of cells.

**8, 16 and 32-bit outputs**

Results are copied into your array in parts of at most 4096 cells.
- Proved: for each of the six kinds, a part is copied exactly and in order. If a number doesn't fit, that part isn't written, and its first such number is named. **Other parts of your array may still be written**, both before and after it.
- Proved: what's said above of the inputs, axes and shapes that `evaluate_into` refuses holds for each kind of output.
- Only tested: **that each part lands in the right place in your array**, that the first bad cell or group is the one reported, and the value for an empty group, with its error. test/large_compact.stet fills up to 144 million cells under a limit on the heap.

**Memory**
- Proved: subformulas and tables keep at most 1 MB, and the list that shares the output among the cores takes a few KB. A core's rows and slots together take at most 256 KB, plus 8 KB for each slot.
- Proved: a summary's batch has at most 4096 cells, and the cores' separate totals are planned to have at most 65,536 groups in all.
- Only tested: how many slots there are, the memory for building a table, and that nothing else grows with the grid. test/memory.stet evaluates up to 144 million cells under a limit on the heap, on one core, and formulas with more rows and tables than there's room for. test/large_summaries.stet does the same for summaries of up to 1.28 billion cells, and for results of up to 8 million.
