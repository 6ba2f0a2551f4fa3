# Reviews

## 2027-01-07, at 8468482: no bug found
I read all of the library's code, and tried these in builds that aren't committed.
- test/random_formulas.stet on 50,000 new seeds, half of them built with `--no-avx512`, and on 800 more with grids of up to 3 million cells.
- 12,000 random summaries whose filter is a formula too, sharing subformulas and errors with the one that's summarized.
- Each narrow kind's lowest and highest number, one past each, and numbers whose low bits would fit. Each was put first, in the middle and last in 13 sizes of output up to 2.2 million cells, with a division by zero before, at and after it. Formulas and summaries named the right error, and wrote nothing outside their slice.
- 200 million u8 cells with a known answer, float sums of 48 million cells with a known total, an integer sum that passes 64 bits and comes back into an i8, and empty grids and groups.
- Sixteen calls at once on the same inputs, and chains of 100,000 steps, which take up to 2 s. Filling an array that's also an input doesn't compile.
- Narrow outputs beside filling Ints and copying, for six formulas on four shapes. On four cores they were always quicker, by 1.3 to 10 times. On one core, formulas with many NaNs or unchosen errors gained little or nothing.
- README.md's three examples, from a project that adds the package. The third also passes `stet release`.

### For the owner to decide
README.md or NOTES.md names each of these, so none is counted as a bug.
1. **One cell that doesn't fit leaves her array part new and part old.** Copying a 1000 by 1000 grid into u8 cells, with one 256 at [5, 0], gave an overflow in `store`. By then 939,464 cells had been overwritten, most of them after the bad one, and 60,536 hadn't. A single bright pixel can cause this, and she loses the frame that was in the array. Whether it should be an error at all is NOTES.md's open question.
2. **An `if_empty` that doesn't fit her array only fails once a group is empty.** A filtered maximum with `if_empty: -1`, into u8 cells, works until the filter first empties a group. Then it says "overflow in maximum", though every cell fits, and doesn't mention `if_empty`.
3. **A result that's too large for memory ends her program.** `evaluate` of a `[1000000, 1]` column plus a `[1000000]` row stopped with "The program ran out of memory". Giving a column for a row by mistake is enough.
4. **A sum of n grids that skips NaNs takes quadratic time.** With `total = choose(g.is_nan(), total, total.plus(g))` and one cell in each grid, 1000 grids took 0.15 s, 4000 took 3 s and 8000 took 11 s.
5. **A summary runs on after a bad cell.** A sum of 10 billion cells took 5 s to report a division by zero in the first.
6. **A float mean can overflow though its answer fits,** as the mean of 1e308 and 1e308 does. And an infinity in an input is an error once it's multiplied by 0, so a mask of zeros can't hide one.

## 2027-01-07, at d23811e: no bug found
I read all of the library's code again, and tried what the review above didn't, in builds that aren't committed.
- 2,075 random formulas and their summaries, against the plain model, made so that every operation feeds the result and few have errors. They had up to 90 inputs, shapes of many short axes, flat grids with a few odd cells, and rows at the limits for what's kept or computed in advance. A traced build showed that they use tables of both sizes. 160 more ran with every guard kept, and 25 under valgrind.
- test/random_formulas.stet as JavaScript and as Wasm, on 1000 new seeds each. I didn't try ARM, since this toolchain has no runtime for it.
- The divisions that go through floats, whose exactness is only tested: 120 million dividends at or beside a multiple of the divisor, around the limits of 2^31, 2^48 and 2^50, and at 2^63.
- Float sums made to lose digits, against Python's `math.fsum`. The worst error was 3 × 10^-14 of the magnitudes, where README.md allows 10^-12. NaNs with a sign or a payload passed through each float summary, and `min`, `max` and `clamp`.
- A u8 output of 4.9 billion cells with a known answer, and with its first bad cell at 2^26, 2^31 and just past 2^32. A count of 2^32 - 1 fits a u32, and one more is an overflow.
- The ticket's "as quickly": four of the benchmarks, built before the ticket and now. They differ by no more than two runs of one build do, on a noisy machine.
- Times for 500 mixes of shape, stretching and axes, which took at most about 11 ns a cell. Fifteen ways of chaining 40,000 steps each took about 0.1 s or less.
- From an importing project: mixed types, outputs of the wrong kind and an input that's changed after `set` don't compile. Swapping two frames in a loop, and README.md's traits for any kind of output, work.
- A summary that's stopped by a limit on CPU time stops promptly, and the next call is right. Under `tasks.isolated` with a memory limit, a result that's too large (gap 3 above) ends only that task.

### For the owner to decide
The six above still stand. README.md names these two as well, so neither is counted as a bug. Each turns a slip into a wrong answer with no warning.
1. **`clamp` with its limits swapped gives one number for every cell.** On 10, 50, 900, 0, 20, 30, `x.clamp(100, 0)` gave six zeros. Stet's own `clamp` panics on the same limits.
2. **A filter of the wrong shape can count a cell several times.** The sum of 10, 20, 30, of shape [3], with the filter true, true, false given as [3, 1], was 120. She meant 30, but the two stretch to a grid of [3, 3]. With `:all`, the result is still one cell, so the slip is easy to miss.
