# Reviews

## 2027-01-07, at 8468482: no bug found
I read all of the library's code, and tried these in builds that aren't committed.
- test/random_formulas.stet on 50,000 new seeds, half of them built with `--no-avx512`, and on 800 more with grids of up to 3 million cells.
- 12,000 random summaries whose filter is a formula too, sharing subformulas and errors with the one that's summarized.
- Each narrow kind's lowest and highest number, one past each, and numbers whose low bits would fit. Each was put first, in the middle and last in 13 sizes of output up to 2.2 million cells, with a division by zero before, at and after it. Formulas and summaries named the right error, and wrote nothing outside their slice.
- 200 million u8 cells with a known answer, float sums of 48 million cells with a known total, an integer sum that passes 64 bits and comes back into an i8, and empty grids and groups.
- Sixteen calls at once on the same inputs, and chains of 100,000 steps, which take up to 2 s. Filling an array that's also an input doesn't compile.
- Narrow outputs beside filling Ints and copying, for six formulas on four shapes. On four cores they were always quicker, by 1.3 to 10 times. On one core, formulas with many NaNs or unchosen errors gained little or nothing.
- README.md's three examples, from a project that adds the package. The third also passes `stet release`.

### For the owner to decide
README.md or NOTES.md names each of these, so none is counted as a bug.
1. **One cell that doesn't fit leaves her array part new and part old.** Copying a 1000 by 1000 grid into u8 cells, with one 256 at [5, 0], gave an overflow in `store`. By then 939,464 cells had been overwritten, most of them after the bad one, and 60,536 hadn't. A single bright pixel can cause this, and she loses the frame that was in the array. Whether it should be an error at all is NOTES.md's open question.
2. **An `if_empty` that doesn't fit her array only fails once a group is empty.** A filtered maximum with `if_empty: -1`, into u8 cells, works until the filter first empties a group. Then it says "overflow in maximum", though every cell fits, and doesn't mention `if_empty`.
3. **A result that's too large for memory ends her program.** `evaluate` of a `[1000000, 1]` column plus a `[1000000]` row stopped with "The program ran out of memory". Giving a column for a row by mistake is enough.
4. **A sum of n grids that skips NaNs takes quadratic time.** With `total = choose(g.is_nan(), total, total.plus(g))` and one cell in each grid, 1000 grids took 0.15 s, 4000 took 3 s and 8000 took 11 s.
5. **A summary runs on after a bad cell.** A sum of 10 billion cells took 5 s to report a division by zero in the first.
6. **A float mean can overflow though its answer fits,** as the mean of 1e308 and 1e308 does. And an infinity in an input is an error once it's multiplied by 0, so a mask of zeros can't hide one.
