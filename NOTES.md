# Notes

## Open questions about the spec
- **Which float results are errors?** SPEC.md speaks of "an overflow or invalid value" without saying. We follow IEEE 754's exceptions: making an infinity from finite numbers, or a NaN from numbers that aren't NaN, is an error. A NaN that's already in an input passes through, since grids use it for missing readings. An infinity only does until it makes a NaN, so one that marks a missing reading fails in `after - before` if both have it, or under a gain of 0. The alternative is to excuse every operation that's given an infinity.
- **What does the output hold after a cell fails?** SPEC.md only protects it from shapes that don't fit. To protect it from an overflow too would take a full-size temporary or a second pass, so it's left partly written.
- **Should `plan` count the steps that really run?** It counts the steps and buffers of the formula as it's written, which depend only on the formula, the inputs' types and which of them stretch. An evaluation merges some steps, does some in advance, and keeps a small buffer for each constant and stretched input. Counting those would make `plan`'s answer vary with the grids' sizes and contents. But as it is, `plan` can't be used to budget memory: it says 3 buffers for a sum of 500 long rows, which takes 4 MB a core.
- **Does "a few reusable buffers" cover formulas that share a lot?** Each operand is finished before the next is begun, so a sum and a sum of squares of n grids take n + 3 buffers, of 512 bytes each. That made no clear difference in time, up to 1000 grids. Interleaving the sums would take about five, but would make every call's planning slower. Some formulas need n in any order, unless a shared subformula is computed again.
- **Should `evaluate` refuse a result that's too large for memory?** A row of a million cells against a column of a million ends the program, as any allocation of that size does. `plan` gives the count first. The alternative is a limit that the caller passes, with an `InputError` beyond it.
- **How long can a formula be?** We suppose up to a few thousand operations, if each step uses the last one twice, since building that takes quadratic time (README.md has the times). Formulas could share their nodes instead, but each evaluation would then have to find the repeats.

## Rules that must always hold
1. Every integer that I get is exactly what a plain cell-by-cell evaluation gives. Nothing wraps silently.
2. If my shapes don't fit, I'm told so, and my output is untouched.
3. An overflow or invalid value on the side of a condition that wasn't chosen is never reported. One on the chosen side always is.
4. A row, a column or a number that stretches lines up with the right cells.
5. The memory that's used beside my inputs and output doesn't grow with the grid, past the fixed allowance that README.md gives.
6. A subformula that I repeat is computed once in each pass over a block, and reusing a buffer never changes an answer.

## Other rules
- Setting a name again replaces its array, and arrays that a formula doesn't use needn't fit.
- Every input that a formula names has to fit, even on a side that's never chosen.
- `evaluate_into` stretches a smaller result to the output's shape, and a `CellError`'s position is then in the output.
- A shape with an extent of 0 gives an empty result, and no `CellError`.
- A shape with a negative extent, or more than 2^56 cells, is an `InputError`.
- The output can't be one of the inputs.
- Subformulas are shared only if they're built the same way, so `a.plus(b)` and `b.plus(a)` are computed separately.
