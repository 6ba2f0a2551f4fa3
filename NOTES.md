# Notes

## Open questions about the spec
None.

## Rules that must always hold
1. Every integer that I get is exactly what a plain cell-by-cell evaluation gives. Nothing wraps silently. A summary takes each cell that my filter keeps once, in its own group, and takes no other.
2. If my shapes don't fit, or my formula and filter don't fit each other, I'm told so, and my output is untouched.
3. An overflow or an invalid value, such as a clamp's crossed limits, is always reported where it's chosen. It's never reported on the side of a condition that wasn't chosen, or for the formula in a cell that my filter leaves out.
4. The error that I get is the first one, on any number of cores. A cell or a group that doesn't fit my array takes its turn among the others.
5. A row, a column or a number that stretches lines up with the right cells, and each answer lands in the same place in my array, whichever kind that is.
6. The memory that's used beside my inputs and output grows with neither the grid nor the result, past the fixed allowance that DETAILS.md gives.
7. A subformula that I repeat is computed once in each pass over a block, and reusing a buffer never changes an answer.

## Other rules
- Every input that a formula or a filter names has to fit, even on a side that's never chosen. Arrays that they don't name needn't fit.
- A crossed filter is reported after a missing or clashing input, and before a bad axis or a result that doesn't fit the output's shape. Its error has both shapes as they are, before they're lined up.
- When `evaluate_into` stretches a formula's result to a larger output, a `CellError`'s position is in the output.
- A shape with an extent of 0 gives no `CellError`. A formula's result is then empty, and so is each of a summary's groups.
- A shape with a negative extent or too many cells is an `InputError`. That goes for a summary's grid and for its result.
- Only the final cells have to fit an array of 8, 16 or 32 bits, and not the values or totals on the way.
- The output can't be one of the inputs.
- Subformulas are shared only if they're built the same way, so `a.plus(b)` and `b.plus(a)` are computed separately.
- A clamp is one step in a plan.
- A float sum or mean of nothing but zeros is 0, even if they're all -0.
- The value for an empty group comes back with the same bits, even if it's -0, a NaN or an infinity.
