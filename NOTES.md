# Notes

## Open questions about the spec
None.

## Rules that must always hold
1. Every integer that I get is exactly what a plain cell-by-cell evaluation gives. Nothing wraps silently.
2. If my shapes don't fit, or my formula and filter don't fit each other, I'm told so, and my output is untouched.
3. An overflow or invalid value on the side of a condition that wasn't chosen is never reported. One on the chosen side always is.
4. A row, a column or a number that stretches lines up with the right cells.
5. The memory that's used beside my inputs and output grows with neither the grid nor the result, past the fixed allowance that README.md gives.
6. A subformula that I repeat is computed once in each pass over a block, and reusing a buffer never changes an answer.
7. An integer sum, minimum, maximum or count is exactly that of my group's kept cells, each taken once.
8. A cell that my filter leaves out never changes a summary or raises the formula's error.
9. Each cell lands in the same place in my array, whichever kind it is.
10. A clamp whose low limit is above its high one is always reported where it's chosen, and never where it isn't.
11. The error that I get is the first one, on any number of cores.

## Other rules
- Setting a name again replaces its array, and arrays that a formula doesn't use needn't fit.
- Every input that a formula or a filter names has to fit, even on a side that's never chosen.
- A crossed filter is reported after a missing or clashing input, and before a bad axis or a result that doesn't fit the output's shape. Its error has both shapes as they are, before they're lined up.
- A formula's `evaluate_into` stretches a smaller result to the output's shape, and a `CellError`'s position is then in the output. A summary's never stretches.
- A shape with an extent of 0 gives no `CellError`. A formula's result is then empty, and so is each of a summary's groups.
- A shape with a negative extent, or more than 2^56 cells, is an `InputError`. That goes for a summary's grid and for its result.
- Her own array for an integer formula or summary can have any of the integer kinds that an input can. Only the final cells have to fit it, and not the values or totals on the way.
- A cell that doesn't fit her array takes its turn among the other errors, so the first bad cell or group is still the one that's reported.
- A summary's `evaluate` makes room for its result before it computes any cell. So a result that's too large for memory ends the program, even if the first cell is bad.
- The output can't be one of the inputs.
- Subformulas are shared only if they're built the same way, so `a.plus(b)` and `b.plus(a)` are computed separately.
- A clamp is one step in a plan.
- A float sum or mean of nothing but zeros is 0, even if they're all -0.
- The value for an empty group is given back as it is, even if it's a NaN or an infinity.
