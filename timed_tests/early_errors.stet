// A bad cell among a grid's first million has to be reported within a second, however many follow.
// test/early_errors.sh builds and runs this. It isn't in test/, whose scripts are run unoptimized.

import formulas { Axes, CellError, Inputs, Numeric, Summary, constant, count, input }
import random { Rng }
import tasks
import ../test/helpers/checks { check, under_limits }

fn error_of<T: Numeric>(summary: Summary<T>, inputs: Inputs) -> CellError? {
  _ = summary.evaluate(inputs) catch CellError(error) { return error }
  none
}

// Work that's under a limit runs on one core. That's tried first, so that a slow call is stopped.
fn check_early<T: Numeric>(what: Str, summary: Summary<T>, inputs: Inputs, position: [Int]) {
  expected = CellError { position, operation: :divide, problem: :division_by_zero }
  on_one_core =
    under_limits(what, tasks.Limits { cpu: :total(1s) }, () => error_of(summary, inputs))

  start = Clock.monotonic()
  on_all_cores = error_of(summary, inputs)
  if Clock.monotonic() - start > 1s { panic("too slow on all cores: {what}") }
  check(on_one_core == expected and on_all_cores == expected, what)
}

fn check_hundred_billion() {
  line = List.filled_by(1_000_000, at => at)
  var inputs = Inputs()
  inputs.set("i", [1_000_000, 1], line)
  inputs.set("j", [100_000], line[..100_000])
  gap = input<Int>("i").times(100_000).plus(input<Int>("j")).minus(799_999)
  ratio = constant(1).divided_by(gap)
  for axes in [Axes.all, :along([0]), :along([1])] {
    check_early("a sum along {axes}", (copy ratio).sum(axes), inputs, [7, 99_999])
  }
}

// It has from 2 million cells to about a trillion, in axes of at most a million.
fn any_shape(edit rng: Rng) -> List<Int> {
  var shape = List<Int>(), cell_count = 1
  least = 2_000_000 << rng.below(20)
  while cell_count < least {
    most = min(1_000_000 >> rng.below(19), least / cell_count + 1)
    extent = 1 + rng.below(most)
    shape.push(extent)
    cell_count *= extent
  }

  rng.shuffle(edit shape)
  shape
}

// The result has to fit in memory, so it keeps axes of at most 2^26 cells in all.
fn any_axes(shape: [Int], edit rng: Rng) -> Axes {
  var along = List<Int>(), group_count = 1
  for axis, extent in shape {
    if rng.below(3) > 0 and group_count * extent <= 1 << 26 {
      group_count *= extent
    } else {
      along.push(axis)
    }
  }

  :along(along)
}

// Three cells have errors. The filter leaves out the earliest, and the next has to be reported.
fn check_any_summary(seed: Int) {
  var rng = random.new(seed)
  shape = any_shape(edit rng)
  bad = [0, 999_999, rng.below(1_000_000), rng.below(1_000_000)][rng.below(4)]
  (left_out, later) = (bad - 1 - rng.below(bad + 1), bad + 1 + rng.below(1 << rng.below(21)))

  line = List.filled_by(1_000_000, at => at)
  var inputs = Inputs(), place = constant(0), position = List<Int>(), stride = 1
  for axis, extent in reverse shape {
    inputs.set("{axis}", [extent] + List.filled(position.size, 1), line[..extent])
    place = place.plus(input<Int>("{axis}").times(stride))
    position.insert(0, bad / stride % extent)
    stride *= extent
  }

  cells = constant(1)
    .remainder(place.minus(later))
    .plus(constant(1).remainder(place.minus(left_out)))
    .plus(constant(1).divided_by(place.minus(bad)))
  (axes, kept) = (any_axes(shape, edit rng), place.not_equal_to(left_out))
  what = "seed {seed}, {shape} along {axes}"
  match rng.below(5) {
    0 => check_early(what, cells.sum(axes, kept), inputs, position)
    1 => check_early(what, cells.maximum(axes, 0, kept), inputs, position)
    2 => check_early(what, cells.to_float().minimum(axes, 0.0, kept), inputs, position)
    3 => check_early(what, cells.to_float().mean(axes, 0.0, kept), inputs, position)
    else => check_early(what, count(cells.greater_than(0), axes, kept), inputs, position)
  }
}

fn main() {
  check_hundred_billion()
  for seed in 0..100 { check_any_summary(seed) }
}
