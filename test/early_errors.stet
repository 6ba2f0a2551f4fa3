// A bad cell among a grid's first million has to be reported within a second, however many follow.

import formulas { Axes, CellError, Inputs, Numeric, Summary, constant, input }
import tasks

fn error_of<T: Numeric>(summary: Summary<T>, inputs: Inputs) -> CellError? {
  _ = summary.evaluate(inputs) catch CellError(error) { return error }
  none
}

// Work that's under a limit runs on one core. That's tried first, so that a slow call is stopped.
fn check<T: Numeric>(what: Str, summary: Summary<T>, inputs: Inputs, position: [Int]) {
  expected = CellError { position, operation: :divide, problem: :division_by_zero }
  on_one_core = tasks.isolated(
    tasks.Limits { cpu: :total(1s) },
    f: () => error_of(summary, inputs),
  ) catch tasks.StopReport(report) {
    panic("{what}: {report}")
  }

  start = Clock.monotonic()
  on_all_cores = error_of(summary, inputs)
  if Clock.monotonic() - start > 1s { panic("too slow on all cores: {what}") }
  if on_one_core != expected or on_all_cores != expected { panic("wrong: {what}") }
}

fn check_hundred_billion() {
  line = List.filled_by(1_000_000, at => at)
  var inputs = Inputs()
  inputs.set("i", [1_000_000, 1], line)
  inputs.set("j", [100_000], line[..100_000])
  gap = input<Int>("i").times(100_000).plus(input<Int>("j")).minus(799_999)
  ratio = constant(1).divided_by(gap)
  for axes in [Axes.all, :along([0]), :along([1])] {
    check("a sum along {axes}", (copy ratio).sum(axes), inputs, [7, 99_999])
  }
}

fn main() { check_hundred_billion() }
