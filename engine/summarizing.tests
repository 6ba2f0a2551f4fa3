import ./graph { Graph }
import ./inputs { Element, Inputs }
import ./outputs { Output }
import ./tallies { Statistic }
import ./terms

const shape: List<Int> = [4, 3, 5]

// Summarizes the cells that are kept. Integers are negated first, so that the least one is an
// error. `sizes` has the most cells in a batch, and the least in a job.
fn summarized<C: Element, T: Answer + Output>(
  cells: [C],
  kept: [Bool],
  result_shape: [Int],
  request: Request,
  sizes: (Size, Size),
) -> (List<T>, Trouble?) {
  var inputs = Inputs()
  inputs.set("cells", shape, cells)
  inputs.set("kept", shape, kept)
  zero = Graph.leaf(C.kind, :constant(if C.kind is :float { :float_bits(0) } else { :integer(0) }))
  var own = Graph.leaf(C.kind, :input("cells"))
  if C.kind is :integer { own = Graph.apply(:integer, :negate, [own]) }
  graph = Graph.apply(C.kind, :choose, [Graph.leaf(:boolean, :input("kept")), own, zero])
  bound = terms.bind(graph.nodes, inputs)
  program = Program(bound, shape, request.needs())

  var out = List.filled(result_shape[0] * result_shape[1] * result_shape[2], T.blank)
  trouble =
    Work { program, layout: Layout(shape, result_shape, sizes.0), request }.run(edit out, sizes.1)
  (out, trouble)
}

// The whole grid in one batch gives what each other way of cutting it up does.
fn check_cuts<C: Element, T: Answer + Element + Output + Equal>(
  cells: [C],
  result_shape: [Int],
  statistic: Statistic,
  if_empty: T,
) {
  kept = List.filled_by(60, at => at % 5 != 1 and at % 7 != 3)
  request = Request { statistic, is_filtered: true, if_empty: if_empty.scalar() }
  (whole, trouble) = summarized<C, T>(cells, kept, result_shape, request, (60, 60))
  for sizes in [(1, 1), (2, 1), (3, 20), (4, 60), (10, 5), (15, 1), (30, 30)] {
    (cut, cut_trouble) = summarized<C, T>(cells, kept, result_shape, request, sizes)
    expect cut_trouble == trouble and (trouble is not none or cut == whole)
  }
}

test "a summary's answers don't depend on how the work is shared out" {
  result_shape = shape.map(extent => each(1, extent))
  integers = List.filled_by(60, at => (at * 37 % 61 - 30) * (1 << 58))
  floats = integers.map(F64)
  for statistic in [Statistic.sum, :minimum, :maximum] {
    check_cuts(integers, result_shape, statistic, 7)
    check_cuts(floats, result_shape, statistic, 7.0)
  }

  check_cuts(integers, result_shape, :mean, 7.0)
  check_cuts(floats, result_shape, :mean, 7.0)
  check_cuts(integers.map(n => n > 0), result_shape, :count, 0)

  // All of these fit 16 bits, and only some fit 8.
  small = integers.map(n => (n >> 58) * 5)
  for statistic in [Statistic.sum, :minimum, :maximum] {
    check_cuts(small, result_shape, statistic, i16(7))
    check_cuts(small, result_shape, statistic, i8(7))
  }
}

test "a summary's error doesn't depend on how the work is shared out" (
  first: u8,
  second: u8,
  third: u8,
  axes: [Bool; 3],
) {
  result_shape = List.filled_by(3, axis => if axes[axis] { 1 } else { shape[axis] })
  var integers = List.filled(60, 2), floats = List.filled(60, 1.0)
  for at in [first, second] {
    (integers[at % 60], floats[at % 60]) = (Int.max_value(), F64.infinity())
  }

  floats[third % 60] = -F64.infinity()
  check_cuts(floats, result_shape, :sum, 0.0)
  check_cuts(integers, result_shape, :sum, 0)
  check_cuts(integers, result_shape, :sum, u8(0))
  for at in [second, third] { integers[at % 60] = Int.min_value() }
  check_cuts(integers, result_shape, :sum, 0)
  check_cuts(integers, result_shape, :sum, u8(0))
}

test "a piece of a float sum that overflows isn't taken for an infinity" {
  request = Request { statistic: :sum, is_filtered: true, if_empty: :float_bits(0) }
  (_, trouble) =
    summarized<F64, F64>(List.filled(60, 1e308), List.filled(60, true), [1, 1, 1], request, (5, 5))
  expect trouble == :in_group(BadGroup { group: 0, problem: :overflow })
}
