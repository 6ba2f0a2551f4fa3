import ./graph { Graph }
import ./inputs { Inputs }
import ./samples { apply, choose, compare, input, number }

// The indexings of the shortcuts that are found, on a grid of 100 by 200 cells.
fn found(formula: Graph, gives: Gives = :values) -> List<Indexing> {
  cells = List.filled_by(100 * 200, i => i)
  (bytes, words) = (cells.map(u8.wrap), cells.map(u16.wrap))
  var inputs = Inputs()
  inputs.set("bytes", [100, 200], bytes)
  inputs.set("words", [100, 200], words)
  inputs.set("grid", [100, 200], cells)
  inputs.set("row", [200], cells[..200])
  inputs.set("column", [100, 1], cells[..100])
  find(bound.bind(formula.nodes, inputs), [100, 200], cells.size, gives)
    .map(shortcut => shortcut.indexing)
}

test "the largest subformulas of a row, a column and numbers are each computed once" {
  factor = apply(:add, apply(:multiply, input("row"), number(3)), number(1))
  term = apply(:subtract, input("column"), number(5))
  sum = apply(:add, apply(:multiply, input("grid"), factor), term)
  expect found(apply(:minimum, sum, apply(:add, number(7), number(8))))
    == [:shaped([1, 1]), :shaped([100, 1]), :shaped([1, 200])]
}

test "a subformula with a fault is left for each cell, but its operands aren't" {
  expect found(apply(:add, input("grid"), apply(:divide, number(1), input("row")))).is_empty()
  gap = apply(:subtract, input("row"), number(5))
  expect found(apply(:add, input("grid"), apply(:divide, number(1), gap))) == [:shaped([1, 200])]
}

test "a formula can have more small subformulas than get shortcuts" {
  var sum = input("grid")
  for n in 0..50 { sum = apply(:add, sum, apply(:add, input("row"), number(n))) }
  expect found(sum).size == most_attempts
}

fn share_of(name: Str) -> Graph {
  apply(
    :divide,
    apply(:multiply, apply(:add, input(name), number(1)), number(100)),
    apply(:add, input(name), number(9)),
  )
}

test "a long subformula of one compact grid gets a table, if that's much smaller than the grid" {
  expect found(apply(:add, share_of("bytes"), input("grid"))) == [:keyed_by(0)]
  expect found(share_of("words")).is_empty()
  expect found(share_of("grid")).is_empty()
  expect found(apply(:add, apply(:divide, input("bytes"), number(7)), number(1))).is_empty()
}

test "a subformula that fails for any possible key gets no table" {
  expect found(apply(:divide, apply(:divide, number(900), input("bytes")), number(3))).is_empty()
}

test "a choice whose condition is wanted as a filter gets no shortcut, though its operands do" {
  is_kept = compare(:less, input("row"), number(9))
  filtered = choose(is_kept, apply(:add, input("row"), number(1)), number(0))
  expect found(filtered) == [:shaped([1, 200])]
  expect found(filtered, :values_and_filter) == [:shaped([1, 200]), :shaped([1, 200])]
}
