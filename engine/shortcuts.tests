import ./graph { Graph, Operation }
import ./inputs { Inputs }

fn input(name: Str) -> Graph { Graph.leaf(:integer, :input(name)) }
fn number(n: Int) -> Graph { Graph.leaf(:integer, :constant(:integer(n))) }

fn apply(operation: Operation, take a: Graph, take b: Graph) -> Graph {
  Graph.apply(:integer, operation, [a, b])
}

// The shapes of the shortcuts that are found, on a grid of 100 by 200 cells.
fn found(formula: Graph) -> List<List<Int>> {
  cells = List.filled_by(100 * 200, i => i)
  var inputs = Inputs()
  inputs.set("grid", [100, 200], cells)
  inputs.set("row", [200], cells[..200])
  inputs.set("column", [100, 1], cells[..100])
  find(bound.bind(formula.nodes, inputs), [100, 200], cells.size).map(shortcut => shortcut.shape)
}

test "the largest subformulas of a row, a column and numbers are each computed once" {
  factor = apply(:add, apply(:multiply, input("row"), number(3)), number(1))
  term = apply(:subtract, input("column"), number(5))
  sum = apply(:add, apply(:multiply, input("grid"), factor), term)
  expect found(apply(:minimum, sum, apply(:add, number(7), number(8)))).sorted()
    == [[1, 1], [1, 200], [100, 1]]
}

test "a subformula with a fault is left for each cell, but its operands aren't" {
  expect found(apply(:add, input("grid"), apply(:divide, number(1), input("row")))).is_empty()
  gap = apply(:subtract, input("row"), number(5))
  expect found(apply(:add, input("grid"), apply(:divide, number(1), gap))) == [[1, 200]]
}

test "a formula can have more small subformulas than get shortcuts" {
  var sum = input("grid")
  for n in 0..50 { sum = apply(:add, sum, apply(:add, input("row"), number(n))) }
  expect found(sum).size == most_attempts
}
