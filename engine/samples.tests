// Builds the small integer formulas that the engine's tests are run on.

import ./graph { Graph, Operation }

pub fn input(name: Str) -> Graph { Graph.leaf(:integer, :input(name)) }
pub fn number(n: Int) -> Graph { Graph.leaf(:integer, :constant(:integer(n))) }

pub fn apply(operation: Operation, take a: Graph, take b: Graph) -> Graph {
  Graph.apply(:integer, operation, [a, b])
}

pub fn compare(operation: Operation, take a: Graph, take b: Graph) -> Graph {
  Graph.apply(:boolean, operation, [a, b])
}

pub fn choose(take condition: Graph, take yes: Graph, take no: Graph) -> Graph {
  Graph.apply(:integer, :choose, [condition, yes, no])
}
