import ./samples { apply, input }

fn minus(take a: Graph, take b: Graph) -> Graph { apply(:subtract, a, b) }

test "a subformula that was built twice is one node" {
  graph = minus(minus(input("a"), input("b")), minus(input("a"), input("b")))
  expect graph.nodes.size == 4
  expect graph.nodes[3].operands == [2, 2]
}

test "an operation's operands keep their order, whichever is the larger formula" {
  graph = minus(input("b"), minus(input("a"), input("b")))
  expect graph.nodes.size == 4
  expect graph.nodes[1].action == :input("b")
  expect graph.nodes[3].operands == [1, 2]
}

test "a formula that doubles at each step doesn't grow exponentially" {
  var graph = input("a")
  for _ in 0..100 { graph = minus(graph, graph) }
  expect graph.nodes.size == 101
}

test "the constants 0.0 and -0.0 are separate nodes" {
  zeros: List<Graph> =
    [0.0, -0.0].map(zero => Graph.leaf(:float, :constant(:float_bits(zero.bits()))))
  expect Graph.apply(:float, :add, zeros).nodes.size == 3
}
