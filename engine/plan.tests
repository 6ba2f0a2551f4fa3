import ./graph { Graph, Node }
import ./samples { apply, number }

fn sum(take a: Graph, take b: Graph) -> Graph { apply(:add, a, b) }

fn plan_with(nodes: [Node], is_ready: [Bool]) -> Plan {
  Plan(nodes.size, node => if is_ready[node] { none } else { Operands(nodes[node].operands) })
}

fn plan_for(graph: Graph) -> Plan {
  plan_with(graph.nodes, graph.nodes.map(node => node.operands.is_empty()))
}

test "a leaf that's read where it lies takes no step or buffer" {
  expect plan_for(number(1)) == Plan { steps: [], buffer_count: 0 }
}

test "a node that the result doesn't depend on gets no step, and holds no buffer" {
  operands: List<List<Size>> = [[], [0], [0], [2]]
  plan = Plan(4, node => Operands(operands[node]))
  expect plan.steps.map(step => step.node) == [0, 2, 3]
  expect plan.buffer_count == 2
}

test "a long chain takes three buffers, whichever way it leans" {
  leans_left = each(true, false)
  var chain = number(0)
  for n in 1..=500 {
    term = sum(number(n), number(-n))
    chain = if leans_left { sum(chain, term) } else { sum(term, chain) }
  }

  expect plan_for(chain).steps.size == 1000
  expect plan_for(chain).buffer_count == 3
}

test "a balanced tree takes a buffer for each level" {
  var level = List.filled_by(256, number)
  while level.size > 1 { level = level.chunks(2).map(pair => sum(pair[0], pair[1])) }
  expect plan_for(level[0]).buffer_count == 9
}

type Picks = List<(u8, u8)> where it.size <= 20

test "each node is computed once, and is intact whenever it's read" (
  picks: Picks,
  ready: [Bool; 3],
) {
  var made = List.filled_by(3, number)
  for (a, b) in picks {
    made.push(sum(made[Int(a) % made.size], made[Int(b) % made.size]))
  }

  nodes = made[made.size - 1].nodes
  is_ready = nodes.map(node => node.action is :constant(:integer(n)) and ready[n])
  plan = plan_with(nodes, is_ready)

  var holds = List<Size?>.filled(plan.buffer_count, none)
  for step in plan.steps {
    holds[step.buffer] = step.node
    expect nodes[step.node].operands.all(operand => is_ready[operand] or holds.has(operand))
  }

  for node in 0..nodes.size {
    expect plan.steps.count(step => step.node == node) == Int(not is_ready[node])
  }
}
