// A formula as a list of its distinct subformulas. Equal subformulas become one node as the formula
// is built, so one that doubles at each step still takes a node for each step.

pub type Kind = integer | float | boolean

pub type Operation =
  | add
  | subtract
  | multiply
  | divide
  | remainder
  | minimum
  | maximum
  | negate
  | absolute
  | square_root
  | to_float
  | to_integer
  | less
  | at_most
  | greater
  | at_least
  | equal
  | not_equal
  | choose

// A boolean is the integer 0 or 1. A float is kept as its bits, so that 0.0 and -0.0 stay apart and
// a NaN equals itself.
pub type Scalar = integer(Int) | float_bits(u64)

internal fn Scalar.as_integer(self) -> Int {
  if self is :integer(n) { n } else { panic("a float was used as an integer") }
}

internal fn Scalar.as_float(self) -> F64 {
  if self is :float_bits(bits) {
    F64.from_bits(bits)
  } else {
    panic("an integer was used as a float")
  }
}

pub type Action = input(Text) | constant(Scalar) | apply(Operation)

// Each operand is the index of an earlier node.
pub data Node { kind: Kind, action: Action, operands: List<Size> = [] }

// The last node is the whole formula, and it depends on all of the others.
pub type Graph { pub readonly nodes: List<Node>, indexes: Map<Node, Size> }

pub fn Graph.leaf(kind: Kind, take action: Action) -> Graph {
  var graph = Graph.empty()
  _ = graph.share(Node { kind, action })
  graph
}

pub fn Graph.apply(kind: Kind, operation: Operation, take operands: List<Graph>) -> Graph {
  // The others are merged into the largest, so that a long chain is built in linear time whichever
  // way it leans.
  largest = operands.find_max_by(operand => operand.nodes.size) else panic("no operands")
  var graph = replace(edit operands[largest], Graph.empty()), roots = List<Size>()
  largest_root = graph.root()
  for at, operand in operands {
    roots.push(if at == largest { largest_root } else { graph.merge(operand) })
  }

  _ = graph.share(Node { kind, action: :apply(operation), operands: roots })
  graph
}

pub fn Graph.root(self) -> Size { @nodes.size - 1 }

fn Graph.empty() -> Graph { Graph { nodes: [], indexes: Map() } }

// Adds the nodes of `other` that are missing, and returns the index that its root has here.
fn Graph.merge(edit self, other: Graph) -> Size {
  var moved = List<Size>()
  for node in other.nodes {
    moved.push(@share(Node { ..node, operands: node.operands.map(operand => moved[operand]) }))
  }

  moved[other.root()]
}

fn Graph.share(edit self, take node: Node) -> Size {
  if @indexes.get(node) is some(index) { return index }
  @indexes[node] = @nodes.size
  @nodes.push(node)
  @root()
}
