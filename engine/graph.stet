// A formula as a list of its distinct subformulas. Equal subformulas become one node as the formula
// is built, so one that doubles at each step still takes a node for each step.

pub type Kind = integer | float | boolean

pub type Operation =
  | add
  | subtract
  | multiply
  | divide
  | remainder
  | minimum
  | maximum
  | negate
  | absolute
  | square_root
  | to_float
  | to_integer
  | less
  | at_most
  | greater
  | at_least
  | equal
  | not_equal
  | choose
  | clamp
  // No node has this one. It names the error of a cell that doesn't fit a compact output.
  | store

// A boolean is the integer 0 or 1. A float is kept as its bits, so that 0.0 and -0.0 stay apart and
// a NaN equals itself.
pub type Scalar = integer(Int) | float_bits(u64)

internal fn Scalar.as_integer(self) -> Int {
  if self is :integer(n) { n } else { panic("a float was used as an integer") }
}

internal fn Scalar.as_float(self) -> F64 {
  if self is :float_bits(bits) {
    F64.from_bits(bits)
  } else {
    panic("an integer was used as a float")
  }
}

pub type Action = input(Text) | constant(Scalar) | apply(Operation)

// Each operand is the index of an earlier node.
pub data Node { kind: Kind, action: Action, operands: List<Size> = [] }

// The last node is the whole formula, and it depends on all of the others.
pub type Graph { pub readonly nodes: List<Node>, indexes: Map<Node, Size> }
  // Since each node has one index, no node is there twice.
  claim every at, node in @nodes { @indexes.get(node) == at }
  claim every node, at in @indexes { @nodes.get(at) == node }
  claim every at, node in @nodes {
    every operand in node.operands { operand < at }
  }

// Whether a node reads the input of this name, as cells of this kind.
pub spec fn Graph.reads(self, name: Text, kind: Kind) -> Bool {
  any node in @nodes { node.reads(name, kind) }
}

spec fn Node.reads(self, name: Text, kind: Kind) -> Bool {
  @action is :input(own) and own == name and @kind == kind
}

pub fn Graph.leaf(kind: Kind, take action: Action) -> Graph {
  claim result.nodes == [Node { kind, action }]

  var graph = Graph.empty()
  _ = graph.share(Node { kind, action })
  graph
}

pub fn Graph.apply(kind: Kind, operation: Operation, take operands: List<Graph>) -> Graph {
  // The last node is the operation, which is what's evaluated.
  claim result.nodes.last() is some(root)
    and root.kind == kind
    and root.action == :apply(operation)
    and root.operands.size == (old operands).size

  // It reads just the inputs that its operands do.
  claim every name: Text {
    every used_as: Kind {
      result.reads(name, used_as) == any operand in old operands { operand.reads(name, used_as) }
    }
  }

  // The others are merged into the largest, so that a long chain is built in linear time whichever
  // way it leans.
  largest = operands.find_max_by(operand => operand.nodes.size) else panic("no operands")
  var graph = replace(edit operands[largest], Graph.empty()), roots = List<Size>()
  largest_root = graph.root()
  for at, operand in operands {
    invariant every name: Text {
      every used_as: Kind {
        graph.reads(name, used_as) == any i, given in old operands {
          (i < at or i == largest) and given.reads(name, used_as)
        }
      }
    }

    roots.push(if at == largest { largest_root } else { graph.merge(operand) })
  }

  root = graph.share(Node { kind, action: :apply(operation), operands: roots })
  if root != graph.root() {
    panic("no operand is large enough to hold the whole formula")
  }

  graph
}

// The nodes that read an input.
pub fn Graph.inputs(self) -> List<Node> {
  claim every node in result { @nodes.has(node) }
  claim every node in @nodes { result.has(node) == (node.action is :input(_)) }

  @nodes.filter(node => node.action is :input(_))
}

pub fn Graph.root(self) -> Size { @nodes.size - 1 }

fn Graph.empty() -> Graph { Graph { nodes: [], indexes: Map() } }

// Adds the nodes of `other` that are missing, and returns the index that its root has here.
fn Graph.merge(edit self, other: Graph) -> Size {
  claim result < @nodes.size and old @nodes.size <= @nodes.size
  claim every name: Text {
    every used_as: Kind {
      @reads(name, used_as) == ((old self).reads(name, used_as) or other.reads(name, used_as))
    }
  }

  var moved = List<Size>()
  for at, node in other.nodes {
    invariant every name: Text {
      every used_as: Kind {
        @reads(name, used_as)
          == ((old self).reads(name, used_as)
            or any seen in other.nodes[..at] { seen.reads(name, used_as) })
      }
    }

    moved.push(@share(Node { ..node, operands: node.operands.map(operand => moved[operand]) }))
  }

  moved[other.root()]
}

fn Graph.share(edit self, take node: Node) -> Size {
  proved require every operand in node.operands { operand < @nodes.size }
  claim @nodes.get(result) == node
  claim @nodes == if (old @nodes).has(node) { old @nodes } else { old @nodes + [node] }
  claim every name: Text {
    every used_as: Kind {
      @reads(name, used_as) == ((old self).reads(name, used_as) or node.reads(name, used_as))
    }
  }

  if @indexes.get(node) is some(index) { return index }
  @indexes[node] = @nodes.size
  @nodes.push(node)
  @root()
}
