// A formula whose names have been replaced by the arrays that they stand for.

import ./graph { Kind, Node, Operation }
import ./inputs { Cells, Inputs }
import ./plan { Operands, Plan }

// A constant is an array of one cell.
pub data Grid { cells: Cells, shape: [Int] }

// `look_up` has a table with an answer for each value that its operand can have.
pub type Action = read(Grid) | apply(Operation) | look_up(answers: Cells)

// As with nodes, the last term is the whole formula.
pub data Term { kind: Kind, action: Action, operands: Operands }

// The term's value, if it's a single integer.
pub fn Term.integer(self) -> Int? {
  :read(grid) = @action else return none
  if grid.cells is :one(:integer(n)) { n } else { none }
}

pub fn Term.float(self) -> F64? {
  :read(grid) = @action else return none
  if grid.cells is :one(:float_bits(bits)) { F64.from_bits(bits) } else { none }
}

// Whether each term comes after its operands.
pub spec fn is_ordered(terms: [Term]) -> Bool {
  every at, term in terms {
    every operand in term.operands.all() { operand < at }
  }
}

const no_axes: List<Int> = []

// The inputs have to have been checked against the nodes.
pub fn bind(nodes: [Node], inputs: Inputs) -> List<Term> {
  nodes.map(node => {
    action: Action = match node.action {
      :constant(value) => :read(Grid { cells: :one(value), shape: no_axes })
      :apply(operation) => :apply(operation)
      :input(name) => {
        input = inputs.get(name) else panic("the inputs weren't checked")
        :read(Grid { cells: input.cells, shape: input.shape })
      }
    }

    Term { kind: node.kind, action, operands: Operands(node.operands) }
  })
}

// Returns the term at `root`, after just the terms that it depends on.
pub fn subformula(terms: [Term], root: Size) -> List<Term> {
  var is_needed = List.filled_by(root + 1, at => at == root)
  for at in reverse 0..=root {
    if not is_needed[at] { continue }
    for operand in terms[at].operands.all() { is_needed[operand] = true }
  }

  var kept = List<Term>(), moved = List<Size>()
  for at, term in terms[..=root] {
    moved.push(kept.size)
    if is_needed[at] {
      kept.push(Term { ..term, operands: term.operands.map(operand => moved[operand]) })
    }
  }

  kept
}

// The plan with a step for each operation, and for each input that's stretched or isn't 64 bits
// wide. Callers are shown this one, since it doesn't depend on the grids' sizes or contents.
pub fn plain_plan(terms: [Term], cell_count: Size) -> Plan {
  Plan(terms.size, at => {
    :read(grid) = terms[at].action else return terms[at].operands
    is_whole = grid.cells is :integers(_) | :floats(_) and grid.cells.size() == cell_count
    if is_whole or grid.cells is :one(_) { none } else { terms[at].operands }
  })
}
