// Computes some subformulas once, before a large grid is run. A subformula of rows, columns or
// numbers has far fewer cells than the grid.

import ./inputs { Cells }
import ./plan { Operands }
import ./program { Program }
import ./running { Failure, Output }
import ./shapes
import ./terms as bound { Grid, Term }

// On a smaller output, looking for shortcuts costs about as much as they save.
const least_cells = 1 << 13

// A shortcut has to have this many times fewer cells than the output.
const least_saving = 8

// These limit the memory that shortcuts take, and the time that's spent on any that fail. The rest
// of the formula is computed for each cell.
const cell_budget = 1 << 17
const most_attempts = 32

type Answers = booleans(List<Bool>) | narrows(List<i32>) | wides(List<Int>) | floats(List<F64>)

// The answers for a term, in the smallest shape that holds them.
type Shortcut { term: Size, shape: List<Int>, answers: Answers }

// `out` has the given shape, and at least one cell.
pub fn run<T: Output>(terms: [Term], shape: [Int], edit out: [T]) fails Failure {
  if out.size < least_cells { return running.run(Program(terms, shape), edit out) }

  shortcuts = find(terms, shape, out.size)
  var shortened = copy terms
  for shortcut in shortcuts {
    action = bound.Action.read(Grid { cells: shortcut.answers.cells(), shape: shortcut.shape })
    shortened[shortcut.term] = Term {
      kind: terms[shortcut.term].kind,
      action,
      operands: Operands([]),
    }
  }

  running.run(Program(bound.subformula(shortened, terms.size - 1), shape), edit out)
}

fn find(terms: [Term], shape: [Int], cell_count: Size) -> List<Shortcut> {
  varying = varying_axes(terms, shape)
  var shortcuts = List<Shortcut>(), room = cell_budget, attempts = 0

  // Going backward finds the largest subformulas first, and skips the terms that only they need.
  var is_needed = List.filled_by(terms.size, at => at == terms.size - 1)
  for at, term in reverse terms {
    if not is_needed[at] or term.action is not :apply(_) { continue }

    own_shape = shape_of(varying[at], shape)
    size = shapes.cell_count(own_shape) else panic("it's no larger than the output")
    if attempts < most_attempts and size <= min(room, cell_count / least_saving) {
      attempts += 1
      if compute(bound.subformula(terms, at), own_shape, size) is some(answers) {
        shortcuts.push(Shortcut { term: at, shape: own_shape, answers })
        room -= size
        continue
      }
    }

    for operand in term.operands.all() { is_needed[operand] = true }
  }

  shortcuts
}

// Each term gets a bit for each axis that it varies along, counting from the last axis and skipping
// those with an extent of 1. At most 56 are left, since the output's cells can be counted.
fn varying_axes(terms: [Term], shape: [Int]) -> List<Int> {
  var varying = List<Int>()
  for term in terms {
    var axes = 0, bit = 1
    for operand in term.operands.all() { axes |= varying[operand] }
    if term.action is :read(grid) {
      for back in 0..grid.shape.size {
        if shapes.extent(grid.shape, back) > 1 { axes |= bit }
        if shapes.extent(shape, back) > 1 { bit *= 2 }
      }
    }

    varying.push(axes)
  }

  varying
}

fn shape_of(axes: Int, shape: [Int]) -> List<Int> {
  var own = copy shape, rest = axes
  for axis, extent in reverse shape {
    if extent == 1 { continue }
    if (rest & 1) == 0 { own[axis] = 1 }
    rest >>= 1
  }

  own
}

// Returns none if any cell has a fault, since only the whole formula can say whether it counts.
fn compute(terms: [Term], shape: [Int], size: Size) -> Answers? {
  program = Program(terms, shape)
  match program.result().form {
    :boolean => Answers.booleans(try all_cells<Bool>(program, size))
    :narrow => Answers.narrows(try all_cells<i32>(program, size))
    :wide => Answers.wides(try all_cells<Int>(program, size))
    :float => Answers.floats(try all_cells<F64>(program, size))
  }
}

fn all_cells<T: Output>(program: Program, size: Size) -> List<T>? {
  var cells = List.filled(size, T.blank)
  running.run(program, edit cells) catch Failure(_) { return none }
  cells
}

fn Answers.cells(self) -> Cells {
  match self {
    :booleans(all) => inputs.as_cells(all)
    :narrows(all) => inputs.as_cells(all)
    :wides(all) => inputs.as_cells(all)
    :floats(all) => inputs.as_cells(all)
  }
}
