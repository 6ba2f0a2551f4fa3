// Computes some subformulas once, before a large grid is run. A subformula of rows, columns or
// numbers has far fewer cells than the grid. And a long one that only reads one grid of 8 or 16
// bits has few possible answers, so they can be looked up in a table.

import ./graph { Operation }
import ./inputs { Cells }
import ./outputs { Output }
import ./plan { Operands }
import ./program { Gives, Program }
import ./running { Failure }
import ./shapes
import ./streams
import ./tables
import ./terms as bound { Grid, Term }

// On a smaller output, looking for shortcuts costs about as much as they save.
const least_cells = 1 << 13

// A shortcut has to have this many times fewer cells than the output.
const least_saving = 8

// These limit the memory that shortcuts take, and the time that's spent on any that fail. The rest
// of the formula is computed for each cell.
const cell_budget = 1 << 17
const most_attempts = 32

// A subformula has to cost more than this for a table to be quicker.
const look_up_cost = 14

type Answers = booleans(List<Bool>) | narrows(List<i32>) | wides(List<Int>) | floats(List<F64>)

// A term's answers are either in the smallest shape that holds them, or in a table by a grid's
// cells.
type Indexing = shaped(List<Int>) | keyed_by(Size)
type Shortcut { term: Size, indexing: Indexing, answers: Answers }

// The grids that a term reads, apart from single numbers. `one` has the index of a term.
type Sources = no_grid | one(Size) | several

type Survey {
  // This has a bit for each axis that the term varies along, counting from the last axis and
  // skipping those with an extent of 1. At most 56 are left, since the output's cells can be
  // counted.
  axes: Int,
  sources: Sources,
  // It's only counted until a table would be quicker.
  cost: Int,
}

// `out` has the given shape, and at least one cell.
pub fn run<T: Output>(terms: [Term], shape: [Int], edit out: [T]) fails Failure {
  if out.size < least_cells {
    for term in terms {
      if term.action is :read(grid) and grid.cells.size() == out.size {
        streams.prefetch_start(grid.cells)
      }
    }
  }

  with_program(terms, shape, out.size, :values, program => outputs.fill(program, edit out))
}

// Calls `use` with the formula's program, which borrows its shortcuts.
pub inline fn with_program<R: Owned, E>(
  terms: [Term],
  shape: [Int],
  cell_count: Size,
  gives: Gives,
  use: fn(Program) -> R fails E,
) -> R fails E {
  if cell_count < least_cells { return use(Program(terms, shape, gives)) }

  shortcuts = find(terms, shape, cell_count, gives)
  var shortened = copy terms
  for shortcut in shortcuts {
    answers = shortcut.answers.cells()
    kind = terms[shortcut.term].kind
    shortened[shortcut.term] = match shortcut.indexing {
      :shaped(own_shape) => Term {
        kind,
        action: :read(Grid { cells: answers, shape: own_shape }),
        operands: Operands([]),
      }
      :keyed_by(source) => Term { kind, action: :look_up(answers), operands: Operands([source]) }
    }
  }

  use(Program(bound.subformula(shortened, terms.size - 1), shape, gives))
}

fn find(terms: [Term], shape: [Int], cell_count: Size, gives: Gives = :values) -> List<Shortcut> {
  // Together they keep at most 1 MB, since an answer takes at most 8 bytes.
  claim result.sum(shortcut => shortcut.answers.size()) * 8 <= 1 << 20

  surveys = survey(terms, shape)
  var shortcuts = List<Shortcut>(), room = cell_budget, attempts = 0

  // Going backward finds the largest subformulas first, and skips the terms that only they need.
  var is_needed = List.filled_by(terms.size, at => at == terms.size - 1)
  for at, term in reverse terms {
    invariant room >= 0 and shortcuts.sum(shortcut => shortcut.answers.size()) + room == cell_budget

    if not is_needed[at] or term.action is not :apply(_) { continue }

    (indexing, size) = smallest_indexing(surveys[at], terms, shape, cell_count)
    is_filter = gives is :values_and_filter and at == terms.size - 1
    if not is_filter and attempts < most_attempts and size <= min(room, cell_count / least_saving) {
      attempts += 1
      if compute_in(indexing, bound.subformula(terms, at), size) is some(answers) {
        shortcuts.push(Shortcut { term: at, indexing, answers })
        room -= size
        continue
      }
    }

    for operand in term.operands.all() { is_needed[operand] = true }
  }

  shortcuts
}

fn survey(terms: [Term], shape: [Int]) -> List<Survey> {
  var surveys = List<Survey>()
  for at, term in terms {
    var own = Survey { axes: 0, sources: :no_grid, cost: 0 }
    if term.action is :read(grid) and grid.cells is not :one(_) {
      own = Survey { axes: varying_axes(grid.shape, shape), sources: :one(at), cost: 0 }
    } else if term.action is :apply(operation) {
      own.cost = cost_of(operation, term, terms)
    }

    for operand in term.operands.all() {
      Survey { axes, sources, cost } = surveys[operand]
      own.axes |= axes
      own.cost = min(own.cost + cost, look_up_cost + 1)
      if sources is not :no_grid and sources != own.sources {
        own.sources = if own.sources is :no_grid { sources } else { :several }
      }
    }

    surveys.push(own)
  }

  surveys
}

// Roughly how long an operation takes, next to adding narrow integers.
fn cost_of(operation: Operation, term: Term, terms: [Term]) -> Int {
  match operation {
    :square_root => 24
    :divide | :remainder => if terms[term.operands.all()[1]].integer() is none { 12 } else { 3 }
    :clamp => if term.kind is :integer { 2 } else { 4 }
    else => if term.kind is :integer { 1 } else { 2 }
  }
}

fn varying_axes(own_shape: [Int], shape: [Int]) -> Int {
  var axes = 0, bit = 1
  for back in 0..own_shape.size {
    if shapes.extent(own_shape, back) > 1 { axes |= bit }
    if shapes.extent(shape, back) > 1 { bit *= 2 }
  }

  axes
}

// Also returns how many answers that indexing takes.
fn smallest_indexing(
  surveyed: Survey,
  terms: [Term],
  shape: [Int],
  cell_count: Size,
) -> (Indexing, Size) {
  if surveyed.cost > look_up_cost and surveyed.sources is :one(source) {
    keys = cells_of(terms[source])
    if keys.size() == cell_count and tables.size_for(keys) is some(size) {
      return (:keyed_by(source), size)
    }
  }

  own_shape = shape_of(surveyed.axes, shape)
  size = shapes.cell_count(own_shape) else panic("it's no larger than the output")
  (:shaped(own_shape), size)
}

fn cells_of(source: Term) -> Cells {
  if source.action is :read(grid) { grid.cells } else { panic("a source is a grid") }
}

fn shape_of(axes: Int, shape: [Int]) -> List<Int> {
  var own = copy shape, rest = axes
  for axis, extent in reverse shape {
    if extent == 1 { continue }
    if (rest & 1) == 0 { own[axis] = 1 }
    rest >>= 1
  }

  own
}

// Returns none if any cell has a fault, since only the whole formula can say whether it counts.
fn compute_in(indexing: Indexing, terms: [Term], size: Size) -> Answers? {
  claim if result is some(answers) { answers.size() == size }

  if indexing is :shaped(shape) { return compute(terms, shape, size) }

  // The one grid is replaced by every key that it could hold.
  source = terms.find_where(term => term.action is :read(grid) and grid.cells is not :one(_))
    else panic("a table has a source")
  (keys, shape) = (tables.Keys(cells_of(terms[source])), [Int(size)])
  var over_keys = copy terms
  over_keys[source].action = :read(Grid { cells: keys.cells(), shape })
  compute(over_keys, shape, size)
}

fn compute(terms: [Term], shape: [Int], size: Size) -> Answers? {
  claim if result is some(answers) { answers.size() == size }

  program = Program(terms, shape)
  match program.form {
    :boolean => Answers.booleans(try all_cells<Bool>(program, size))
    :narrow => Answers.narrows(try all_narrows(program, size))
    :wide => Answers.wides(try all_cells<Int>(program, size))
    :float => Answers.floats(try all_cells<F64>(program, size))
  }
}

fn all_cells<T: Output>(program: Program, size: Size) -> List<T>? {
  claim if result is some(answers) { answers.size == size }
  claim (result is none) == outputs.fill failed Failure

  var cells = List.filled(size, T.blank)
  outputs.fill(program, edit cells) catch Failure(_) { return none }
  cells
}

// A program writes Ints, so they're narrowed a part at a time.
fn all_narrows(program: Program, size: Size) -> List<i32>? {
  claim if result is some(answers) { answers.size == size }
  claim (result is none) == outputs.run_directly failed Failure

  var narrows = List.filled(size, i32(0)), wides = List.filled(min(size, 4096), 0)
  for start in 0..size by wides.size {
    count = min(wides.size, size - start)
    outputs.run_directly(program, start, edit wides[..count]) catch Failure(_) { return none }
    for at, n in wides[..count] { narrows[start + at] = i32(n) }
  }

  narrows
}

fn Answers.cells(self) -> Cells {
  match self {
    :booleans(all) => inputs.as_cells(all)
    :narrows(all) => inputs.as_cells(all)
    :wides(all) => inputs.as_cells(all)
    :floats(all) => inputs.as_cells(all)
  }
}

spec fn Answers.size(self) -> Int {
  match self {
    :booleans(all) => all.size
    :narrows(all) => all.size
    :wides(all) => all.size
    :floats(all) => all.size
  }
}
