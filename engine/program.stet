// Turns a formula's terms into the steps that each block of cells takes. An integer is kept in
// 32 bits, and isn't checked for overflow, wherever its range allows.

import ./buffers { Buffer, Cycle, Form, Place, block_size }
import ./graph { Kind, Operation }
import ./inputs { Cells }
import ./load_kernels
import ./plan { Operands, Plan }
import ./ranges { Range }
import ./shapes
import ./stretch { Stretch }
import ./terms { Grid, Term }

// A stretched input of up to this many cells is read once in advance, to find its range.
const most_scanned = 1 << 16

// The cells that all of a program's cycles may have together. They stay in the second-level cache.
const cycle_budget = 1 << 15

// How a value gets into its buffer. `bounded` is integer arithmetic that can't fail.
pub type Work =
  | load(Cells)
  | gather(Cells, Stretch)
  | look_up(keys: Cells, answers: Cells)
  | widen
  | apply(Operation)
  | bounded(Operation)

// A value with no work is read where it lies. Its operands are earlier values.
pub data Value { form: Form, place: Place, work: Work?, operands: Operands }

pub type Program {
  // The last one is the result.
  pub readonly values: List<Value>,
  pub readonly plan: Plan,
  pub readonly cycles: List<Cycle>,
  // The full-size inputs.
  pub readonly streams: List<Cells>,
}

// What's known of a term. `value` has it in `form`, and `widened` has a narrow one as Ints. A grid
// only gets a value once it's known which form it's wanted in.
type Known { form: Form, range: Range, value: Size? = none, widened: Size? = none }

type Builder {
  terms: [Term],
  shape: [Int],
  cell_count: Size,
  known: List<Known> = [],
  values: List<Value> = [],
  streams: List<Cells> = [],
  cycles: List<Cycle> = [],
  cycle_room: Size = cycle_budget,
}

// The shape has to have a cell, and each term's grid has to stretch to it.
pub fn Program.new(terms: [Term], shape: [Int]) -> Program {
  cell_count = shapes.cell_count(shape) else panic("the shape wasn't checked")
  var builder = Builder { terms, shape, cell_count }
  builder.known.reserve(terms.size)
  builder.values.reserve(terms.size)
  for term in terms {
    known = match term.action {
      :read(grid) => builder.note_grid(term.kind, grid)
      :look_up(keys, answers) => builder.add_look_up(term.kind, keys, answers)
      :apply(:choose) => builder.add_choice(term.operands.all())
      :apply(operation) => builder.add_operation(term.kind, operation, term.operands.all())
    }

    builder.known.push(known)
  }

  _ = builder.value_of(terms.size - 1, builder.known[terms.size - 1].form)
  var values = take builder.values
  plan = Plan(values.size, at => if values[at].work is none { none } else { values[at].operands })
  for step in plan.steps { values[step.node].place = :buffer(step.buffer) }
  Program { values, plan, cycles: take builder.cycles, streams: take builder.streams }
}

pub fn Program.result(self) -> read Value { @values[@values.size - 1] }

fn form_of(kind: Kind, is_narrow: Bool) -> Form {
  match kind {
    :integer => if is_narrow { :narrow } else { :wide }
    :float => :float
    :boolean => :boolean
  }
}

fn Builder.note_grid(edit self, kind: Kind, grid: Grid) -> Known {
  from grid

  size = grid.cells.size()
  if size == @cell_count { @streams.push(grid.cells) }
  is_small = 1 < size <= min(most_scanned, @cell_count / 4)
  range = if is_small { ranges.of_contents(grid.cells) } else { ranges.of_type(grid.cells) }
  Known { form: form_of(kind, range.is_narrow()), range }
}

fn Builder.add_look_up(edit self, kind: Kind, keys: Cells, answers: Cells) -> Known {
  from keys, answers

  @streams.push(keys)
  form = form_of(kind, answers is :i32s(_))
  Known { form, range: ranges.of_contents(answers), value: @add(form, :look_up(keys, answers), []) }
}

fn Builder.add_choice(edit self, operands: [Size]) -> Known {
  (yes, no) = (@known[operands[1]], @known[operands[2]])
  form: Form = if yes.form == no.form { yes.form } else { :wide }
  values = [
    @value_of(operands[0], :boolean),
    @value_of(operands[1], form),
    @value_of(operands[2], form),
  ]
  Known { form, range: yes.range.union(no.range), value: @add(form, :apply(:choose), values) }
}

fn Builder.add_operation(edit self, kind: Kind, operation: Operation, operands: [Size]) -> Known {
  // An operation with one operand is given it twice.
  (left, right) = (operands[0], operands[operands.size - 1])
  (a, b) = (@known[left], @known[right])
  var operand_form: Form = if a.form == b.form { a.form } else { :wide }
  var known = Known { form: form_of(kind, false), range: ranges.any_integer }
  var work = Work.apply(operation)
  if kind is :integer and operation is not :to_integer {
    outcome = ranges.outcome(operation, a.range, b.range)
    if not outcome.range.is_narrow() { operand_form = :wide }
    if not outcome.may_fail { work = :bounded(operation) }
    known = Known { form: operand_form, range: outcome.range }
  }

  values = [@value_of(left, operand_form), @value_of(right, operand_form)]
  Known { ..known, value: @add(known.form, work, values) }
}

// Returns the value that has a term in this form, which is its own or else wide.
fn Builder.value_of(edit self, term: Size, form: Form) -> Size {
  known = @known[term]
  if (if form == known.form { known.value } else { known.widened }) is some(value) { return value }

  value = match @terms[term].action {
    :read(grid) => @add_grid(grid, form)
    :apply(_) | :look_up(_, _) =>
      @add(form, :widen, [known.value else panic("an operation has a value")])
  }

  if form == known.form { @known[term].value = value } else { @known[term].widened = value }
  value
}

fn Builder.add_grid(edit self, grid: Grid, form: Form) -> Size {
  from grid

  if grid.cells is :one(scalar) {
    @add_ready(form, :scalar(scalar))
  } else if grid.cells.size() < @cell_count {
    @add_stretched(grid, form)
  } else if grid.cells is :integers(_) | :floats(_) | :booleans(_) {
    @add_ready(form, :whole(grid.cells))
  } else {
    @add(form, :load(grid.cells), [])
  }
}

fn Builder.add_stretched(edit self, grid: Grid, form: Form) -> Size {
  from grid

  stretch = Stretch(grid.shape, @shape)
  size = stretch.period + block_size
  if size > min(@cycle_room, @cell_count / 2) {
    return @add(form, :gather(grid.cells, stretch), [])
  }

  var cycle = Cycle { period: stretch.period, cells: Buffer {} }
  load_kernels.load(grid.cells, stretch, form, 0, size, edit cycle.cells)
  @cycles.push(cycle)
  @cycle_room -= size
  @add_ready(form, :cycle(@cycles.size - 1))
}

fn Builder.add_ready(edit self, form: Form, place: Place) -> Size {
  from place

  @values.push(Value { form, place, work: none, operands: Operands([]) })
  @values.size - 1
}

// The value's buffer is chosen once all of the values are known.
fn Builder.add(edit self, form: Form, take work: Work, operands: [Size]) -> Size {
  from work

  @values.push(Value { form, place: :buffer(0), work, operands: Operands(operands) })
  @values.size - 1
}
