// Turns a formula's terms into the steps that each block of cells takes.

import ./buffers { Form, Place }
import ./graph { Kind, Operation }
import ./inputs { Cells }
import ./plan { Operands, Plan }
import ./shapes
import ./stretch { Stretch }
import ./terms { Grid, Term }

// How a value gets into its buffer.
pub type Work = load(Cells) | gather(Cells, Stretch) | apply(Operation)

// A value with no work is read where it lies. Its operands are earlier values.
pub data Value { form: Form, place: Place, work: Work?, operands: Operands }

pub type Program {
  // The last one is the result.
  pub readonly values: List<Value>,
  pub readonly plan: Plan,
  // The full-size inputs.
  pub readonly streams: List<Cells>,
}

// The shape has to have a cell, and each term's grid has to stretch to it.
pub fn Program.new(terms: [Term], shape: [Int]) -> Program {
  cell_count = shapes.cell_count(shape) else panic("the shape wasn't checked")
  var values = List<Value>(), streams = List<Cells>()
  values.reserve(terms.size)
  for term in terms {
    form = form_of(term.kind)
    values.push(match term.action {
      :apply(operation) => computed(form, :apply(operation), term.operands.all())
      :read(grid) => {
        if grid.cells is not :one(_) and grid.cells.size() == cell_count {
          streams.push(grid.cells)
        }

        leaf(grid, form, shape, cell_count)
      }
    })
  }

  plan = Plan(values.size, at => if values[at].work is none { none } else { values[at].operands })
  for step in plan.steps { values[step.node].place = :buffer(step.buffer) }
  Program { values, plan, streams }
}

pub fn Program.result(self) -> read Value { @values[@values.size - 1] }

table form_of(kind: Kind) -> Form {
  :integer => :wide
  :float   => :float
  :boolean => :boolean
}

fn leaf(grid: Grid, form: Form, shape: [Int], cell_count: Size) -> Value {
  if grid.cells is :one(scalar) { return ready(form, :scalar(scalar)) }
  if grid.cells.size() < cell_count {
    return computed(form, :gather(grid.cells, Stretch(grid.shape, shape)))
  }

  if grid.cells is :integers(_) | :floats(_) | :booleans(_) {
    ready(form, :whole(grid.cells))
  } else {
    computed(form, :load(grid.cells))
  }
}

fn ready(form: Form, place: Place) -> Value {
  Value { form, place, work: none, operands: Operands([]) }
}

// Its buffer is chosen once all of the values are known.
fn computed(form: Form, take work: Work, operands: [Size] = []) -> Value {
  from work

  Value { form, place: :buffer(0), work, operands: Operands(operands) }
}
