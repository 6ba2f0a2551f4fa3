// Chooses the form and the instruction for each of a formula's terms. An integer is kept in 32
// bits, and isn't checked for overflow, wherever its range allows.

import ./exact
import ./graph { Kind, Operation }
import ./guards
import ./inputs { Cells }
import ./instructions { Code, Form, Op, Source, Value }
import ./integers
import ./plan { Operands }
import ./ranges { Range }
import ./shapes
import ./terms { Grid, Term }

// A stretched input of up to this many cells is read once in advance, to find its range.
const most_scanned = 1 << 16

// Only this many constants keep a slot. Any others are filled in for each block.
const most_constants = 64

// What a program gives for each cell.
//
// A filtered summary's formula is `choose(filter, formula, 0)`, so a cell that's left out is a 0.
// Where that has to be told from a real 0, the program gives the filter as well. That takes no
// instruction, since a choice between numbers leaves its condition in the accumulator. But the
// choice has to be the last operation, and be made for each cell, so no shortcut may replace it.
pub type Gives = values | values_and_filter

// `shape` and `form` are the result's.
pub data Program { code: Code, shape: [Int], form: Form, gives: Gives }

// What's known of a term. `value` has it in `form`, and `widened` has a narrow one as Ints. A
// constant or a stretched input only gets a value once it's known which form it's wanted in.
type Known {
  form: Form,
  range: Range = ranges.any_integer,
  value: Size? = none,
  widened: Size? = none,
  // A float's fault leaves a NaN or an infinity, which most operations pass on. So it's only looked
  // for in the result, and before an operation that could lose it.
  may_hide_fault: Bool = false,
}

type Builder {
  terms: [Term],
  cell_count: Size,
  known: List<Known> = [],
  values: List<Value> = [],
  constant_count: Int = 0,
  // This is only worked out once there's a division.
  is_guarded: List<Bool> = [],
}

// The shape has to have a cell, and each term's grid has to stretch to it.
pub fn Program.new(terms: [Term], shape: [Int], gives: Gives = :values) -> Program {
  require gives is :values or ends_with_filter(terms)

  cell_count = shapes.cell_count(shape) else panic("the shape wasn't checked")
  var builder = Builder { terms, cell_count }
  builder.known.reserve(terms.size)
  builder.values.reserve(terms.size)
  for at, term in terms {
    operands = term.operands.all()
    known = match term.action {
      :read(grid) => builder.add_grid(term.kind, grid)
      :look_up(answers) => builder.add_look_up(term.kind, operands[0], answers)
      :apply(:choose) => builder.add_choice(operands)
      :apply(:clamp) => builder.add_clamp(operands[0], operands[1], operands[2])
      :apply(operation) if term.kind is :boolean => builder.add_comparison(operation, operands)
      :apply(operation) if operation is :to_float | :to_integer =>
        builder.add_conversion(operation, operands[0])
      :apply(operation) if term.kind is :float => builder.add_float_arithmetic(operation, operands)
      :apply(operation) => builder.add_integer_arithmetic(at, operation)
    }

    builder.known.push(known)
  }

  root = terms.size - 1
  form = builder.known[root].form
  _ = builder.value_of(root, form)
  builder.check(root)
  Program { code: instructions.assemble(take builder.values), shape, form, gives }
}

fn ends_with_filter(terms: [Term]) -> Bool {
  terms.last() is some(root) and root.action is :apply(:choose) and root.kind is not :boolean
}

pub fn Program.may_fail(self) -> Bool {
  @code.instructions.any(instruction => instruction.op.may_fail())
}

fn form_of(kind: Kind, is_narrow: Bool) -> Form {
  match kind {
    :integer => if is_narrow { :narrow } else { :wide }
    :float => :float
    :boolean => :boolean
  }
}

fn Builder.add_grid(edit self, kind: Kind, grid: Grid) -> Known {
  from grid

  size = grid.cells.size()
  is_small = 1 < size <= min(most_scanned, @cell_count / 4)
  range = if is_small { ranges.of_contents(grid.cells) } else { ranges.of_type(grid.cells) }
  form = form_of(kind, range.is_narrow())
  is_full_size = size > 1 and size == @cell_count
  Known { form, range, value: if is_full_size { @add(form, :load(grid.cells), []) } else { none } }
}

fn Builder.add_look_up(edit self, kind: Kind, keys: Size, answers: Cells) -> Known {
  from answers

  form = form_of(kind, answers is :i32s(_))
  operand = @value_of(keys, :narrow)
  Known {
    form,
    range: ranges.of_contents(answers),
    value: @add(form, :look_up(answers), [operand]),
  }
}

fn Builder.add_choice(edit self, operands: [Size]) -> Known {
  (yes, no) = (@known[operands[1]], @known[operands[2]])
  form = @common_form(operands[1..])
  values = [
    @value_of(operands[0], :boolean),
    @value_of(operands[1], form),
    @value_of(operands[2], form),
  ]
  Known {
    form,
    range: yes.range.union(no.range),
    value: @add(form, :choose(form), values),
    may_hide_fault: yes.may_hide_fault or no.may_hide_fault,
  }
}

fn Builder.add_clamp(edit self, term: Size, low: Size, high: Size) -> Known {
  spec given = old @known

  claim every x in given[term].range.low..=given[term].range.high {
    every a in given[low].range.low..=given[low].range.high {
      every b in given[high].range.low..=given[high].range.high {
        result.range.has(min(max(x, a), b))
      }
    }
  }

  form = @common_form([term, low, high])
  raised = ranges.outcome(:maximum, @known[term].range, @known[low].range).range
  range = ranges.outcome(:minimum, raised, @known[high].range).range
  for operand in [term, low, high] { @check(operand) }

  // Numbers that are in order needn't be compared for each cell.
  value = if @terms[low].integer() is some(a) and @terms[high].integer() is some(b) and a <= b {
    @add_on(form, :max_then_min(form, a, b), [term], form)
  } else if @terms[low].float() is some(a) and @terms[high].float() is some(b) and a <= b {
    maximum = @add_on(form, :on_floats(:maximum), [term, low], form)
    @add(form, :on_floats(:minimum), [maximum, @value_of(high, form)])
  } else {
    values = [@value_of(term, form), @value_of(low, form), @value_of(high, form)]
    @add(form, :checked_clamp(form), values)
  }

  Known { form, range, value }
}

fn Builder.add_comparison(edit self, operation: Operation, operands: [Size]) -> Known {
  form = @common_form(operands)
  for operand in operands { @check(operand) }
  Known { form: :boolean, value: @add_on(:boolean, :compare(form, operation), operands, form) }
}

// `to_integer` notices a NaN or an infinity by itself.
fn Builder.add_conversion(edit self, operation: Operation, operand: Size) -> Known {
  (from, to) = (@known[operand].form, if operation is :to_float { Form.float } else { :wide })
  Known { form: to, value: @add_on(to, :unary(from, operation), [operand], from) }
}

fn Builder.add_float_arithmetic(edit self, operation: Operation, operands: [Size]) -> Known {
  // An infinity is lost if it's a divisor, or isn't the least or greatest.
  if operation is :minimum | :maximum { @check(operands[0]) }
  if operation is :minimum | :maximum | :divide | :remainder { @check(operands[1]) }

  value = if operands.size == 1 {
    @add_on(:float, :unary(:float, operation), operands, :float)
  } else if operation is :multiply and operands[0] == operands[1] {
    @add_on(:float, :square, operands[..1], :float)
  } else {
    @add_on(:float, :on_floats(operation), operands, :float)
  }

  Known { form: :float, value, may_hide_fault: operation is not :minimum | :maximum }
}

fn Builder.add_integer_arithmetic(edit self, term: Size, operation: Operation) -> Known {
  spec given = (old @terms)[term].operands.all()
  spec left = (old @known)[given[0]].range
  spec right = (old @known)[given[given.size - 1]].range

  // Narrow lanes are only used where every answer fits them.
  claim every x in left.low..=left.high {
    every y in right.low..=right.high {
      answer = exact.answer(operation, x, y)
      (result.form is not :narrow or exact.fits_narrow(answer))
        and (result.range.has(answer) or not exact.has_answer(operation, x, y))
    }
  }

  // A product's check is only dropped where none can overflow.
  claim before Builder.add_on(_, _, op, _, _) {
    if op is :bounded_multiply {
      every x in left.low..=left.high {
        every y in right.low..=right.high { integers.fits(x * y) }
      }
    }
  }

  operands = @terms[term].operands.all()
  (a, b) = (@known[operands[0]].range, @known[operands[operands.size - 1]].range)
  outcome = ranges.outcome(operation, a, b)
  form: Form = if outcome.range.is_narrow() { @common_form(operands) } else { :wide }
  value = if operands.size == 1 {
    @add_on(form, :unary(form, operation), operands, form)
  } else if operation is :divide | :remainder {
    @add_division(term, operation, form)
  } else if operation is :minimum | :maximum and @terms[operands[1]].integer() is some(limit) {
    @add_limit(operation, operands[0], limit, form)
  } else if form is :narrow {
    @add_on(form, :on_narrows(operation), operands, form)
  } else if operation is :multiply and not outcome.may_fail {
    @add_on(form, :bounded_multiply, operands, form)
  } else {
    @add_on(form, :on_wides(operation), operands, form)
  }

  Known { form, range: outcome.range, value }
}

// Adds a `min` or a `max` with a single number. A lower limit and then an upper one make a single
// instruction. They may be crossed, which is only an error in a clamp.
fn Builder.add_limit(edit self, operation: Operation, term: Size, limit: Int, form: Form) -> Size {
  operand = @value_of(term, form)
  (lowest, highest) = if form is :narrow {
    (Int(i32.min_value()), Int(i32.max_value()))
  } else {
    (Int.min_value(), Int.max_value())
  }

  if operation is :maximum {
    return @add(form, :max_then_min(form, limit, highest), [operand])
  }

  if @values[operand].source is :computed(:max_then_min(_, low, high)) {
    unlimited = @values[operand].operands.all()[0]
    @add(form, :max_then_min(form, low, min(high, limit)), [unlimited])
  } else {
    @add(form, :max_then_min(form, lowest, limit), [operand])
  }
}

fn Builder.add_division(edit self, term: Size, operation: Operation, form: Form) -> Size {
  operands = @terms[term].operands.all()
  if @terms[operands[1]].integer() is some(divisor) and divisor > 0 {
    return @add_on(
      form,
      :divide_by(form, operation, divisor, 1.0 / F64(divisor)),
      operands[..1],
      form,
    )
  }

  if @is_guarded.is_empty() { @is_guarded = guards.guarded_divisions(@terms) }
  @add_on(form, :divide(form, operation, is_guarded: @is_guarded[term]), operands, form)
}

fn Builder.common_form(self, operands: [Size]) -> Form {
  form = @known[operands[0]].form
  if operands[1..].all(operand => @known[operand].form == form) { form } else { :wide }
}

// Has a term tested for a float's fault, if it may hide one.
fn Builder.check(edit self, term: Size) {
  if not @known[term].may_hide_fault { return }
  value = @known[term].value else panic("only a computed term can have a fault")
  @values[value].needs_check = true
}

// Returns the value that has a term in this form, which is its own or else wide.
fn Builder.value_of(edit self, term: Size, form: Form) -> Size {
  known = @known[term]
  if (if form == known.form { known.value } else { known.widened }) is some(value) { return value }

  value = if @terms[term].action is :read(grid)
      and (grid.cells is :one(_) or grid.cells.size() < @cell_count) {
    @add_small_grid(grid, form)
  } else {
    @add(form, :widen, [known.value else panic("it's computed")])
  }

  if form == known.form { @known[term].value = value } else { @known[term].widened = value }
  value
}

fn Builder.add_small_grid(edit self, grid: Grid, form: Form) -> Size {
  from grid

  if grid.cells is :one(_) { @constant_count += 1 }
  source: Source = match grid.cells {
    :one(scalar) if @constant_count <= most_constants => :constant(scalar)
    :one(scalar) => :computed(:fill(form, scalar))
    else => :stretched(grid)
  }

  @values.push(Value { form, source, operands: Operands([]) })
  @values.size - 1
}

// Adds a value whose operands are these one or two terms, in the form `given`.
fn Builder.add_on(edit self, form: Form, op: Op, terms: [Size], given: Form) -> Size {
  from op

  first = @value_of(terms[0], given)
  if terms.size == 1 {
    @add(form, op, [first])
  } else {
    @add(form, op, [first, @value_of(terms[1], given)])
  }
}

fn Builder.add(edit self, form: Form, op: Op, operands: [Size]) -> Size {
  from op

  @values.push(Value { form, source: :computed(op), operands: Operands(operands) })
  @values.size - 1
}
