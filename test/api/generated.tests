// Compares the package with the plain model, on generated formulas, shapes and cells.

import formulas {
  Cell, CellError, Formula, InputError, Inputs, Kind, Operation, choose, constant, input,
}
import random
import ../helpers/building { Built, Stored, arithmetic, comparisons }
import ../models/formula_model as model { Fault, Grid, Term }
import ../models/summary_model { Checked, Evaluated }
import ../models/values { Value, is_same }

const integer_edges = [
  Int.min_value(),
  Int.max_value(),
  1 << 31,
  -(1 << 31),
  (1 << 31) - 1,
  1 - (1 << 31),
  32_768,
  256,
  1 << 50,
  -(1 << 53) - 1,
]

const float_edges = [F64.nan(), F64.infinity(), -F64.infinity(), -0.0, 1e308, -1e19, 5e-324]

// One value in `rarity` is an extreme one. When they're rare, some blocks have none.
fn any_value(kind: Kind, rarity: Int, edit rng: random.Rng) -> Value {
  is_edge = rng.below(rarity) == 0
  match kind {
    :integer => :integer(
      if is_edge { integer_edges[rng.below(integer_edges.size)] } else { rng.below(19) - 9 }
    )
    :float => :float(
      if is_edge { float_edges[rng.below(float_edges.size)] } else { F64(rng.below(19) - 6) / 4.0 }
    )
    :boolean => :boolean(rng.below(2) == 0)
  }
}

// `made` has the terms so far, which are sometimes repeated.
fn any_term(kind: Kind, depth: Int, edit made: List<(Kind, Term)>, edit rng: random.Rng) -> Term {
  if rng.below(4) == 0 and rng.choice(made) is some((its_kind, term)) and its_kind == kind {
    return term
  }

  if depth == 0 or rng.below(8) == 0 {
    return if rng.below(4) == 0 {
      :constant(any_value(kind, 6, edit rng))
    } else {
      :input(kind, "{kind.name}{rng.below(2)}")
    }
  }

  if kind is :integer and rng.below(8) == 0 {
    return any_tested_division(depth, edit made, edit rng)
  }

  other = Kind.all[rng.below(3)]
  (operation, kinds): (Operation, List<Kind>) = match (kind, rng.below(11)) {
    (_, 0 | 1) => (:choose, [:boolean, kind, kind])
    (:boolean, _) => (comparisons[rng.below(if other is :boolean { 2 } else { 6 })], [other, other])
    (_, 2) => (if rng.below(2) == 0 { :negate } else { :absolute }, [kind])
    (:integer, 3) => (:to_integer, [:float])
    (:float, 3) => (:to_float, [:integer])
    (:float, 4) => (:square_root, [:float])
    (_, 5) => (:clamp, [kind, kind, kind])
    else => (arithmetic[rng.below(arithmetic.size)], [kind, kind])
  }

  operands = kinds.map(each_kind => any_term(each_kind, depth - 1, edit made, edit rng))
  term = Term.apply(operation, operands)
  made.push((kind, term))
  term
}

// A division on one side of a test of its divisor, which may or may not rule out 0.
fn any_tested_division(depth: Int, edit made: List<(Kind, Term)>, edit rng: random.Rng) -> Term {
  parts = List.filled_by(3, _ => any_term(:integer, depth - 1, edit made, edit rng))
  division = Term.apply(if rng.below(2) == 0 { :divide } else { :remainder }, parts[..2])
  made.push((:integer, division))

  var tested: List<Term> = [parts[1], :constant(:integer(rng.below(3) - 1))]
  var sides: List<Term> = [division, parts[2]]
  rng.shuffle(edit tested)
  rng.shuffle(edit sides)
  condition = Term.apply(comparisons[rng.below(comparisons.size)], tested)
  :apply(:choose, [condition] + sides)
}

// Turns the model's values and terms into the package's, and back.
trait Tried: Checked {
  from_value(value: Value) -> Self
  value(self) -> Value
  formula_in(take made: Built) -> Formula<Self>?
}

Int is Tried {
  fn from_value(value: Value) -> Int { value.as_integer() else panic("not an integer") }
  fn value(self) -> Value { :integer(self) }
  fn formula_in(take made: Built) -> Formula<Int>? {
    if made is :integer(own) { own } else { none }
  }
}

F64 is Tried {
  fn from_value(value: Value) -> F64 { value.as_float() else panic("not a float") }
  fn value(self) -> Value { :float(self) }
  fn formula_in(take made: Built) -> Formula<F64>? {
    if made is :float(own) { own } else { none }
  }
}

Bool is Tried {
  fn from_value(value: Value) -> Bool { value.as_boolean() else panic("not a boolean") }
  fn value(self) -> Value { :boolean(self) }
  fn formula_in(take made: Built) -> Formula<Bool>? {
    if made is :boolean(own) { own } else { none }
  }
}

fn built<T: Tried>(term: Term) -> Formula<T> {
  T.formula_in(built_as_any(term)) else panic("the term has another kind")
}

fn built_as_any(term: Term) -> Built {
  match term {
    :input(kind, name) => building.input_of(kind, name)
    :constant(value) => building.constant_of(value)
    :apply(operation, operands) => building.combined(operation, operands.map(built_as_any))
  }
}

fn any_grid(kind: Kind, target: [Int], edit rng: random.Rng) -> Grid {
  is_whole = rng.below(3) == 0
  dropped = if is_whole { 0 } else { rng.below(target.size + 1) / 2 }
  shape = target[dropped..].map(extent => if is_whole or rng.below(3) > 0 { extent } else { 1 })
  rarity = [4, 500][rng.below(2)]
  Grid { shape, cells: model.positions(shape).map(_ => any_value(kind, rarity, edit rng)) }
}

// Picks one of the first few types for the grid, and limits its cells to that type's range.
fn any_storage(edit grid: Grid, choices: Int, edit rng: random.Rng) -> Stored {
  match rng.below(choices) {
    0 => :u8s(limited(edit grid, 0, 255).map(u8))
    1 => :i8s(limited(edit grid, -128, 127).map(i8))
    2 => :u16s(limited(edit grid, 0, 65_535).map(u16))
    3 => :i16s(limited(edit grid, -32_768, 32_767).map(i16))
    4 => :u32s(limited(edit grid, 0, (1 << 32) - 1).map(u32))
    5 => :i32s(limited(edit grid, -(1 << 31), (1 << 31) - 1).map(i32))
    else => :wides(grid.cells.map(Int.from_value))
  }
}

fn limited(edit grid: Grid, low: Int, high: Int) -> List<Int> {
  numbers = grid.cells.map(cell => Int.from_value(cell).clamp(low, high))
  grid.cells = numbers.map(n => n.value())
  numbers
}

// Makes every input in a term come from the first grid of integers.
fn on_one_grid(term: Term) -> Term {
  only = Term.input(:integer, "integer0")
  match term {
    :input(:float, _) => :apply(:to_float, [only])
    :input(:boolean, _) => :apply(:less, [only, :constant(:integer(2))])
    :input(:integer, _) => only
    :constant(_) => term
    :apply(operation, operands) => :apply(operation, operands.map(on_one_grid))
  }
}

// A formula that reads nothing but one grid of bytes can be looked up in a table.
type Reads = any_grids | one_grid_of_bytes

type Call = whole | summary

fn check<T: Tried>(kind: Kind, shape: [Int], reads: Reads, call: Call, edit rng: random.Rng) {
  var grids = Map<Text, Grid>(), made = List<(Kind, Term)>(), inputs = Inputs()
  for each_kind in Kind.all {
    for n in 0..2 {
      grids["{each_kind.name}{n}"] = any_grid(each_kind, shape, edit rng)
    }
  }

  if reads is :one_grid_of_bytes {
    cells = model.positions(shape).map(_ => Value.integer(rng.below(400) - 130))
    grids["integer0"] = Grid { shape, cells }
  }

  var arrays = List<(Text, List<Int>, Stored)>()
  for name in grids.keys() {
    edit grid = grids.get(name) else panic("it was just listed")
    cells: Stored = match grid.cells[0] {
      :float(_) => :floats(grid.cells.map(F64.from_value))
      :boolean(_) => :booleans(grid.cells.map(Bool.from_value))
      else => any_storage(edit grid, if reads is :any_grids { 9 } else { 2 }, edit rng)
    }

    arrays.push((name, grid.shape, cells))
  }

  for (name, own, cells) in arrays { cells.set_in(edit inputs, name, own) }

  var term = any_term(kind, 1 + rng.below(4), edit made, edit rng)
  if reads is :one_grid_of_bytes { term = on_one_grid(term) }
  trace(term)
  if call is :summary {
    return check_summary<T>(term, grids, inputs, edit made, edit rng)
  }

  var values = List<Value?>(), errors = List<(Int, CellError)>()
  for cell, position in model.positions(shape) {
    value = model.value_at(term, grids, position) catch fault {
      values.push(none)
      errors.push(
        (cell, CellError { position, operation: fault.operation, problem: fault.problem })
      )
      continue
    }

    values.push(value)
  }

  formula = built<T>(term)
  blank = T.from_value(any_value(kind, 9, edit rng))
  var out = List.filled(values.size, blank)
  expect error_of(formula, inputs, shape, edit out) == errors.first()?.1

  // One bad cell would hide all of the others, so the bad ones are then left unchosen.
  guarded = choose(input<Bool>("chosen"), formula, constant(blank))
  good = values.map(value => value is not none)
  if not errors.is_empty() {
    inputs.set("chosen", shape, good)
    expect error_of(guarded, inputs, shape, edit out) is none
  }

  for cell, value in values { expect is_same(out[cell].value(), value else blank.value()) }

  // Choosing any one of them again has to bring back its own error.
  (bad, error) = rng.choice(errors) else return
  one_more = List.filled_by(good.size, cell => good[cell] or cell == bad)
  inputs.set("chosen", shape, one_more)
  expect error_of(guarded, inputs, shape, edit out) == error
}

// The filter is another formula, which may share some of this one.
fn check_summary<T: Tried>(
  term: Term,
  grids: Map<Text, Grid>,
  inputs: Inputs,
  edit made: List<(Kind, Term)>,
  edit rng: random.Rng,
) {
  filter = if rng.below(3) == 0 {
    none
  } else {
    any_term(:boolean, rng.below(3), edit made, edit rng)
  }

  trace(filter)
  condition = filter else :constant(:boolean(true))
  (own_shape, filter_shape) = (model.shape_of(term, grids), model.shape_of(condition, grids))
  shape = model.stretched(own_shape, filter_shape)
  var cells = List<T?>(), first_error: CellError? = none, is_good = List<Bool>()
  for position in model.positions(shape) {
    cell = model.kept_value_at(term, condition, grids, position) catch fault {
      Fault { operation, problem } = fault
      first_error = first_error else CellError { position, operation, problem }
      cells.push(none)
      is_good.push(false)
      continue
    }

    cells.push(cell.map(T.from_value))
    is_good.push(true)
  }

  (formula, grid) = (built<T>(term), Evaluated { shape, cells, first_error })
  if model.are_crossed(own_shape, filter_shape) {
    summary = formulas.count((copy formula).equal_to(formula), :all, built<Bool>(condition))
    expect summary.evaluate(inputs) fails InputError(_)
  } else {
    expect T.agrees(formula, filter.map(own => built<Bool>(own)), inputs, grid, edit rng)
  }

  // One bad cell would hide all of the answers, so the bad ones are then left out too.
  var masked = inputs
  masked.set("good", shape, is_good)
  stricter = formulas.both(input<Bool>("good"), built<Bool>(condition))
  expect T.agrees(formula, stricter, masked, Evaluated { ..grid, first_error: none }, edit rng)
}

fn error_of<T: Cell>(
  formula: Formula<T>,
  inputs: Inputs,
  shape: [Int],
  edit out: [T],
) -> CellError? {
  formula.evaluate_into(inputs, shape, edit out) catch CellError(error) { return error }
  none
}

fn check_any_formula(
  shape: [Int],
  edit rng: random.Rng,
  reads: Reads = :any_grids,
  call: Call = :whole,
) {
  match rng.below(5) {
    0 | 1 => check<Int>(:integer, shape, reads, call, edit rng)
    2 | 3 => check<F64>(:float, shape, reads, call, edit rng)
    else => check<Bool>(:boolean, shape, reads, call, edit rng)
  }
}

test "formulas on small arrays match the model" (seed: Int) {
  var rng = random.new(seed)
  for _ in 0..5 {
    check_any_formula(List.filled_by(rng.below(5), _ => 1 + rng.below(3)), edit rng)
  }
}

const large_shapes: List<List<Int>> = [
  [257],
  [1024],
  [3, 400],
  [400, 3],
  [2, 600],
  [7, 9, 2, 9],
  [30, 50],
]

test "formulas on several blocks match the model" (seed: Int) {
  var rng = random.new(seed)
  check_any_formula(large_shapes[rng.below(large_shapes.size)], edit rng)
}

// These are large enough for subformulas of rows and columns to be computed in advance.
const shortcut_shapes: List<List<Int>> = [[90, 92], [21, 1, 20, 20], [2800, 3]]

test "formulas on grids with shortcuts match the model" {
  var rng = random.new(each(0..40))
  check_any_formula(shortcut_shapes[rng.below(shortcut_shapes.size)], edit rng)
}

test "formulas on one grid of bytes match the model" {
  var rng = random.new(each(0..60))
  check_any_formula([8200], edit rng, :one_grid_of_bytes)
}

test "summaries of small arrays match the model" (seed: Int) {
  var rng = random.new(seed)
  for _ in 0..5 {
    shape = List.filled_by(rng.below(5), _ => 1 + rng.below(3))
    check_any_formula(shape, edit rng, call: :summary)
  }
}

test "summaries of several blocks match the model" (seed: Int) {
  var rng = random.new(seed)
  check_any_formula(large_shapes[rng.below(large_shapes.size)], edit rng, call: :summary)
}

test "summaries of several batches, with shortcuts, match the model" {
  var rng = random.new(each(0..20))
  shape = shortcut_shapes[rng.below(shortcut_shapes.size)]
  check_any_formula(shape, edit rng, each(Reads.all), :summary)
}

// In a grid, one lane's error can send the whole block down the careful path, and so hide that
// another's would have been missed. Here each is alone.
test "a float's error is noticed by itself, whichever operation it's passed to" {
  inner = each(arithmetic)
  numbers = [F64.nan(), F64.infinity(), -F64.infinity(), 0.0, 0.5, 1e308, -1e308]
  other = Term.constant(:float(each(numbers)))
  for x in numbers {
    for y in numbers {
      first = Term.apply(inner, [:constant(:float(x)), :constant(:float(y))])
      for operands in [[first, other], [other, first]] {
        for outer in arithmetic { check_one_cell<F64>(:apply(outer, operands[..])) }
        check_one_cell<Bool>(:apply(:less, operands[..]))
      }
    }
  }
}

test "a float clamp of one cell notices crossed limits, and an error in any of its operands" {
  numbers = [F64.nan(), F64.infinity(), -F64.infinity(), 0.0, -0.0, 0.5, 1e308, -1e308].map(
    x => Term.constant(:float(x))
  )

  // These include both overflows and an invalid value.
  operands = numbers
    + [(Operation.multiply, 6, 6), (:subtract, 7, 6), (:divide, 3, 3)].map(
      ((operation, a, b)) => Term.apply(operation, [numbers[a], numbers[b]])
    )

  value = each(operands)
  for low in operands {
    for high in operands { check_one_cell<F64>(:apply(:clamp, [value, low, high])) }
  }
}

test "an integer clamp of one cell matches the model, in 32 bits or 64, with any kind of limits" {
  numbers = [Int.min_value(), -(1 << 31), -1, 0, 7, (1 << 31) - 1, 1 << 31].map(
    n => Term.constant(:integer(n))
  )
  operands = numbers + numbers.map(n => Term.apply(:negate, [n]))
  value = each(operands)
  for low in operands {
    for high in operands { check_one_cell<Int>(:apply(:clamp, [value, low, high])) }
  }
}

fn check_one_cell<T: Tried>(term: Term) {
  value = model.value_at(term, Map(), []) catch fault {
    expect built<T>(term).evaluate(Inputs()) fails CellError { operation, problem, .. }
      and Fault { operation, problem } == fault
    return
  }

  expect is_same(built<T>(term).evaluate(Inputs()).cells[0].value(), value)
}
