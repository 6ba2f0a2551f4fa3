// Compares long random formulas, and their summaries, with a plain evaluation on real vectors and
// threads. The generated tests run a lane at a time, and are too slow for grids that have several
// chunks or a large table.
//
// It takes a first seed and a count, for a longer search.

import formulas { Cell, CellError, Destination, Formula, Inputs, Kind, Operation }
import random { Rng }
import ./helpers/building { Built, Stored, arithmetic, comparisons }
import ./models/summary_model { Checked, Evaluated }
import ./models/values { Value, is_same }

// An input has the index of a grid, and an operand is the index of an earlier node.
type Action = input(Size) | constant(Value) | apply(Operation, List<Size>)
data Node { kind: Kind, action: Action }

data Grid { kind: Kind, shape: List<Int>, cells: Stored }

// Numbers of any width up to `bits`, which are often next to a power of two.
fn any_integer(bits: Int, edit rng: Rng) -> Int {
  width = if rng.below(2) == 0 { bits } else { rng.below(bits + 1) }
  if rng.below(4) > 0 { return Int.wrap(rng.next()) >> (63 - width) }

  near = (1 <<% width) +% (rng.below(3) - 1)
  if rng.below(2) == 0 { near } else { 0 -% near }
}

const widths = [1, 3, 3, 7, 10, 15, 16, 30, 31, 32, 48, 50, 51, 62, 63]
const odd_floats = [F64.nan(), F64.infinity(), -F64.infinity(), -0.0, 1e308, -1e200, 5e-324]

fn any_float(bits: Int, rarity: Int, edit rng: Rng) -> F64 {
  if rng.below(rarity) == 0 { return pick(odd_floats, edit rng) }
  F64(any_integer(bits, edit rng)) / pick([1.0, 1.0, 2.0, 7.0], edit rng)
}

fn pick<T: Copy>(choices: [T], edit rng: Rng) -> T { choices[rng.below(choices.size)] }

fn count_of(shape: [Int]) -> Int {
  var count = 1
  for extent in shape { count *= extent }
  count
}

fn any_grid(kind: Kind, target: [Int], edit rng: Rng) -> Grid {
  shape = if rng.below(2) == 0 {
    copy target
  } else {
    target[rng.below(target.size + 1) / 2..].map(n => if rng.below(2) == 0 { n } else { 1 })
  }

  (count, bits) = (count_of(shape), pick(widths, edit rng))
  cells: Stored = match kind {
    :integer => stored_as(List.filled_by(count, _ => any_integer(bits, edit rng)), rng.below(9))
    :float => {
      rarity = pick([5, 300, 1 << 30], edit rng)
      all = List.filled_by(count, _ => any_float(bits, rarity, edit rng))
      if rng.below(2) == 0 { :floats(all) } else { :f32s(all.map(F32)) }
    }
    :boolean => :booleans(List.filled_by(count, _ => rng.below(bits + 1) > 0))
  }

  Grid { kind, shape, cells }
}

fn stored_as(take all: List<Int>, choice: Int) -> Stored {
  match choice {
    0 => :u8s(all.map(u8.wrap))
    1 => :i8s(all.map(i8.wrap))
    2 => :u16s(all.map(u16.wrap))
    3 => :i16s(all.map(i16.wrap))
    4 => :u32s(all.map(u32.wrap))
    5 => :i32s(all.map(i32.wrap))
    else => :wides(all)
  }
}

fn Grid.value_at(self, position: [Int]) -> Value {
  var at = 0
  for axis, extent in @shape {
    at = at * extent + position[position.size - @shape.size + axis] % extent
  }

  match @cells {
    :wides(all) => :integer(all[at])
    :u8s(all) => :integer(all[at])
    :i8s(all) => :integer(all[at])
    :u16s(all) => :integer(all[at])
    :i16s(all) => :integer(all[at])
    :u32s(all) => :integer(all[at])
    :i32s(all) => :integer(all[at])
    :floats(all) => :float(all[at])
    :f32s(all) => :float(all[at])
    :booleans(all) => :boolean(all[at])
  }
}

fn inputs_of(grids: [Grid]) -> Inputs {
  var inputs = Inputs()
  for at, grid in grids { grid.cells.set_in(edit inputs, "{at}", grid.shape) }
  inputs
}

type Draft { nodes: List<Node>, rng: Rng }

fn Draft.add(edit self, kind: Kind, take action: Action) -> Size {
  @nodes.push(Node { kind, action })
  @nodes.size - 1
}

// It's usually a recent node, so that formulas are deep and share a lot.
fn Draft.operand(edit self, kind: Kind) -> Size {
  if @rng.below(4) > 0 {
    for at, node in reverse @nodes {
      if node.kind == kind and @rng.below(2) == 0 { return at }
    }
  }

  bits = pick(widths, edit @rng)
  @add(kind, :constant(match kind {
    :integer => :integer(any_integer(bits, edit @rng))
    :float => :float(any_float(bits, 12, edit @rng))
    :boolean => :boolean(@rng.below(2) == 0)
  }))
}

fn Draft.grow(edit self, kind: Kind) {
  other = pick(Kind.all, edit @rng)
  (operation, kinds): (Operation, List<Kind>) = match (kind, @rng.below(13)) {
    (_, 0 | 1) => (:choose, [:boolean, kind, kind])
    (:boolean, _) =>
      (comparisons[@rng.below(if other is :boolean { 2 } else { 6 })], [other, other])
    (_, 2) => (pick([Operation.negate, :absolute], edit @rng), [kind])
    (:integer, 3) => (:to_integer, [:float])
    (:integer, 4) => return @add_tested_division()
    (:float, 3 | 4) => (:to_float, [:integer])
    (:float, 5) => (:square_root, [:float])
    (_, 6) => (:clamp, [kind, kind, kind])
    else => (pick(arithmetic, edit @rng), [kind, kind])
  }

  operands = kinds.map(wanted => @operand(wanted))
  _ = @add(kind, :apply(operation, operands))
}

// The test of the divisor may or may not rule out 0.
fn Draft.add_tested_division(edit self) {
  (dividend, divisor, other) = (@operand(:integer), @operand(:integer), @operand(:integer))
  operation = pick([Operation.divide, :remainder], edit @rng)
  var sides: List<Size> = [@add(:integer, :apply(operation, [dividend, divisor])), other]
  number = @rng.below(3) - 1
  var tested: List<Size> = [divisor, @add(:integer, :constant(:integer(number)))]
  @rng.shuffle(edit sides)
  @rng.shuffle(edit tested)
  comparison = pick(comparisons, edit @rng)
  condition = @add(:boolean, :apply(comparison, tested))
  _ = @add(:integer, :apply(:choose, [condition] + sides))
}

// A fault is a value here, so each node of a cell is worked out once.
fn plain_value(nodes: [Node], grids: [Grid], position: [Int], edit values: [Value]) -> Value {
  for at, node in nodes {
    values[at] = match node.action {
      :input(grid) => grids[grid].value_at(position)
      :constant(value) => value
      :apply(:choose, operands) => match values[operands[0]] {
        :boolean(holds) => values[operands[if holds { 1 } else { 2 }]]
        else => values[operands[0]]
      }
      :apply(:clamp, operands) =>
        clamped(values[operands[0]], values[operands[1]], values[operands[2]])
      :apply(operation, operands) =>
        applied(operation, values[operands[0]], values[operands[operands.size - 1]])
    }
  }

  values[nodes.size - 1]
}

fn clamped(value: Value, low: Value, high: Value) -> Value {
  limited = applied(:minimum, applied(:maximum, value, low), high)
  is_crossed = applied(:greater, low, high) == :boolean(true)
  if is_crossed and limited is not :fault(_, _) { :fault(:clamp, :invalid_value) } else { limited }
}

fn applied(operation: Operation, a: Value, b: Value) -> Value {
  match (a, b) {
    (:fault(_, _), _) => a
    (_, :fault(_, _)) => b
    (:integer(x), :integer(y)) => on_integers(operation, x, y)
    (:float(x), :float(y)) => on_floats(operation, x, y)
    (:boolean(x), :boolean(y)) => compared(operation, x, y)
    else => panic("the operands have different kinds")
  }
}

fn on_integers(operation: Operation, x: Int, y: Int) -> Value {
  if y == 0 and operation is :divide | :remainder { return :fault(operation, :division_by_zero) }
  answer: Int? = match operation {
    :add => x.checked_add(y)
    :subtract => x.checked_sub(y)
    :multiply => x.checked_mul(y)
    :divide => x.checked_div(y)
    :remainder => x % y
    :minimum => min(x, y)
    :maximum => max(x, y)
    :negate => x.checked_mul(-1)
    :absolute => x.checked_mul(x.sign())
    :to_float => return :float(F64(x))
    else => return compared(operation, x, y)
  }

  if answer is some(n) { :integer(n) } else { :fault(operation, :overflow) }
}

fn on_floats(operation: Operation, x: F64, y: F64) -> Value {
  answer = match operation {
    :add => x + y
    :subtract => x - y
    :multiply => x * y
    :divide => x / y
    :remainder => x % y
    :minimum => min(x, y)
    :maximum => max(x, y)
    :negate => -x
    :absolute => x.abs()
    :square_root => x.sqrt()
    :to_integer if x.is_nan() => return :fault(operation, :invalid_value)
    :to_integer => return :integer(x.trunc().to_int() else return :fault(operation, :overflow))
    else => return compared(operation, x, y)
  }

  if answer.is_nan() and not x.is_nan() and not y.is_nan() {
    :fault(operation, :invalid_value)
  } else if not answer.is_finite() and x.is_finite() and y.is_finite() {
    :fault(operation, if operation is :divide and y == 0.0 { :division_by_zero } else { :overflow })
  } else {
    :float(answer)
  }
}

fn compared<T: Ordered>(operation: Operation, x: T, y: T) -> Value {
  :boolean(match operation {
    :less => x < y
    :at_most => x <= y
    :greater => x > y
    :at_least => x >= y
    :equal => x == y
    :not_equal => x != y
    else => panic("{operation} isn't a comparison")
  })
}

fn built(nodes: [Node]) -> Built {
  var made = List<Built>()
  for node in nodes {
    made.push(match node.action {
      :input(at) => building.input_of(node.kind, "{at}")
      :constant(value) => building.constant_of(value)
      :apply(operation, operands) => building.combined(operation, operands.map(at => made[at]))
    })
  }

  made[made.size - 1]
}

fn position_of(shape: [Int], cell: Int) -> List<Int> {
  List.filled_by(shape.size, axis => cell / count_of(shape[axis + 1..]) % shape[axis])
}

// Whether the package gives these cells, or else the error of the first that's a fault.
fn gives<T: Cell, Out: Destination of T.Value>(
  formula: Formula<T>,
  inputs: Inputs,
  shape: [Int],
  expected: [Value],
  blank: Out,
  value_of: fn(Out) -> Value,
) -> Bool {
  var out = List.filled(expected.size, blank)
  formula.evaluate_into(inputs, shape, edit out) catch CellError(error) {
    first = expected.find_where(value => value is :fault(_, _)) else return false
    return expected[first] == :fault(error.operation, error.problem)
      and error.position == position_of(shape, first)
  }

  out.size.all_below(at => is_same(value_of(out[at]), expected[at]))
}

// One bad cell would hide the others. So the bad ones are then left unchosen, and one is put back.
// `blank` is the same number as `unchosen`, in the output's type.
fn agrees<T: Cell, Out: Destination of T.Value>(
  formula: Formula<T>,
  grids: [Grid],
  shape: [Int],
  plain: [Value],
  unchosen: T,
  blank: Out,
  value_of: fn(Out) -> Value,
) -> Bool {
  if not gives(formula, inputs_of(grids), shape, plain, blank, value_of) { return false }
  last_bad = plain.find_last_where(value => value is :fault(_, _)) else return true

  masked = formulas.choose(formulas.input<Bool>("chosen"), formula, formulas.constant(unchosen))
  [-1, last_bad].all(kept => {
    chosen = List.filled_by(plain.size, at => at == kept or plain[at] is not :fault(_, _))
    expected =
      List.filled_by(plain.size, at => if chosen[at] { plain[at] } else { value_of(blank) })
    var inputs = inputs_of(grids)
    inputs.set("chosen", shape, chosen)
    gives(masked, inputs, shape, expected, blank, value_of)
  })
}

fn agrees_in_compact_output(
  formula: Formula<Int>,
  grids: [Grid],
  shape: [Int],
  plain: [Value],
  edit rng: Rng,
) -> Bool {
  match rng.below(6) {
    0 => agrees(formula, grids, shape, stored(plain, u8.of), 7, u8(7), n => :integer(n))
    1 => agrees(formula, grids, shape, stored(plain, i8.of), 7, i8(7), n => :integer(n))
    2 => agrees(formula, grids, shape, stored(plain, u16.of), 7, u16(7), n => :integer(n))
    3 => agrees(formula, grids, shape, stored(plain, i16.of), 7, i16(7), n => :integer(n))
    4 => agrees(formula, grids, shape, stored(plain, u32.of), 7, u32(7), n => :integer(n))
    else => agrees(formula, grids, shape, stored(plain, i32.of), 7, i32(7), n => :integer(n))
  }
}

// An answer that doesn't fit the output is a fault too.
fn stored<Out: Plain>(plain: [Value], fitted: fn(Int) -> Out?) -> List<Value> {
  plain.map(value => {
    if value is :integer(n) and fitted(n) is none { Value.fault(:store, :overflow) } else { value }
  })
}

// It's summarized with a filter that may keep some bad cells, with one that keeps none of them, and
// with no filter if its inputs fill the grid. `cell_of` gives none for a fault.
fn summaries_agree<T: Checked>(
  formula: Formula<T>,
  grids: [Grid],
  shape: [Int],
  plain: [Value],
  cell_of: fn(Value) -> T?,
  edit rng: Rng,
) -> Bool {
  (all, rarity) = (List.filled(plain.size, true), pick([2, 2, 50], edit rng))
  some_kept = plain.map(_ => rng.below(rarity) == 0)
  good_kept = plain.map(value => value is not :fault(_, _) and rng.below(rarity) > 0)
  for at, kept in [all, some_kept, good_kept] {
    var inputs = inputs_of(grids), first_error: CellError? = none
    inputs.set("kept", shape, kept)
    if at == 0 and formula.plan(inputs).shape != shape { continue }

    cells = List.filled_by(plain.size, cell => if kept[cell] { cell_of(plain[cell]) } else { none })
    for cell, value in plain {
      if kept[cell] and value is :fault(operation, problem) {
        first_error = CellError { position: position_of(shape, cell), operation, problem }
        break
      }
    }

    grid = Evaluated { shape: copy shape, cells, first_error }
    filter = if at == 0 { none } else { formulas.input<Bool>("kept") }
    if not T.agrees(formula, filter, inputs, grid, edit rng) { return false }
  }

  true
}

// Most are small. The others have shortcuts, several chunks, or room for a table of 16-bit keys.
fn any_shape(edit rng: Rng) -> List<Int> {
  most = match rng.below(100) {
    0 => 1_200_000
    1..=5 => 200_000
    6..=35 => 20_000
    else => 1500
  }

  var shape = List<Int>(), room = most
  for _ in 0..rng.below(5) {
    extent = min(room, pick([1, 2, 3, 7, 63, 64, 65, 100, 1023, 1025, 40_000], edit rng))
    shape.push(extent)
    room /= extent
  }

  shape.push(room - rng.below(room / 2 + 1) / 2)
  rng.shuffle(edit shape)
  shape
}

fn check(seed: Int) {
  var rng = random.new(seed)
  shape = any_shape(edit rng)
  grids = List.filled_by(pick([1, 1, 2, 4, 7], edit rng), at => {
    any_grid(if at == 0 { :integer } else { pick(Kind.all, edit rng) }, shape, edit rng)
  })

  steps = 1 + rng.below(pick([3, 10, 30, if count_of(shape) > 1500 { 30 } else { 400 }], edit rng))
  kinds = Kind.all[..1 + rng.below(3)]
  var draft = Draft { nodes: [], rng }
  for at, grid in grids { _ = draft.add(grid.kind, :input(at)) }
  for _ in 0..steps { draft.grow(pick(kinds, edit draft.rng)) }

  var values = List.filled(draft.nodes.size, Value.integer(0)), position = shape.map(_ => 0)
  plain = List.filled_by(count_of(shape), _ => {
    value = plain_value(draft.nodes, grids, position, edit values)
    for axis, extent in reverse shape {
      position[axis] = (position[axis] + 1) % extent
      if position[axis] > 0 { break }
    }

    value
  })

  is_right = match built(draft.nodes) {
    :integer(formula) => agrees(formula, grids, shape, plain, -7, -7, n => :integer(n))
      and agrees_in_compact_output(formula, grids, shape, plain, edit draft.rng)
      and summaries_agree(formula, grids, shape, plain, Value.as_integer, edit draft.rng)
    :float(formula) => agrees(formula, grids, shape, plain, -7.5, -7.5, x => :float(x))
      and summaries_agree(formula, grids, shape, plain, Value.as_float, edit draft.rng)
    :boolean(formula) => agrees(formula, grids, shape, plain, true, true, holds => :boolean(holds))
      and summaries_agree(formula, grids, shape, plain, Value.as_boolean, edit draft.rng)
  }

  if not is_right { panic("seed {seed} is wrong, on {shape}: {draft.nodes}") }
}

fn main() {
  numbers = Env.args().map(arg => arg.to_int() else panic("expected a first seed and a count"))
  (first, count) = if numbers is [first_seed, seeds] { (first_seed, seeds) } else { (0, 2000) }
  for seed in first..first + count { check(seed) }
}
