// A plain evaluation, one cell at a time, which only looks at the chosen side of a condition. It's
// written from the README, and calls nothing in the package.

import formulas { Kind, Operation, Problem }
import ./values { Value }

pub type Term = input(Kind, Text) | constant(Value) | apply(Operation, List<Term>)

pub data Grid { shape: List<Int>, cells: List<Value> }
pub data Fault { operation: Operation, problem: Problem }

pub fn value_at(term: Term, grids: Map<Text, Grid>, position: [Int]) -> Value fails Fault {
  match term {
    :constant(value) => value
    :input(_, name) => {
      grid = grids.get(name) else panic("no grid is named {name}")
      var place = 0
      for axis, extent in grid.shape {
        index = position[position.size - grid.shape.size + axis]
        place = place * extent + if extent == 1 { 0 } else { index }
      }

      grid.cells[place]
    }
    :apply(:choose, operands) => {
      holds = value_at(operands[0], grids, position) == :boolean(true)
      value_at(operands[if holds { 1 } else { 2 }], grids, position)
    }
    :apply(:clamp, operands) => {
      values = operands.map(operand => value_at(operand, grids, position))
      match values {
        [:integer(n), :integer(low), :integer(high)] if not low > high =>
          :integer(min(max(n, low), high))
        [:float(x), :float(low), :float(high)] if not low > high => :float(min(max(x, low), high))
        else => fail Fault { operation: :clamp, problem: :invalid_value }
      }
    }
    :apply(operation, operands) => {
      a = value_at(operands[0], grids, position)
      b = if operands.size > 1 { value_at(operands[1], grids, position) } else { a }
      match (a, b) {
        (:integer(x), :integer(y)) => on_integers(operation, x, y)
        (:float(x), :float(y)) => on_floats(operation, x, y)
        (:boolean(x), :boolean(y)) => compare(operation, x, y)
        else => panic("the operands have different kinds")
      }
    }
  }
}

// Returns none where the filter is false, without looking at the formula.
pub fn kept_value_at(term: Term, filter: Term, grids: Map<Text, Grid>, position: [Int]) -> Value?
    fails Fault {
  if value_at(filter, grids, position) == :boolean(false) { return none }
  value_at(term, grids, position)
}

// The shape that all of a term's inputs stretch to.
pub fn shape_of(term: Term, grids: Map<Text, Grid>) -> List<Int> {
  match term {
    :constant(_) => []
    :input(_, name) => (grids.get(name) else panic("no grid is named {name}")).shape
    :apply(_, operands) => {
      var shape = List<Int>()
      for operand in operands { shape = stretched(shape, shape_of(operand, grids)) }
      shape
    }
  }
}

// For shapes that fit each other, and have a cell.
pub fn stretched(a: [Int], b: [Int]) -> List<Int> {
  List
    .filled_by(max(a.size, b.size), back => {
      max(a.get(a.size - 1 - back) else 1, b.get(b.size - 1 - back) else 1)
    })
    .reversed()
}

// Whether the grid of a formula and its filter is larger than either, so both would be repeated.
// The shapes have to fit each other, and have a cell.
pub fn are_crossed(formula: [Int], filter: [Int]) -> Bool {
  cell_count(stretched(formula, filter)) > max(cell_count(formula), cell_count(filter))
}

fn cell_count(shape: [Int]) -> Int {
  var count = 1
  for extent in shape { count *= extent }
  count
}

fn on_integers(operation: Operation, x: Int, y: Int) -> Value fails Fault {
  if y == 0 and operation is :divide | :remainder {
    fail Fault { operation, problem: :division_by_zero }
  }

  exact: i128 = match operation {
    :add => i128(x) + y
    :subtract => i128(x) - y
    :multiply => i128(x) * y
    :divide => i128(x) / y
    :remainder => i128(x) % y
    :minimum => min(x, y)
    :maximum => max(x, y)
    :negate => -i128(x)
    :absolute => max(i128(x), -i128(x))
    :to_float => return :float(F64(x))
    else => return compare(operation, x, y)
  }

  :integer(Int.of(exact) else fail Fault { operation, problem: :overflow })
}

fn on_floats(operation: Operation, x: F64, y: F64) -> Value fails Fault {
  answer = match operation {
    :add => x + y
    :subtract => x - y
    :multiply => x * y
    :divide => x / y
    :remainder => x % y
    :minimum => min(x, y)
    :maximum => max(x, y)
    :negate => -x
    :absolute => x.abs()
    :square_root => x.sqrt()
    :to_integer => {
      if x.is_nan() { fail Fault { operation, problem: :invalid_value } }
      return :integer(x.trunc().to_int() else fail Fault { operation, problem: :overflow })
    }
    else => return compare(operation, x, y)
  }

  if answer.is_nan() and not x.is_nan() and not y.is_nan() {
    fail Fault { operation, problem: :invalid_value }
  }

  if not answer.is_finite() and x.is_finite() and y.is_finite() {
    by_zero = operation is :divide and y == 0.0
    fail Fault { operation, problem: if by_zero { :division_by_zero } else { :overflow } }
  }

  :float(answer)
}

fn compare<T: Ordered>(operation: Operation, x: T, y: T) -> Value {
  :boolean(match operation {
    :less => x < y
    :at_most => x <= y
    :greater => x > y
    :at_least => x >= y
    :equal => x == y
    :not_equal => x != y
    else => panic("{operation} isn't a comparison")
  })
}

// Every position in a shape, in row-major order.
pub fn positions(shape: [Int]) -> List<List<Int>> {
  var all: List<List<Int>> = [[]]
  for extent in shape {
    all = all.flat_map(start => List.filled_by(extent, i => start + [i]))
  }

  all
}
