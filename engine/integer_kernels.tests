import ./faults { Problem, no_fault }

type Answer = value(Int) | fault(Problem)

const operations: List<Operation> = [
  :add,
  :subtract,
  :multiply,
  :divide,
  :remainder,
  :minimum,
  :maximum,
  :negate,
  :absolute,
]

// Works in 128 bits, where nothing overflows.
fn exact(operation: Operation, a: Int, b: Int) -> Answer {
  if b == 0 and operation is :divide | :remainder { return :fault(:division_by_zero) }
  (x, y) = (i128(a), i128(b))
  answer = match operation {
    :add => x + y
    :subtract => x - y
    :multiply => x * y
    :divide => x / y
    :remainder => x % y
    :minimum => min(x, y)
    :maximum => max(x, y)
    :negate => -x
    :absolute => max(x, -x)
    else => panic("not in `operations`")
  }

  if Int.of(answer) is some(n) { :value(n) } else { :fault(:overflow) }
}

fn answers(operation: Operation, a: Lanes<Int>, b: Lanes<Int>, size: Size) -> List<Answer> {
  var values = List.filled(size, 0), found = List.filled(size, no_fault)
  if compute(operation, a, b, edit values) { _ = find_faults(operation, a, b, edit found) }
  List.filled_by(size, i => if found[i] == no_fault {
    :value(values[i])
  } else {
    :fault(faults.decode(found[i]).1)
  })
}

// The numbers on each side of every limit that a kernel has.
fn edges() -> List<Int> {
  var numbers: List<Int> = [
    0,
    3,
    -7,
    3_037_000_499,
    3_037_000_500,
    Int.min_value(),
    Int.min_value() + 1,
    Int.max_value(),
  ]
  for bits in [0, 31, 32, 48, 50, 51, 53, 62] {
    for n in (1 << bits) - 1..=(1 << bits) + 1 { numbers.extend([n, -n]) }
  }

  numbers
}

test "every pair of edge values gives the exact answer, or its fault" {
  operation = each(operations)
  numbers = edges()
  for a in numbers {
    for b in numbers {
      expect answers(operation, :many([a]), :many([b]), 1) == [exact(operation, a, b)]
      expect answers(operation, :one(a), :one(b), 1) == [exact(operation, a, b)]
    }
  }
}

test "a lane's answer doesn't depend on its neighbors" {
  operation = each(operations)
  numbers = edges()
  for n in numbers {
    expect answers(operation, :many(numbers), :one(n), numbers.size)
      == numbers.map(a => exact(operation, a, n))
    expect answers(operation, :one(n), :many(numbers), numbers.size)
      == numbers.map(b => exact(operation, n, b))
  }
}

type Narrow = Int where -(1 << 50) <= it < 1 << 50

test "dividing by floats is exact on each side of a multiple" (
  near: Narrow,
  divisor: Narrow,
  shift: u8,
) {
  b = Int(divisor) >> (shift % 50)
  multiple = if b == 0 { 0 } else { near - near % b }
  for a in multiple - 1..=multiple + 1 {
    for operation in [Operation.divide, :remainder] {
      expect answers(operation, :many([a]), :many([b]), 1) == [exact(operation, a, b)]
    }
  }
}

test "dividing by one number is exact on each side of a multiple, at any size" (
  near: Int,
  divisor: Int,
  shifts: (u8, u8),
) {
  b = divisor >> (shifts.0 % 64)
  start = near >> (shifts.1 % 64)
  multiple = if b == 0 or b == -1 { start } else { start - start % b }
  for a in [multiple.saturating_sub(1), multiple, multiple.saturating_add(1), start] {
    for operation in [Operation.divide, :remainder] {
      expect answers(operation, :many([a]), :one(b), 1) == [exact(operation, a, b)]
    }
  }
}
