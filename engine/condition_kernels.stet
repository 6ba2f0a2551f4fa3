// Comparisons and choices on a block.

import cpu/simd512
import ./faults { no_fault }
import ./graph { Operation }
import ./lanes { Lanes, combine, select }

pub fn is_comparison(operation: Operation) -> Bool {
  operation is :less | :at_most | :greater | :at_least | :equal | :not_equal
}

pub simd fn compare<T: Number>(operation: Operation, a: Lanes<T>, b: Lanes<T>, edit out: [Int]) {
  simd512.enable()

  (x, y) = if operation is :greater | :at_least { (b, a) } else { (a, b) }
  _ = match operation {
    :less | :greater => combine(x, y, edit out, (p, q) => (Int(p < q), 0))
    :at_most | :at_least => combine(x, y, edit out, (p, q) => (Int(p <= q), 0))
    :equal => combine(x, y, edit out, (p, q) => (Int(p == q), 0))
    :not_equal => combine(x, y, edit out, (p, q) => (Int(p != q), 0))
    else => panic("{operation} isn't a comparison")
  }
}

pub simd fn choose<T: Plain>(condition: Lanes<Int>, yes: Lanes<T>, no: Lanes<T>, edit out: [T]) {
  simd512.enable()

  _ = select(condition, yes, no, edit out, _ => 0)
}

// Keeps the faults of the chosen side only, and returns whether there are any.
pub simd fn choose_faults(
  condition: Lanes<Int>,
  yes: Lanes<Int>,
  no: Lanes<Int>,
  edit out: [Int],
) -> Bool {
  simd512.enable()

  select(condition, yes, no, edit out, fault => fault) != no_fault
}
