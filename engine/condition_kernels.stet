// Comparisons and choices on a block.

import cpu/simd512
import ./graph { Operation }
import ./lanes { Lanes, combine_at, map, zip }

pub fn is_comparison(operation: Operation) -> Bool {
  operation is :less | :at_most | :greater | :at_least | :equal | :not_equal
}

pub simd fn compare<T: Plain + Ordered>(
  operation: Operation,
  a: Lanes<T>,
  b: Lanes<T>,
  edit out: [Bool],
) {
  simd512.enable()

  (x, y) = if operation is :greater | :at_least { (b, a) } else { (a, b) }
  match operation {
    :less | :greater => zip(x, y, edit out, (p, q) => p < q)
    :at_most | :at_least => zip(x, y, edit out, (p, q) => p <= q)
    :equal => zip(x, y, edit out, (p, q) => p == q)
    :not_equal => zip(x, y, edit out, (p, q) => p != q)
    else => panic("{operation} isn't a comparison")
  }
}

pub simd fn choose<T: Plain>(condition: Lanes<Bool>, yes: Lanes<T>, no: Lanes<T>, edit out: [T]) {
  simd512.enable()

  match condition {
    :many(values) => {
      tests = values[..out.size]
      _ = combine_at(yes, no, edit out, (i, a, b) => (if tests[i] { a } else { b }, 0))
    }
    :one(test) => map(if test { yes } else { no }, edit out, x => x)
  }
}
