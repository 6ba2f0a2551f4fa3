// Which shapes fit together. A shape lists the extent of each axis, outermost first. Shapes are
// lined up at their last axes, and an axis that's missing or has an extent of 1 can stretch.

// The extent of the axis that's `back` places before the last one.
pub fn extent(shape: [Int], back: Size) -> Int {
  if back < shape.size { shape[shape.size - 1 - back] } else { 1 }
}

// Returns none if an extent is negative, or if the count is too large to be a size.
pub fn cell_count(shape: [Int]) -> Size? {
  claim if result is some(count) { has_cells(shape, count) } else { not is_countable(shape) }

  if shape.any(n => n < 0) { return none }
  if shape.has(0) { return 0 }

  var count = 1
  for axis, n in shape {
    invariant count == product(shape[..axis])

    proof product_grows(shape, axis + 1)
    count = try count.checked_mul(n)
  }

  Size.of(count)
}

pub fn stretches_to(shape: [Int], target: [Int]) -> Bool {
  claim result == can_stretch(shape, target)

  shape.size <= target.size
    and shape.size.all_below(
      back => extent(shape, back) is 1 or extent(shape, back) == extent(target, back)
    )
}

// Returns the smallest shape that both stretch to, if there is one.
pub fn combine(a: [Int], b: [Int]) -> List<Int>? {
  claim (result is none) == clash(a, b)
  claim if result is some(shape) { can_stretch(a, shape) and can_stretch(b, shape) }
  claim every target: List<Int> {
    if can_stretch(a, target) and can_stretch(b, target) {
      result is some(shape) and can_stretch(shape, target)
    }
  }

  rank = max(a.size, b.size)
  shape = List.filled_by(rank, axis => {
    back = rank - 1 - axis
    if extent(a, back) == 1 { extent(b, back) } else { extent(a, back) }
  })

  if stretches_to(b, shape) { shape } else { none }
}

// Whether each would stretch along some axis of the other, as a row and a column do.
pub fn are_crossed(a: [Int], b: [Int]) -> Bool {
  claim result == (is_repeated(a, b) and is_repeated(b, a))

  stretches_along(a, b) and stretches_along(b, a)
}

fn stretches_along(a: [Int], b: [Int]) -> Bool {
  claim result == is_repeated(a, b)

  not b.size.all_below(back => extent(a, back) != 1 or extent(b, back) == 1)
}

// Turns a cell's place in row-major order into an index for each axis.
pub fn position(shape: [Int], cell: Size) -> List<Int> {
  var indexes = List.filled(shape.size, 0), rest: Int = cell
  for axis, n in reverse shape {
    indexes[axis] = rest % n
    rest /= n
  }

  indexes
}

pub spec fn can_stretch(shape: [Int], target: [Int]) -> Bool {
  shape.size <= target.size
    and every axis, n in shape { n == 1 or n == target[target.size - shape.size + axis] }
}

// Whether `a` has to be repeated along some axis to line up with `b`. A missing axis counts as 1.
pub spec fn is_repeated(a: [Int], b: [Int]) -> Bool {
  any back in 1..=b.size {
    b[b.size - back] != 1 and (back > a.size or a[a.size - back] == 1)
  }
}

// Whether two axes that line up have different extents, neither of which is 1.
spec fn clash(a: [Int], b: [Int]) -> Bool {
  any back in 1..=min(a.size, b.size) {
    a[a.size - back] != 1 and b[b.size - back] != 1 and a[a.size - back] != b[b.size - back]
  }
}

pub spec fn is_countable(shape: [Int]) -> Bool {
  (every n in shape { n >= 0 }) and product(shape) <= 1 << 56
}

pub spec fn has_cells(shape: [Int], count: Int) -> Bool {
  is_countable(shape) and product(shape) == count
}

pub spec fn product(shape: [Int]) -> Int {
  claim if shape.has(0) { result == 0 }
  claim if every n in shape { n >= 1 } { result >= 1 }

  last = shape.last() else return 1
  product(shape[..shape.size - 1]) * last
}

proof fn product_grows(shape: [Int], count: Int) {
  require 0 <= count <= shape.size, every n in shape { n >= 1 }
  claim product(shape[..count]) <= product(shape)

  if count < shape.size { product_grows(shape[..shape.size - 1], count) }
}
