// The arithmetic of a list of axes, which goes from the innermost outward.

part of stretch

// Which of the array's cells a stretched cell is read from.
spec fn place(axes: [Axis], cell: Int) -> Int {
  inner = axes.first() else return 0
  cell % inner.extent * inner.stride + place(axes[1..], cell / inner.extent)
}

// How many stretched cells the axes have.
spec fn span(axes: [Axis]) -> Int {
  claim result >= 1

  inner = axes.first() else return 1
  inner.extent * span(axes[1..])
}

// Whether these are what `locate` should give for the cell.
spec fn is_at(axes: [Axis], cell: Int, from: Int, column: Int, rows_left: Int) -> Bool {
  opaque

  axes.size >= 2
    and from == place(axes[1..], cell / axes[0].extent)
    and column == cell % axes[0].extent
    and rows_left == axes[1].extent - cell / axes[0].extent % axes[1].extent
}

proof fn next_row(axes: [Axis], cell: Int, from: Int, column: Int, rows_left: Int) {
  require cell >= 0, axes.size >= 2, is_at(axes, cell, from, column, rows_left)
  claim 0 <= column < axes[0].extent
  claim if rows_left > 1 {
    is_at(axes, cell + axes[0].extent - column, from + axes[1].stride, 0, rows_left - 1)
  }
}

proof fn places_repeat(axes: [Axis], cell: Int, turns: Int) {
  require cell >= 0, turns >= 0
  claim place(axes, cell + turns * span(axes)) == place(axes, cell)

  if axes.first() is some(inner) {
    row = cell / inner.extent
    division_is_unique(
      cell + turns * span(axes),
      inner.extent,
      row + turns * span(axes[1..]),
      cell % inner.extent,
    )
    places_repeat(axes[1..], row, turns)
  }
}

proof fn outermost_axis(axes: [Axis], outer: Axis, cell: Int) {
  require cell >= 0
  claim span(axes + [outer]) == span(axes) * outer.extent
  claim place(axes + [outer], cell)
    == place(axes, cell) + cell / span(axes) % outer.extent * outer.stride

  if axes.first() is some(inner) {
    outermost_axis(axes[1..], outer, cell / inner.extent)
    dividing_twice(cell, inner.extent, span(axes[1..]))
  }
}

// If `outer` carries on where the last axis ends, the two can be one axis.
proof fn joining_axes(axes: [Axis], outer: Axis, joined: [Axis], cell: Int) {
  require cell >= 0, axes.size > 0, joined.size == axes.size

  spec last = axes.size - 1

  require joined[..last] == axes[..last], joined[last].stride == axes[last].stride
  require joined[last].extent == axes[last].extent * outer.extent
  require outer.stride == axes[last].stride * axes[last].extent

  claim span(joined) == span(axes) * outer.extent
  claim place(joined, cell) == place(axes, cell) + cell / span(axes) % outer.extent * outer.stride

  prove axes == axes[..last] + [axes[last]] and joined == axes[..last] + [joined[last]]
  outermost_axis(axes[..last], axes[last], cell)
  outermost_axis(axes[..last], joined[last], cell)
  dividing_twice(cell, span(axes[..last]), axes[last].extent)
  dividing_twice(cell / span(axes[..last]), axes[last].extent, outer.extent)
}

proof fn dividing_twice(n: Int, a: Int, b: Int) {
  require n >= 0, a > 0, b > 0
  claim n / (a * b) == n / a / b and n % (a * b) == n % a + n / a % b * a
}
