// A minimum or maximum of integers is one of its group's cells, and no other cell beats it. These
// aren't claims on the methods, since floats share their code.

part of totals

// Whether `a` is at least as good as `b`.
spec fn Extremes.prefers(self, a: Int, b: Int) -> Bool {
  if @is_maximum { a >= b } else { a <= b }
}

fn extremes_begin_below_any_cell(edit extremes: Extremes<Int>, group_count: Size) {
  claim extremes.best.size == group_count
  claim every best in extremes.best {
    every cell: Int {
      if integers.fits(cell) { extremes.prefers(cell, best) }
    }
  }

  extremes.reset(group_count)
}

fn extremes_take_one_cell_each(edit extremes: Extremes<Int>, first: Size, cells: [Int]) {
  claim extremes.best.size == old extremes.best.size and every at, best in extremes.best {
    earlier = (old extremes.best)[at]
    best
      == if cells.get(at - first) is some(cell) and extremes.prefers(cell, earlier) {
        cell
      } else {
        earlier
      }
  }

  extremes.add_each(first, cells)
}

fn an_extreme_takes_all_cells(edit extremes: Extremes<Int>, group: Size, cells: [Int]) {
  claim extremes.best.size == old extremes.best.size and every at, best in extremes.best {
    earlier = (old extremes.best)[at]
    (best == earlier or (at == group and cells.has(best)))
      and extremes.prefers(best, earlier)
      and (at != group or every cell in cells { extremes.prefers(best, cell) })
  }

  extremes.add_all(group, cells)
}

fn a_cell_that_is_left_out_never_wins(extremes: Extremes<Int>, kept: [Bool], edit cells: [Int]) {
  claim every at, cell in cells {
    if kept[at] {
      cell == (old cells)[at]
    } else {
      every other: Int {
        if integers.fits(other) { extremes.prefers(other, cell) }
      }
    }
  }

  extremes.leave_out(kept, edit cells)
}
