// The small frame and its gains, which most of the examples are about.

import formulas { Cell, Formula, Inputs, input }

pub const frame: List<Int> = [10, 50, 900, 0, 20, 30]
pub const gains: List<Int> = [1, 0, 2]

pub fn frame_and_gains() -> Inputs {
  var inputs = Inputs()
  inputs.set("x", [2, 3], frame)
  inputs.set("gain", [3], gains)
  inputs
}

pub fn only_x<T: Cell>(shape: [Int], cells: [T]) -> Inputs {
  from cells

  var inputs = Inputs()
  inputs.set("x", shape, cells)
  inputs
}

pub fn x() -> Formula<Int> { input<Int>("x") }
pub fn gain() -> Formula<Int> { input<Int>("gain") }
pub fn signal() -> Formula<Int> { x().minus(5).clamp(0, 100).times(gain()) }
