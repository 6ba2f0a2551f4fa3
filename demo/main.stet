// Compares two frames from a sensor of four million pixels. Each column has its own gain.

import formulas { Inputs, choose, input }

const side = 2000

// A bright ring, over a background that's `level` everywhere except in a dead first column.
fn frame(level: Int, ring: Int) -> List<u16> {
  List.filled_by(side * side, at => {
    (down, across) = (at / side - side / 2, at % side - side / 2)
    distance = (down * down + across * across).isqrt()
    if at % side == 0 { 0 } else { u16(level + max(0, ring - (distance - 650).abs())) }
  })
}

fn draw(cells: [Int], brightest: Int) {
  shades = " .:-=+*#%@"
  for row in 60..side by 125 {
    line = List.filled_by(40, i => shades[cells[row * side + 25 + i * 50] * 9 / brightest])
    Console.print(line.utf8_lossy().trim_end())
  }
}

fn main() {
  (first, second) = (frame(100, 0), frame(90, 280))
  gains = List.filled_by(side, column => 10 + column / 100)

  var inputs = Inputs()
  inputs.set("before", [side, side], first)
  inputs.set("after", [side, side], second)
  inputs.set("gain", [side], gains)
  inputs.set_scalar("limit", 200)

  (before, after) = (input<Int>("before"), input<Int>("after"))
  signal = after.minus(before).clamp(0, input<Int>("limit")).times(input<Int>("gain"))
  plan = signal.plan(inputs)
  Console.print(
    "{plan.cell_count.with_commas()} cells, {plan.step_count} steps, {plan.buffer_count} buffers"
  )
  draw(signal.evaluate(inputs).cells, 200 * 29)

  // The dead column makes this divide by zero, until a condition leaves those cells unchosen.
  percent = after.times(100).divided_by(before)
  _ = percent.evaluate(inputs) catch error { Console.print("Unguarded: {error}") }
  guarded = choose(before.equal_to(0), 0, percent).evaluate(inputs)
  Console.print("Guarded: the first row starts {guarded.cells[..3]}")

  inputs.set("gain", [side - 1], gains[1..])
  _ = signal.evaluate(inputs) catch error { Console.print("One gain short: {error}") }
}
