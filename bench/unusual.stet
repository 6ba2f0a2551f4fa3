// Times inputs that miss the quick paths: tiny arrays, and grids where most blocks have a NaN or an
// unchosen error. It has to be built to be worth timing.

import formulas { Cell, Formula, Inputs, choose, input }
import random
import ./timing { best_time }

const side = 2000

// Prints the best of a few rounds, for each call.
fn report<T: Cell>(name: Str, formula: Formula<T>, inputs: Inputs, blank: T) {
  plan = formula.plan(inputs)
  calls = max(1, 200_000 / plan.cell_count)
  var out = List.filled(plan.cell_count, blank)
  best = best_time(7, () => {
    for _ in 0..calls { formula.evaluate_into(inputs, plan.shape, edit out) }
  })

  micros = best.float_seconds() * 1e6 / F64(calls)
  Console.print("{name.pad_end(36)}{micros.to_fixed(2).pad_start(10)} us")
}

fn main() {
  var rng = random.new(1)
  small = List.filled_by(side * side, _ => rng.below(2000) - 1000)
  huge = List.filled_by(side * side, _ => rng.below(1 << 62) >> rng.below(62))
  gaps = small.map(n => if rng.below(10) == 0 { F64.nan() } else { F64(n) })
  (a, b, x) = (input<Int>("a"), input<Int>("b"), input<F64>("x"))

  var inputs = Inputs()
  product = a.minus(b).clamp(0, 255).times(b)
  for size in [1, 6, 100, 10_000] {
    inputs.set("a", [size], small[..size])
    inputs.set("b", [size], small[size..2 * size])
    report("a clamped product of {size.with_noun("cell")}", product, inputs, 0)
  }

  inputs.set("a", [side, side], small)
  inputs.set("b", [side, side], huge)
  inputs.set("x", [side, side], gaps)
  report("a polynomial, with a tenth NaN", x.times(3.0).plus(5.0).times(x).minus(7.0), inputs, 0.0)
  report("a guarded root, with a tenth NaN", choose(x.less_than(0.0), 0.0, x.sqrt()), inputs, 0.0)
  report("unchosen overflows", choose(b.less_than(1 << 50), a.times(b), 0), inputs, 0)
  report(
    "a division guarded by a sum",
    choose(a.remainder(9).plus(9).equal_to(9), 0, a.divided_by(a.remainder(9))),
    inputs,
    0,
  )
  report("huge quotients", b.divided_by(7), inputs, 0)
  report("a float's remainder", a.to_float().remainder(7.5), inputs, 0.0)
}
