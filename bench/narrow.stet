// Times filling 8, 16 and 32-bit arrays of 12 million cells, beside filling a 64-bit one and
// copying it, and checks that they agree. It has to be built to be worth timing.

import formulas { Destination, Formula, Inputs, choose, input }
import random

const shape: List<Int> = [3000, 4000]
const cell_count = 12_000_000

// The best of a few runs, in milliseconds.
fn time<E>(work: fn() fails E) -> Text fails E {
  var best = 1h
  for _ in 0..10 {
    start = Clock.monotonic()
    work()
    best = min(best, Clock.monotonic() - start)
  }

  (best.float_seconds() * 1000.0).to_fixed(1).pad_start(10)
}

data Disagreement { name: Text }

fn compare<T: Equal + Destination of Int>(
  name: Str,
  formula: Formula<Int>,
  inputs: Inputs,
  narrowed: fn(Int) -> T,
) {
  var wides = List.filled(cell_count, 1)
  var out = List.filled(cell_count, narrowed(1)), copied = List.filled(cell_count, narrowed(2))
  direct = time(() => formula.evaluate_into(inputs, shape, edit out))
  wide = time(() => formula.evaluate_into(inputs, shape, edit wides))
  looped = time(() => {
    formula.evaluate_into(inputs, shape, edit wides)
    for at, n in wides { copied[at] = narrowed(n) }
  })

  if out != copied { fail Disagreement { name } }
  Console.print("{name.pad_end(24)}{direct}{wide}{looped}")
}

fn main() {
  var rng = random.new(1)
  readings = List.filled_by(2 * cell_count, _ => u16(rng.below(4096)))
  bytes = List.filled_by(cell_count, _ => u8(rng.below(256)))
  gains = List.filled_by(shape[1], _ => 1 + rng.below(15))
  var inputs = Inputs()
  inputs.set("before", shape, readings[..cell_count])
  inputs.set("after", shape, readings[cell_count..])
  inputs.set("picture", shape, bytes)
  inputs.set("gain", [shape[1]], gains)

  (before, after, gain) = (input<Int>("before"), input<Int>("after"), input<Int>("gain"))
  balanced = input<Int>("picture").times(gain).divided_by(8).min(255)
  signal = after.minus(before).clamp(0, 4095).times(gain)
  ratio = choose(before.equal_to(0), 0, after.times(3000).divided_by(before))

  Console.print("milliseconds              directly   64 bits  and copy")
  compare("picture into u8", balanced, inputs, u8.wrap)
  compare("signal into u16", signal, inputs, u16.wrap)
  compare("difference into i16", after.minus(before), inputs, i16.wrap)
  compare("ratio into i32", ratio, inputs, i32.wrap)
}
