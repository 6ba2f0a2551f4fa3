// Times filling 8, 16 and 32-bit arrays of 12 million cells, beside filling a 64-bit one and
// copying it, and checks that they agree. It has to be built to be worth timing.

import formulas {
  CellError, Destination, Formula, GroupError, InputError, Inputs, NumericDestination, Summary,
  choose, count, input,
}
import random
import ./timing { Disagreement, best_time }

const shape: List<Int> = [3000, 4000]
const cell_count = 12_000_000
const runs = 10

fn millis(time: Duration) -> Text { (time.float_seconds() * 1000.0).to_fixed(1).pad_start(10) }

fn compare<T: Plain + Equal>(
  name: Str,
  size: Size,
  converted: fn(Int) -> T,
  fill: fn(edit [T]) fails InputError | CellError | GroupError,
  fill_wide: fn(edit [Int]) fails InputError | CellError | GroupError,
) {
  var wides = List.filled(size, 1)
  var out = List.filled(size, converted(1)), copied = List.filled(size, converted(2))
  direct = best_time(runs, () => fill(edit out))
  wide = best_time(runs, () => fill_wide(edit wides))
  looped = best_time(runs, () => {
    fill_wide(edit wides)
    for at, n in wides { copied[at] = converted(n) }
  })

  if out != copied { fail Disagreement { name } }
  Console.print("{name.pad_end(24)}{millis(direct)}{millis(wide)}{millis(looped)}")
}

fn compare_formula<T: Equal + Destination of Int>(
  name: Str,
  formula: Formula<Int>,
  inputs: Inputs,
  converted: fn(Int) -> T,
) {
  compare(
    name,
    cell_count,
    converted,
    (edit out) => formula.evaluate_into(inputs, shape, edit out),
    (edit out) => formula.evaluate_into(inputs, shape, edit out),
  )
}

fn compare_summary<T: Equal + NumericDestination of Int>(
  name: Str,
  summary: Summary<Int>,
  inputs: Inputs,
  converted: fn(Int) -> T,
) {
  own = [1] + shape
  compare(
    name,
    cell_count,
    converted,
    (edit out) => summary.evaluate_into(inputs, own, edit out),
    (edit out) => summary.evaluate_into(inputs, own, edit out),
  )
}

fn main() {
  var rng = random.new(1)
  readings = List.filled_by(2 * cell_count, _ => u16(rng.below(4096)))
  bytes = List.filled_by(cell_count, _ => u8(rng.below(256)))
  gains = List.filled_by(shape[1], _ => 1 + rng.below(15))
  var inputs = Inputs()
  inputs.set("before", shape, readings[..cell_count])
  inputs.set("after", shape, readings[cell_count..])
  inputs.set("frames", [2] + shape, readings)
  inputs.set("picture", shape, bytes)
  inputs.set("gain", [shape[1]], gains)

  (before, after, gain) = (input<Int>("before"), input<Int>("after"), input<Int>("gain"))
  balanced = input<Int>("picture").times(gain).divided_by(8).min(255)
  signal = after.minus(before).clamp(0, 4095).times(gain)
  ratio = choose(before.equal_to(0), 0, after.times(3000).divided_by(before))

  Console.print("milliseconds              directly   64 bits  and copy")
  compare_formula("picture into u8", balanced, inputs, u8.wrap)
  compare_formula("signal into u16", signal, inputs, u16.wrap)
  compare_formula("difference into i16", after.minus(before), inputs, i16.wrap)
  compare_formula("ratio into i32", ratio, inputs, i32.wrap)

  frames = input<Int>("frames")
  compare_summary("maximum into u16", frames.maximum(:along([0]), 0), inputs, u16.wrap)
  compare_summary("sum into i32", frames.sum(:along([0])), inputs, i32.wrap)
  compare_summary("count into u8", count(frames.at_least(99), :along([0])), inputs, u8.wrap)
}
