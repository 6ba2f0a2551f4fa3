// Times an engineer's batch: nine formulas on each of 40 frames of 3,000 by 4,000 noisy cells, and
// then the first of them on 100,000 small tiles. It has to be built to be worth timing. An argument
// sets the number of frames.

import formulas { Cell, Formula, Inputs, both, choose, constant, input }
import random

const rows = 3000
const columns = 4000
const cell_count = rows * columns
const tile_count = 100_000
const tile_side = 64

type Frame {
  before: List<u16>,
  after: List<u16>,
  divisor: List<u16>,
  wide_before: List<Int>,
  wide_after: List<Int>,
  gains: List<Int>,
  picture: List<u8>,
  color_gains: List<Int>,
  east: List<F32>,
  north: List<F32>,
  mask: List<Bool>,
  field: List<F64>,
  across: List<F64>,
  down: List<F64>,
  times: List<Int>,
}

fn Frame.new(edit rng: random.Rng) -> Frame {
  Frame {
    before: List.filled_by(cell_count, _ => u16(rng.below(1 << 16))),
    after: List.filled_by(cell_count, _ => u16(rng.below(1 << 16))),
    divisor: List.filled_by(cell_count, _ => {
      if rng.below(1000) == 0 { 0 } else { u16(1 + rng.below(65_535)) }
    }),
    wide_before: List.filled_by(cell_count, _ => rng.below(1 << 40)),
    wide_after: List.filled_by(cell_count, _ => rng.below(1 << 40)),
    gains: List.filled_by(columns, _ => 1 + rng.below(100)),
    picture: List.filled_by(cell_count, _ => u8(rng.below(256))),
    color_gains: [300, 256, 410],
    east: List.filled_by(cell_count, _ => F32(rng.float() * 60.0 - 30.0)),
    north: List.filled_by(cell_count, _ => F32(rng.float() * 60.0 - 30.0)),
    mask: List.filled_by(cell_count, _ => rng.below(10) < 7),
    field: List.filled_by(cell_count, _ => rng.float() * 100.0),
    across: List.filled_by(columns, _ => rng.float()),
    down: List.filled_by(rows, _ => rng.float()),
    times: List.filled_by(cell_count, _ => 1_700_000_000_000 + rng.below(1_000_000_000)),
  }
}

fn Frame.inputs(self) -> Inputs {
  var inputs = Inputs()
  inputs.set("before", [rows, columns], @before)
  inputs.set("after", [rows, columns], @after)
  inputs.set("divisor", [rows, columns], @divisor)
  inputs.set("wide before", [rows, columns], @wide_before)
  inputs.set("wide after", [rows, columns], @wide_after)
  inputs.set("gain", [columns], @gains)
  inputs.set("picture", [rows / 3, columns, 3], @picture)
  inputs.set("color gain", [3], @color_gains)
  inputs.set("east", [rows, columns], @east)
  inputs.set("north", [rows, columns], @north)
  inputs.set("mask", [rows, columns], @mask)
  inputs.set("field", [rows, columns], @field)
  inputs.set("across", [columns], @across)
  inputs.set("down", [rows, 1], @down)
  inputs.set("time", [rows, columns], @times)
  inputs
}

fn signal(after: Str, before: Str) -> Formula<Int> {
  input<Int>(after).minus(input<Int>(before)).clamp(0, 4095).times(input<Int>("gain"))
}

fn ratio() -> Formula<Int> {
  (difference, divisor) = (input<Int>("after").minus(input<Int>("before")), input<Int>("divisor"))
  choose(divisor.equal_to(0), 0, difference.times(3000).divided_by(divisor))
}

fn balanced() -> Formula<Int> {
  input<Int>("picture").times(input<Int>("color gain")).divided_by(256).min(255)
}

fn is_event() -> Formula<Bool> {
  both(input<Int>("after").greater_than(40_000), input<Int>("before").less_than(20_000))
}

fn calibrated() -> Formula<Int> {
  reading = input<Int>("after")
  piece = reading.minus(7 * 8192).times(17).plus(573_440)
  var curve = piece, level = 573_440
  for n in reverse 0..7 {
    slope = 3 + 2 * n
    level -= slope * 8192
    line = reading.minus(n * 8192).times(slope).plus(level)
    curve = choose(reading.less_than((n + 1) * 8192), line, curve)
  }

  curve
}

fn wind_speed() -> Formula<F64> {
  (east, north) = (input<F64>("east"), input<F64>("north"))
  choose(input<Bool>("mask"), east.times(east).plus(north.times(north)).sqrt(), 0.0)
}

fn corrected() -> Formula<F64> {
  (across, down) = (input<F64>("across"), input<F64>("down"))
  factor = constant(1.0).divided_by(across.times(0.25).plus(1.0))
  term = down.times(9.81).plus(2.0).sqrt()
  input<F64>("field").times(factor).plus(term)
}

fn time_of_day() -> Formula<Int> {
  input<Int>("time").times(1000).plus(input<Int>("after")).remainder(86_400_000_000)
}

// The time that a formula has taken so far, and a sum of some cells, for comparing two builds.
type Tally { as_new: Duration = 0s, into_own: Duration = 0s, checksum: Int = 0 }

fn Tally.apply<T: Cell>(
  edit self,
  formula: Formula<T>,
  inputs: Inputs,
  shape: [Int],
  wants_new: Bool,
  edit own: [T],
  number: fn(T) -> Int,
) {
  start = Clock.monotonic()
  if wants_new {
    @checksum += sample(formula.evaluate(inputs).cells, number)
    @as_new += Clock.monotonic() - start
  } else {
    formula.evaluate_into(inputs, shape, edit own)
    @checksum += sample(own, number)
    @into_own += Clock.monotonic() - start
  }
}

fn sample<T: Cell>(cells: [T], number: fn(T) -> Int) -> Int {
  var sum = 0
  for at in 0..cells.size by 4099 { sum += number(cells[at]) }
  sum
}

fn Tally.print(self, name: Str) {
  times = [@as_new, @into_own].map(time => "{time.ms()}".pad_start(10)).join("")
  Console.print("{name.pad_end(16)}{times}{"{@checksum}".pad_start(20)}")
}

fn run_tiles(frame: Frame, formula: Formula<Int>) -> Tally {
  size = tile_side * tile_side
  var tally = Tally {}, own = List.filled(size, 0)
  for tile in 0..tile_count {
    start = Clock.monotonic()

    // A tile doesn't follow the last one in memory, where it would already have been prefetched.
    at = tile * 7 % (cell_count / size)
    var inputs = Inputs()
    inputs.set("before", [tile_side, tile_side], frame.before.chunk(at, size))
    inputs.set("after", [tile_side, tile_side], frame.after.chunk(at, size))
    inputs.set("gain", [tile_side], frame.gains[..tile_side])
    if tile < tile_count / 2 {
      tally.checksum += formula.evaluate(inputs).cells[tile % size]
      tally.as_new += Clock.monotonic() - start
    } else {
      formula.evaluate_into(inputs, [tile_side, tile_side], edit own)
      tally.checksum += own[tile % size]
      tally.into_own += Clock.monotonic() - start
    }
  }

  tally
}

fn main() {
  frame_count = Env.args().first()?.to_int() else 40
  var rng = random.new(1)
  frame = Frame(edit rng)
  (grid, picture) = ([rows, columns], [rows / 3, columns, 3])
  on_integers: List<(Text, Formula<Int>, List<Int>)> = [
    ("16-bit signal", signal("after", "before"), grid),
    ("64-bit signal", signal("wide after", "wide before"), grid),
    ("ratio", ratio(), grid),
    ("picture", balanced(), picture),
    ("curve", calibrated(), grid),
    ("time of day", time_of_day(), grid),
  ]
  on_floats: List<(Text, Formula<F64>)> = [("wind speed", wind_speed()), ("corrected", corrected())]
  test = is_event()

  var integers = List.filled(cell_count, 1), floats = List.filled(cell_count, 1.0)
  var booleans = List.filled(cell_count, true), tallies = Map<Text, Tally>()
  for number in 0..frame_count {
    (inputs, wants_new) = (frame.inputs(), number % 2 == 0)
    for (name, formula, shape) in on_integers {
      edit tally = tallies.get_or_insert(name, Tally {})
      tally.apply(formula, inputs, shape, wants_new, edit integers, n => n)
    }

    for (name, formula) in on_floats {
      edit tally = tallies.get_or_insert(name, Tally {})
      tally.apply(formula, inputs, grid, wants_new, edit floats, x => Int(x.bits() % 1000))
    }

    edit tally = tallies.get_or_insert("thresholds", Tally {})
    tally.apply(test, inputs, grid, wants_new, edit booleans, Int)
  }

  tallies["tiles"] = run_tiles(frame, on_integers[0].1)
  Console.print("milliseconds      as new  into own            checksum")
  var total = 0s
  for name, tally in tallies {
    tally.print(name)
    total += tally.as_new + tally.into_own
  }

  Console.print("{total.ms()} ms in all")
}
