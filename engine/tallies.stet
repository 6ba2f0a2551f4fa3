// What's kept of a strip while its batches are added, and the answers that it gives at the end.

import cpu/simd512
import ./batches { Batch, Line }
import ./compact { Compact, copy_exactly }
import ./graph { Scalar }
import ./instructions { Form }
import ./program { Gives, Program }
import ./totals { BadGroup, Counts, Extremes, FloatSums, IntegerSums, Totals }

// Neighboring cells are added where they lie if there are at least this many.
const long_run = 16

pub type Statistic = sum | minimum | maximum | mean | count

pub data Request { statistic: Statistic, is_filtered: Bool, if_empty: Scalar }

// What the program has to give. A 0 changes no sum or count, so those don't need the filter itself.
pub fn Request.needs(self) -> Gives {
  if @is_filtered and @statistic is :minimum | :maximum | :mean {
    :values_and_filter
  } else {
    :values
  }
}

// Room for a batch's cells, and for a line of them that has to be copied together.
pub data Room<T: Plain> { cells: List<T>, spare: List<T> }

fn Room.new(size: Size, blank: T) -> Room<T> {
  Room { cells: List.filled(size, blank), spare: List.filled(size, blank) }
}

pub type Values = booleans(Room<Bool>) | integers(Room<Int>) | floats(Room<F64>)

// What a program gives for a batch. `kept` has its filter, or else is empty.
pub data Buffers { values: Values, kept: Room<Bool> }

pub fn Buffers.new(program: Program, size: Size) -> Buffers {
  values: Values = match program.form {
    :boolean => :booleans(Room(size, false))
    :narrow | :wide => :integers(Room(size, 0))
    :float => :floats(Room(size, 0.0))
  }

  Buffers { values, kept: Room(if program.gives is :values_and_filter { size } else { 0 }, false) }
}

type Running =
  | counts(Counts)
  | integer_sums(IntegerSums)
  | float_sums(FloatSums)
  | integer_extremes(Extremes<Int>)
  | float_extremes(Extremes<F64>)

// How many cells each group has. It's only counted if the program gives the filter.
type Sizes = all(Size) | kept(Counts)

pub type Tally { running: Running, sizes: Sizes }

// `form` is that of the cells, and `group_size` includes any that are left out.
pub fn Tally.new(request: Request, form: Form, group_size: Size) -> Tally {
  statistic = request.statistic
  is_maximum = statistic is :maximum
  running: Running = match (statistic, form) {
    (:count, _) => :counts(Counts())
    (:sum | :mean, :float) => :float_sums(FloatSums())
    (:sum | :mean, _) => :integer_sums(IntegerSums())
    (:minimum | :maximum, :float) => :float_extremes(Extremes(is_maximum))
    (:minimum | :maximum, _) => :integer_extremes(Extremes(is_maximum))
  }

  sizes: Sizes = match request.needs() {
    :values => :all(group_size)
    :values_and_filter => :kept(Counts())
  }

  Tally { running, sizes }
}

pub fn Tally.reset(edit self, group_count: Size) {
  if edit @sizes is :kept(counts) { counts.reset(group_count) }
  match edit @running {
    :counts(counts) => counts.reset(group_count)
    :integer_sums(sums) => sums.reset(group_count)
    :float_sums(sums) => sums.reset(group_count)
    :integer_extremes(extremes) => extremes.reset(group_count)
    :float_extremes(extremes) => extremes.reset(group_count)
  }
}

pub simd fn Tally.add(edit self, batch: Batch, edit buffers: Buffers) {
  simd512.enable()

  if edit @sizes is :kept(counts) {
    add_batch(edit counts, batch, edit buffers.kept)
    @running.leave_out(buffers.kept.cells[..batch.size], edit buffers.values)
  }

  edit values = buffers.values
  match edit @running {
    :counts(counts) if edit values is :booleans(room) => add_batch(edit counts, batch, edit room)
    :integer_sums(sums) if edit values is :integers(room) => add_batch(edit sums, batch, edit room)
    :float_sums(sums) if edit values is :floats(room) => add_batch(edit sums, batch, edit room)
    :integer_extremes(best) if edit values is :integers(room) =>
      add_batch(edit best, batch, edit room)
    :float_extremes(best) if edit values is :floats(room) => add_batch(edit best, batch, edit room)
    else => panic("the buffers are for another summary")
  }
}

// The program gives 0 for a cell that's left out. That changes no sum, but could be an extreme.
inline fn Running.leave_out(self, kept: [Bool], edit values: Values) {
  if self is :integer_extremes(best) and edit values is :integers(room) {
    best.leave_out(kept, edit room.cells[..kept.size])
  } else if self is :float_extremes(best) and edit values is :floats(room) {
    best.leave_out(kept, edit room.cells[..kept.size])
  }
}

// A batch is a table of groups by members. If the grid's rows are too short to fill vectors, each
// line along the table's longer side is copied together first.
inline fn add_batch<T: Totals>(edit totals: T, batch: Batch, edit room: Room<T.Cell>) {
  cells = room.cells[..]
  Batch { groups, members, .. } = batch
  is_across = groups.run >= long_run
    or (members.run < long_run and groups.offsets.size >= members.offsets.size)
  if is_across {
    for member in members.offsets {
      each_run(
        cells[member..],
        groups,
        edit room.spare,
        (first, run) => totals.add_each(first, run),
      )
    }
  } else {
    for group, offset in groups.offsets {
      each_run(cells[offset..], members, edit room.spare, (_, run) => totals.add_all(group, run))
    }
  }
}

// Calls `use` with each run of a line's cells, and how many came before it.
inline fn each_run<T: Plain>(cells: [T], line: Line, edit spare: [T], use: fn(Size, [T])) {
  Line { offsets, run } = line
  if run >= long_run {
    for first in 0..offsets.size by run { use(first, cells[offsets[first]..][..run]) }
    return
  }

  edit picked = spare[..offsets.size]
  for at, offset in offsets { picked[at] = cells[offset] }
  use(0, picked)
}

// Adds a tally of other layers of the same strip.
pub simd fn Tally.join(edit self, other: Tally) {
  simd512.enable()

  if edit @sizes is :kept(counts) and other.sizes is :kept(more) { counts.join(more) }
  match edit @running {
    :counts(counts) if other.running is :counts(more) => counts.join(more)
    :integer_sums(sums) if other.running is :integer_sums(more) => sums.join(more)
    :float_sums(sums) if other.running is :float_sums(more) => sums.join(more)
    :integer_extremes(best) if other.running is :integer_extremes(more) => best.join(more)
    :float_extremes(best) if other.running is :float_extremes(more) => best.join(more)
    else => panic("the tallies are of different summaries")
  }
}

// A type that a summary's cells can have.
pub trait Answer: Plain {
  // Returns none if it doesn't fit.
  from_scalar(value: Scalar) -> Self? uses nothing

  // Writes an answer for each group, and returns the first that has none.
  write(tally: Tally, request: Request, edit out: [Self]) -> BadGroup? uses nothing
}

pub Int is Answer {
  fn from_scalar(value: Scalar) -> Int? { value.as_integer() }
  fn write(tally: Tally, request: Request, edit out: [Int]) -> BadGroup? {
    tally.write_integers(request, edit out)
  }
}

pub F64 is Answer {
  fn from_scalar(value: Scalar) -> F64? { value.as_float() }
  fn write(tally: Tally, request: Request, edit out: [F64]) -> BadGroup? {
    tally.write_floats(request, edit out)
  }
}

every Compact is Answer {
  fn from_scalar(value: Scalar) -> Self? {
    var cell = [Self.low_bits(0)]
    if copy_exactly([value.as_integer()], edit cell) is none { cell[0] } else { none }
  }

  fn write(tally: Tally, request: Request, edit out: [Self]) -> BadGroup? {
    var wides = List.filled(out.size, 0)
    bad = tally.write_integers(request, edit wides)

    // A group before the bad one may not fit.
    group = copy_exactly(wides[..(bad?.group else wides.size)], edit out) else return bad
    is_empty = tally.sizes is :kept(kept) and kept.counts[group] == 0
    BadGroup { group, problem: :overflow, is_empty }
  }
}

simd fn Tally.write_integers(self, request: Request, edit out: [Int]) -> BadGroup? {
  simd512.enable()

  match @running {
    :counts(counts) => out.copy_from(counts.counts)
    :integer_sums(sums) => if sums.write(edit out) is some(bad) { return bad }
    :integer_extremes(extremes) => extremes.write(edit out)
    else => panic("these totals don't give integers")
  }

  @sizes.fill_empty(request.if_empty.as_integer(), edit out)
  none
}

simd fn Tally.write_floats(self, request: Request, edit out: [F64]) -> BadGroup? {
  simd512.enable()

  match @running {
    :integer_sums(sums) => sums.write_floats(edit out)
    :float_sums(sums) => if sums.write(edit out) is some(bad) { return bad }
    :float_extremes(extremes) => extremes.write(edit out)
    else => panic("these totals don't give floats")
  }

  if request.statistic is :mean { @sizes.divide(edit out) }
  @sizes.fill_empty(request.if_empty.as_float(), edit out)
  none
}

inline fn Sizes.divide(self, edit sums: [F64]) {
  match self {
    :all(size) => {
      for edit sum in sums { sum /= F64(size) }
    }
    :kept(kept) => {
      for at, size in kept.counts[..sums.size] { sums[at] /= F64(size) }
    }
  }
}

inline fn Sizes.fill_empty<T: Plain>(self, value: T, edit out: [T]) {
  :kept(kept) = self else return
  for at, size in kept.counts[..out.size] {
    answer = out[at]
    out[at] = if size == 0 { value } else { answer }
  }
}
