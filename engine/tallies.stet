// What's kept of a strip while its batches are added, and the answers that it gives at the end.

import cpu/simd512
import ./batches { Batch }
import ./instructions { Form }
import ./totals { BadGroup, Counts, Extremes, FloatSums, IntegerSums, Totals }

pub type Statistic = sum | minimum | maximum | mean | count

// Room for a batch's cells. Only the list for their form has any.
pub data Buffers { integers: List<Int>, floats: List<F64>, booleans: List<Bool> }

pub fn Buffers.new(form: Form, size: Size) -> Buffers {
  Buffers {
    integers: List.filled(if form is :narrow | :wide { size } else { 0 }, 0),
    floats: List.filled(if form is :float { size } else { 0 }, 0.0),
    booleans: List.filled(if form is :boolean { size } else { 0 }, false),
  }
}

type Running =
  | counts(Counts)
  | integer_sums(IntegerSums)
  | float_sums(FloatSums)
  | integer_extremes(Extremes<Int>)
  | float_extremes(Extremes<F64>)

pub type Tally { statistic: Statistic, running: Running, group_size: Size }

// `form` is that of the cells.
pub fn Tally.new(statistic: Statistic, form: Form, group_size: Size) -> Tally {
  is_maximum = statistic is :maximum
  running: Running = match (statistic, form) {
    (:count, _) => :counts(Counts())
    (:sum | :mean, :float) => :float_sums(FloatSums())
    (:sum | :mean, _) => :integer_sums(IntegerSums())
    (:minimum | :maximum, :float) => :float_extremes(Extremes(is_maximum))
    (:minimum | :maximum, _) => :integer_extremes(Extremes(is_maximum))
  }

  Tally { statistic, running, group_size }
}

pub fn Tally.reset(edit self, group_count: Size) {
  match edit @running {
    :counts(counts) => counts.reset(group_count)
    :integer_sums(sums) => sums.reset(group_count)
    :float_sums(sums) => sums.reset(group_count)
    :integer_extremes(extremes) => extremes.reset(group_count)
    :float_extremes(extremes) => extremes.reset(group_count)
  }
}

pub simd fn Tally.add(edit self, batch: Batch, cells: Buffers, edit spare: Buffers) {
  simd512.enable()

  match edit @running {
    :counts(counts) => add_batch(edit counts, batch, cells.booleans, edit spare.booleans)
    :integer_sums(sums) => add_batch(edit sums, batch, cells.integers, edit spare.integers)
    :float_sums(sums) => add_batch(edit sums, batch, cells.floats, edit spare.floats)
    :integer_extremes(extremes) =>
      add_batch(edit extremes, batch, cells.integers, edit spare.integers)
    :float_extremes(extremes) => add_batch(edit extremes, batch, cells.floats, edit spare.floats)
  }
}

// A batch is a table of groups by members. Going along its longer side keeps the vectors full,
// however short the grid's own rows are.
inline fn add_batch<T: Totals>(
  edit totals: T,
  batch: Batch,
  cells: [T.Cell],
  edit spare: [T.Cell],
) {
  if batch.groups.size >= batch.members.size {
    for member in batch.members {
      with_line(cells[member..], batch.groups, edit spare, line => totals.add_each(line))
    }
  } else {
    for at, group in batch.groups {
      with_line(cells[group..], batch.members, edit spare, line => totals.add_all(at, line))
    }
  }
}

// Calls `use` with the cells at these rising offsets. They're copied if they don't lie together.
inline fn with_line<T: Plain>(cells: [T], offsets: [u16], edit spare: [T], use: fn([T])) {
  if offsets[offsets.size - 1] == offsets.size - 1 { return use(cells[..offsets.size]) }

  edit picked = spare[..offsets.size]
  for at, offset in offsets { picked[at] = cells[offset] }
  use(picked)
}

// A type that a summary's cells can have.
pub trait Answer: Plain {
  // Writes an answer for each group, and returns the first that has none.
  write(tally: Tally, edit out: [Self]) -> BadGroup? uses nothing
}

pub Int is Answer {
  fn write(tally: Tally, edit out: [Int]) -> BadGroup? { tally.write_integers(edit out) }
}

pub F64 is Answer {
  fn write(tally: Tally, edit out: [F64]) -> BadGroup? { tally.write_floats(edit out) }
}

simd fn Tally.write_integers(self, edit out: [Int]) -> BadGroup? {
  simd512.enable()

  match @running {
    :counts(counts) => out.copy_from(counts.counts)
    :integer_sums(sums) => return sums.write(edit out)
    :integer_extremes(extremes) => extremes.write(edit out)
    else => panic("these totals don't give integers")
  }

  none
}

simd fn Tally.write_floats(self, edit out: [F64]) -> BadGroup? {
  simd512.enable()

  match @running {
    :integer_sums(sums) => sums.write_floats(edit out)
    :float_sums(sums) => if sums.write(edit out) is some(bad) { return bad }
    :float_extremes(extremes) => extremes.write(edit out)
    else => panic("these totals don't give floats")
  }

  if @statistic is :mean {
    for edit cell in out { cell /= F64(@group_size) }
  }

  none
}
