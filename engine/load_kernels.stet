// Copies a block of cells into a buffer or out of one.

import cpu/simd512
import ./buffers { Buffer, Form }
import ./inputs { Cells }
import ./lanes { Lanes, map }
import ./stretch { Stretch }

// Reads `size` cells of an input from `start` on, in the given form. There's no stretch if the
// input is full-size.
pub simd fn load(
  cells: Cells,
  stretch: read Stretch?,
  form: Form,
  start: Size,
  size: Size,
  edit target: Buffer,
) {
  simd512.enable()

  match cells {
    :booleans(all) => convert(all, stretch, start, edit target.boolean_room(size), cell => cell)
    :integers(all) => load_integers(all, stretch, form, start, size, edit target, Int)
    :u8s(all) => load_integers(all, stretch, form, start, size, edit target, Int)
    :i8s(all) => load_integers(all, stretch, form, start, size, edit target, Int)
    :u16s(all) => load_integers(all, stretch, form, start, size, edit target, Int)
    :i16s(all) => load_integers(all, stretch, form, start, size, edit target, Int)
    :u32s(all) => load_integers(all, stretch, form, start, size, edit target, Int)
    :i32s(all) => load_integers(all, stretch, form, start, size, edit target, Int)
    :floats(all) => convert(all, stretch, start, edit target.float_room(size), F64)
    :f32s(all) => convert(all, stretch, start, edit target.float_room(size), F64)
    :one(_) => panic("a scalar is never loaded")
  }
}

// A narrow form is only asked for if every cell fits it.
inline fn load_integers<T: Plain>(
  cells: [T],
  stretch: read Stretch?,
  form: Form,
  start: Size,
  size: Size,
  edit target: Buffer,
  to_int: fn(T) -> Int,
) {
  if form is :narrow {
    convert(cells, stretch, start, edit target.narrow_room(size), n => i32.wrap(to_int(n)))
  } else {
    convert(cells, stretch, start, edit target.wide_room(size), to_int)
  }
}

inline fn convert<From: Plain, To: Plain>(
  cells: [From],
  stretch: read Stretch?,
  start: Size,
  edit out: [To],
  f: fn(From) -> To,
) {
  if stretch is some(stretched) {
    stretched.gather(cells, start, edit out, f)
  } else {
    map(:many(cells[start..]), edit out, f)
  }
}

// This is a loop, since `copy_from` is slower on an output that has been prefetched.
pub simd fn copy_lanes<T: Plain>(values: Lanes<T>, edit out: [T]) {
  simd512.enable()

  map(values, edit out, value => value)
}

pub simd fn widen(values: Lanes<i32>, edit out: [Int]) {
  simd512.enable()

  map(values, edit out, Int)
}
