// Tables with an answer for each value that a cell of 8 or 16 bits can have. They're indexed by the
// cell's bits, so a signed cell's negative values come last.

import cpu/simd512
import ./buffers { Buffer }
import ./inputs { Cells }

// Returns none if cells of this type can't be keys.
pub fn size_for(keys: Cells) -> Size? {
  match keys {
    :u8s(_) | :i8s(_) => 1 << 8
    :u16s(_) | :i16s(_) => 1 << 16
    else => none
  }
}

// Every possible key, in a table's order.
pub type Keys = unsigned(List<u16>) | signed(List<i16>)

pub fn Keys.new(like: Cells) -> Keys {
  match like {
    :u8s(_) => :unsigned(List.filled_by(1 << 8, u16))
    :i8s(_) => :signed(List.filled_by(1 << 8, bits => i16(i8.wrap(bits))))
    :u16s(_) => :unsigned(List.filled_by(1 << 16, u16))
    :i16s(_) => :signed(List.filled_by(1 << 16, i16.wrap))
    else => panic("these cells can't be keys")
  }
}

pub fn Keys.cells(self) -> Cells {
  match self {
    :unsigned(all) => :u16s(all)
    :signed(all) => :i16s(all)
  }
}

// Looks up `size` keys from `start` on.
pub fn look_up(keys: Cells, answers: Cells, start: Size, size: Size, edit target: Buffer) {
  match answers {
    :booleans(all) => look_up_in(all, keys, start, edit target.boolean_room(size))
    :i32s(all) => look_up_in(all, keys, start, edit target.narrow_room(size))
    :integers(all) => look_up_in(all, keys, start, edit target.wide_room(size))
    :floats(all) => look_up_in(all, keys, start, edit target.float_room(size))
    else => panic("a table has one of the forms")
  }
}

simd fn look_up_in<T: Plain>(answers: [T], keys: Cells, start: Size, edit out: [T]) {
  simd512.enable()

  match keys {
    :u8s(all) => fetch(answers[..1 << 8], all[start..], edit out, Int)
    :i8s(all) => fetch(answers[..1 << 8], all[start..], edit out, key => Int(u8.wrap(key)))
    :u16s(all) => fetch(answers[..1 << 16], all[start..], edit out, Int)
    :i16s(all) => fetch(answers[..1 << 16], all[start..], edit out, key => Int(u16.wrap(key)))
    else => panic("these cells can't be keys")
  }
}

inline fn fetch<T: Plain, K: Plain>(answers: [T], keys: [K], edit out: [T], index: fn(K) -> Int) {
  for i, key in keys[..out.size] { out[i] = answers[index(key)] }
}
