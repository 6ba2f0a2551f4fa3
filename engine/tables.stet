// Tables with an answer for each value that a cell of 8 or 16 bits can have. They're indexed by the
// cell's bits, so a signed cell's negative values come last.

import ./inputs { Cells }
import ./lanes { Row, fill }

// Returns none if cells of this type can't be keys.
pub fn size_for(keys: Cells) -> Size? {
  match keys {
    :u8s(_) | :i8s(_) => 1 << 8
    :u16s(_) | :i16s(_) => 1 << 16
    else => none
  }
}

// Every possible key, in a table's order.
pub type Keys = unsigned(List<u16>) | signed(List<i16>)

pub fn Keys.new(like: Cells) -> Keys {
  claim size_for(like) == result.all().size

  // Each cell finds itself, so its answer is the one that was computed for it.
  claim every cell in numbers_in(like) {
    result.all().get(place_of(cell, result.all().size)) == cell
  }

  match like {
    :u8s(_) => :unsigned(List.filled_by(1 << 8, u16))
    :i8s(_) => :signed(List.filled_by(1 << 8, bits => i16(i8.wrap(bits))))
    :u16s(_) => :unsigned(List.filled_by(1 << 16, u16))
    :i16s(_) => :signed(List.filled_by(1 << 16, i16.wrap))
    else => panic("these cells can't be keys")
  }
}

pub fn Keys.cells(self) -> Cells {
  claim numbers_in(result) == @all()

  match self {
    :unsigned(all) => :u16s(all)
    :signed(all) => :i16s(all)
  }
}

pub inline fn look_up<T: Plain>(answers: [T], keys: Row<i32>, edit out: Row<T>) {
  claim every lane, key in keys {
    if answers.size is 256 | 65_536 and -answers.size <= key < answers.size {
      identical(out[lane], answers[place_of(key, answers.size)])
    }
  }

  if answers.size == 1 << 8 {
    fill(edit out, lane => answers[Int(keys[lane] & 0xff)])
  } else {
    all = answers[..1 << 16]
    fill(edit out, lane => all[Int(keys[lane] & 0xffff)])
  }
}

spec fn place_of(key: Int, table_size: Int) -> Int {
  if key < 0 { key + table_size } else { key }
}

spec fn Keys.all(self) -> [Int] {
  match self {
    :unsigned(all) => all.map(Int)
    :signed(all) => all.map(Int)
  }
}

spec fn numbers_in(keys: Cells) -> [Int] {
  match keys {
    :u8s(all) => all.map(Int)
    :i8s(all) => all.map(Int)
    :u16s(all) => all.map(Int)
    :i16s(all) => all.map(Int)
    else => []
  }
}
