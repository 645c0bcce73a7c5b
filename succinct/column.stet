// A list of numbers that are stored in 16 bits each if they all fit, and otherwise in 32. It's cut
// into rows of 64, which a few vector instructions compare with a limit.

import masks

pub const row_size = 64

// The last row is filled up with the largest number that fits, which is below no limit.
pub type Column = narrow(List<[u16; row_size]>) | wide(List<[u32; row_size]>)

// No number may be above `largest`, which alone decides the width.
pub fn Column.new(numbers: [u32], largest: Int) -> Column {
  row_count = numbers.size.ceil_div(row_size)
  if largest <= u16.max_value() {
    var rows = List.filled(row_count, [u16.max_value(); row_size])
    for at, edit row in rows {
      for lane, number in numbers.chunk_up_to(at, row_size) { row[lane] = u16(number) }
    }

    :narrow(rows)
  } else {
    var rows = List.filled(row_count, [u32.max_value(); row_size])
    for at, edit row in rows {
      for lane, number in numbers.chunk_up_to(at, row_size) { row[lane] = number }
    }

    :wide(rows)
  }
}

pub inline fn Column.row_count(self) -> Size {
  match self {
    :narrow(rows) => rows.size
    :wide(rows) => rows.size
  }
}

pub inline fn Column.get(self, at: Size) -> u32 {
  match self {
    :narrow(rows) => rows[at / row_size][at % row_size]
    :wide(rows) => rows[at / row_size][at % row_size]
  }
}

// Returns a word with a bit for each number of the row, which is set if it's less than the limit.
// The limit can't be above the largest number that the column was made for.
pub inline fn Column.below(self, row: Size, limit: u32) -> u64 {
  match self {
    :narrow(rows) => {
      numbers = rows[row]
      narrow_limit = u16(limit)
      masks.bitmask_x64(lane => numbers[lane] < narrow_limit)
    }
    :wide(rows) => {
      numbers = rows[row]
      masks.bitmask_x64(lane => numbers[lane] < limit)
    }
  }
}

pub fn Column.byte_count(self) -> Int {
  @row_count() * row_size * if self is :narrow(_) { 2 } else { 4 }
}
