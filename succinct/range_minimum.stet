// A range-minimum tree, which finds the keys that are below a limit without looking at the others.
//
// Each node is a row of 64 keys, and the level above has the smallest key of each row. So 4,096
// keys need two levels, and five are enough for a billion.

import ./column { Column, row_size }

// The first level has the keys, and the last has at most one row.
pub type RangeMinimum { levels: List<Column> }

// No key or limit may be above `largest`.
pub fn RangeMinimum.new(take keys: List<u32>, largest: Int) -> RangeMinimum {
  var levels: List<Column> = [Column.new(keys, largest)], level = keys
  while level.size > row_size {
    decreases level.size

    level = List.filled_by(level.size.ceil_div(row_size), row => {
      level.chunk_up_to(row, row_size).min() else panic("a row isn't empty")
    })

    levels.push(Column.new(level, largest))
  }

  RangeMinimum { levels }
}

// Bit i of the marks stands for the key at row * 64 + i.
pub data MarkedRow { row: Size, marks: u64 }

// Finds the first key from a position on that's below the limit, and any others in its row.
pub inline fn RangeMinimum.next_below(self, from: Size, limit: u32) -> MarkedRow? {
  // This climbs until a row has a match, and then follows the first match down.
  var at = from
  for height, level in @levels {
    var row: Size = at / row_size
    if row >= level.row_count() { return none }
    var marks = level.below(row, limit) & (u64.max_value() <<% (at % row_size))
    if marks != 0 {
      for lower in reverse @levels[..height] {
        row = row * row_size + marks.trailing_zeros()
        marks = lower.below(row, limit)
      }

      return MarkedRow { row, marks }
    }

    at = row + 1
  }

  none
}

pub fn RangeMinimum.byte_count(self) -> Int { @levels.sum(level => level.byte_count()) }
