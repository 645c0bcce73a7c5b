// A range-minimum tree, which finds the keys that are below a limit without looking at the others.
//
// Each node is a row of 64 keys, and the level above has the smallest key of each row. So 4,096
// keys need two levels, and five are enough for a billion.

part proofs/range_minimum

import ../proofs/bits { highest_bit }
import ./column { Column }
import ./rows { row_count_for, row_size }

// This many levels have room for 2^36 keys.
pub const max_height = 6

// The first level has the keys, and the last has at most one row.
pub type RangeMinimum {
  levels: List<Column>,
  pub readonly keys: ProofOnly<List<u32>>,
  // No key or limit is above this, and it fills up each level's last row.
  pub readonly largest: ProofOnly<Int>,
}
  claim @levels.size > 0 and @levels[0].holds(@keys, @largest)
  claim @levels.size <= max_height and @levels[@levels.size - 1].size() <= row_size
  claim @keys.size <= u32.max_value()
    and @levels.sum(level => level.size()) <= 2 * @keys.size + row_size
  claim @levels.sum(level => level.size()) <= room_for(@keys.size)
  claim every level in @levels { level.size() % row_size == 0 and level.fits(@largest) }
  claim every height in 1..@levels.size {
    has_minimums(@levels[height], @levels[height - 1], @largest)
  }

// A limit on the numbers in all of a tree's levels, which is close if it has many keys.
pub spec fn room_for(key_count: Int) -> Int { key_count + key_count / 16 + 2 * row_size }

pub fn RangeMinimum.new(keys: [u32], largest: Int) -> RangeMinimum {
  proved require keys.size <= u32.max_value(),
    largest <= u32.max_value(),
    every key in keys { key <= largest }
  claim result.keys == keys and result.largest == max(largest, 0)

  RangeMinimum.over(Column.new(keys, largest), largest, proof_only(keys))
}

// Builds the tree over keys that are already in a column.
pub fn RangeMinimum.over(
  take first_level: Column,
  largest: Int,
  take keys: ProofOnly<List<u32>>,
) -> RangeMinimum {
  spec filling = max(largest, 0)
  proved require keys.size <= u32.max_value(), first_level.holds(keys, filling)
  proved require largest <= u32.max_value(), every key in keys { key <= largest }
  claim result.keys == keys and result.largest == filling

  var levels: List<Column> = [first_level]
  if levels[0].row_count() <= 1 {
    return RangeMinimum { levels, keys, largest: proof_only(filling) }
  }

  var level = levels[0].row_minimums()
  levels.push(Column.new(level, largest))
  proof columns_have_minimums(levels[1], level, levels[0], keys, filling)
  while level.size > row_size {
    invariant levels[levels.size - 1].holds(level, filling)
      and every key in level { key <= largest }

    invariant levels.sum(column => column.size())
      <= room_for(keys.size) - (if level.size > row_size { level.size / 16 + row_size } else { 0 })
    invariant levels.size <= max_height and level.size <= 1 << (6 * (max_height + 1 - levels.size))
    decreases level.size

    level = row_minimums(level)
    levels.push(Column.new(level, largest))
  }

  RangeMinimum { levels, keys, largest: proof_only(filling) }
}

pub inline fn RangeMinimum.get(self, at: Size) -> u32 {
  proved require at < @keys.size
  claim result == @keys[at]

  @levels[0].get(at)
}

// Returns the smallest key of each row. The last row may be short.
pub fn row_minimums(keys: [u32]) -> List<u32> {
  claim are_minimums(result, keys)

  var minimums = List.filled(keys.size.ceil_div(row_size), u32(0))
  for row in 0..minimums.size {
    minimums[row] = keys.chunk_up_to(row, row_size).min() else never
  }

  minimums
}

pub spec fn is_in_row(keys: [u32], row: Int, key: Int) -> Bool {
  any at in max(row, 0) * row_size..min(row * row_size + row_size, keys.size) { keys[at] == key }
}

pub spec fn are_minimums(minimums: [u32], keys: [u32]) -> Bool {
  minimums.size == row_count_for(keys.size)
    and (every at in 0..keys.size { minimums[at / row_size] <= keys[at] })
    and every row in 0..minimums.size { is_in_row(keys, row, minimums[row]) }
}

// The word marks just those of a row's keys that are below the limit, from a position on.
pub spec fn marks_row(keys: [u32], marks: u64, row: Int, from: Int, limit: Int) -> Bool {
  every lane in 0..row_size {
    at = row * row_size + lane
    has_bit(marks, lane) == (max(from, 0) <= at < keys.size and keys[at] < limit)
  }
}

// Bit i of the marks stands for the key at row * 64 + i.
pub data MarkedRow { row: Size, marks: u64 }

// Finds the first key from a position on that's below the limit, and any others in its row.
pub inline fn RangeMinimum.next_below(self, from: Size, limit: u32) -> MarkedRow? {
  proved require limit <= @largest
  claim if result is some(found) {
    found.marks != 0 and marks_row(@keys, found.marks, found.row, from, limit)
  }

  claim Column.below.calls.size < 2 * max_height

  // It skips no key that's below the limit.
  claim every at in from..@keys.size {
    @keys[at] >= limit or (result is some(found) and at >= found.row * row_size)
  }

  // This climbs until a row has a match, and then follows the first match down.
  var at = from
  for height, level in @levels {
    invariant Column.below.calls.size == height
    invariant @is_clear(from, limit, height, at)
    invariant if height == 0 { at == from } else { at > above(from, height) }

    var row: Size = at / row_size
    if row >= level.row_count() {
      prove every key_at in from..@keys.size { @keys[key_at] >= limit } by {
        key_is_covered(self, key_at, height)
      }

      return none
    }

    var marks = level.below(row, limit) & (u64.max_value() <<% (at % row_size))
    proof first_mark(self, from, limit, height, at, row, marks)
    if marks != 0 {
      spec var start = at
      for lower_height, lower in reverse @levels[..height] {
        invariant Column.below.calls.size == 2 * height + 1 - lower_height
        invariant marks != 0 and 0 <= row < @levels[lower_height].size() / row_size
        invariant @marks_level(marks, lower_height, row, start, limit)
        invariant @is_clear(from, limit, lower_height, start) and start / row_size == row
        invariant (height == 0 and start == from)
          or (start > above(from, lower_height)
            and (lower_height == height or start == row * row_size))

        proof first_mark(self, from, limit, lower_height + 1, start, row, marks)
        row = row * row_size + marks.trailing_zeros()
        proof clear_between_levels(self, from, limit, lower_height, row)
        prove row_has(lower, row, @levels[lower_height + 1].at(row))
        marks = lower.below(row, limit)
        spec start = row * row_size
      }

      prove marks_row(@keys, marks, row, from, limit)
      return MarkedRow { row, marks }
    }

    at = row + 1
  }

  prove every key_at in from..@keys.size { @keys[key_at] >= limit } by {
    key_is_covered(self, key_at, @levels.size - 1)
  }

  none
}

// Finds the last key before a position that's below the limit.
pub inline fn RangeMinimum.last_below(self, end: Size, limit: u32) -> Size? {
  proved require end <= @keys.size, limit <= @largest
  claim if result is some(found) { found < end and @keys[found] < limit }
  claim every at in 0..end {
    @keys[at] >= limit or (result is some(found) and at <= found)
  }

  claim Column.below.calls.size < 2 * max_height

  // This climbs until a row has a match, and then follows the last match down.
  var level_end = end
  for height, level in @levels {
    invariant Column.below.calls.size == height
    invariant @is_clear_after(end, limit, height, level_end)
    invariant 0 <= level_end <= above(end, height)
    invariant if height < @levels.size {
      level_end <= @levels[height].size()
    } else {
      level_end == 0
    }

    if level_end == 0 { return none }

    row = (level_end - 1) / row_size
    marks = level.below(row, limit) & (u64.max_value() >> (row * row_size + row_size - level_end))
    proof last_mark(self, end, limit, height, level_end, row, marks)
    if marks != 0 {
      var at = last_marked(row, marks)
      for lower_height, lower in reverse @levels[..height] {
        invariant Column.below.calls.size == 2 * height + 1 - lower_height
        invariant 0 <= at < above(end, lower_height) and at < @levels[lower_height].size()
        invariant @levels[lower_height].at(at) < limit
        invariant @is_clear_after(end, limit, lower_height, at + 1)

        prove row_has(lower, at, @levels[lower_height + 1].at(at))
        lower_marks = lower.below(at, limit)
        proof clear_after_between_levels(self, end, limit, lower_height, at + 1)
        proof last_mark(self, end, limit, lower_height, (at + 1) * row_size, at, lower_marks)
        at = last_marked(at, lower_marks)
      }

      return at
    }

    proof clear_after_between_levels(self, end, limit, height, row)
    level_end = row
  }

  none
}

// Returns the position of the last key that a word marks in a row.
pub inline fn last_marked(row: Size, marks: u64) -> Size {
  proved require marks != 0, row <= u32.max_value()

  row * row_size + marks.bit_width() - 1
}

pub fn RangeMinimum.byte_count(self) -> Int {
  claim 0 <= result <= min(8 * @keys.size + 256, 4 * room_for(@keys.size))

  var total = 0
  for height, level in @levels {
    invariant 0 <= total <= 4 * @levels[..height].sum(lower => lower.size())

    total += level.byte_count()
  }

  total
}
