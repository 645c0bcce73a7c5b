// Two range-minimum indexes with as many keys each, which share one tree. The least that a tree
// takes is a row, so one for each would cost a small field too much.
//
// The tree has the first index's keys and then the second's. Only this file knows that, and a
// search of one index never gives a position in the other.

import ./column { Column }
import ./range_minimum { MarkedRow, RangeMinimum, marks_row, max_height }
import ./rows { row_size }

pub type MinimumPair {
  tree: RangeMinimum,
  // How many keys each index has, and so where the second's begin.
  size: u32,
  // No key or limit is above this.
  pub readonly largest: u32,
}
  claim @tree.keys.size == 2 * @size and @tree.largest == @largest

pub spec fn MinimumPair.first(self) -> [u32] { @tree.keys[..@size] }
pub spec fn MinimumPair.second(self) -> [u32] { @tree.keys[@size..] }

pub fn MinimumPair.new(first: List<u32>, second: List<u32>, largest: Int) -> MinimumPair {
  proved require first.size == second.size,
    2 * first.size <= u32.max_value(),
    largest <= u32.max_value()
  proved require every key in first { key <= largest }, every key in second { key <= largest }
  claim result.first() == first and result.second() == second and result.largest == max(largest, 0)

  MinimumPair {
    tree: RangeMinimum.new(first + second, largest),
    size: u32(first.size),
    largest: u32(max(largest, 0)),
  }
}

// In the first index, finds the first key from a position on that's below the limit, and any others
// in its row.
pub inline fn MinimumPair.next_in_first(self, from: Size, limit: u32) -> MarkedRow? {
  proved require limit <= @largest
  claim if result is some(found) {
    found.marks != 0 and marks_row(@first(), found.marks, found.row, from, limit)
  }

  claim every at in from..@first().size {
    @first()[at] >= limit or (result is some(found) and at >= found.row * row_size)
  }

  claim Column.below.calls.size < 2 * max_height

  found = try @tree.next_below(from, limit)
  lanes_in_first = Int(@size) - found.row * row_size
  if lanes_in_first >= row_size { return found }
  if lanes_in_first <= found.marks.trailing_zeros() { return none }
  MarkedRow { row: found.row, marks: found.marks & ((u64(1) << lanes_in_first) - 1) }
}

// In the second index, finds the last key before a position that's below the limit.
pub inline fn MinimumPair.last_in_second(self, end: Size, limit: u32) -> Size? {
  proved require end <= @second().size, limit <= @largest
  claim if result is some(found) { found < end and @second()[found] < limit }
  claim every at in 0..end {
    @second()[at] >= limit or (result is some(found) and at <= found)
  }

  claim Column.below.calls.size < 2 * max_height

  Size.of((try @tree.last_below(Int(@size) + end, limit)) - Int(@size))
}

pub fn MinimumPair.byte_count(self) -> Int {
  claim 0 <= result <= 16 * @first().size + 256

  @tree.byte_count()
}
