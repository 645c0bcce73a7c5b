// Copies the items of a row that a word's bits mark, eight at a time and with no branch.

part proofs/marked

import ../proofs/bits { ones_below }
import ./rows { row_size }

const group_size = 8

// For each byte, the positions of its set bits. The compiler reads a group by it in one shuffle.
const set_bits: [[u32; group_size]; 256] = list_set_bits()

fn list_set_bits() -> [[u32; group_size]; 256] {
  var positions = [[u32(0); group_size]; 256]
  for byte in 0..256 {
    var rest = u8(byte)
    for at in 0..rest.count_ones() {
      positions[byte][at] = u32(rest.trailing_zeros())
      rest &= rest -% 1
    }
  }

  positions
}

// Puts the marked items at the front of `to`, in order, and may overwrite the rest of it.
pub inline fn copy_marked(row: [u32], marks: u64, edit to: [u32]) {
  require row.size == row_size, to.size == row_size
  claim every bit in 0..row_size {
    if has_bit(marks, bit) { to[ones_below(marks, bit)] == row[bit] }
  }

  var count = 0
  for group in 0..row_size / group_size {
    invariant count == ones_below(marks, group * group_size)
    invariant every bit in 0..group * group_size {
      if has_bit(marks, bit) {
        ones_below(marks, bit) < count and to[ones_below(marks, bit)] == row[bit]
      }
    }

    byte = (marks >> (group * group_size)) & 0xff
    var items = [u32(0); group_size], picked = [u32(0); group_size]
    for lane in 0..group_size { items[lane] = row[group * group_size + lane] }
    for lane in 0..group_size { picked[lane] = items[set_bits[Int(byte)][lane] % group_size] }
    for lane in 0..group_size { to[count + lane] = picked[lane] }
    prove every bit in group * group_size..group * group_size + group_size {
      if has_bit(marks, bit) {
        ones_below(marks, bit) < count + byte.count_ones()
          and to[ones_below(marks, bit)] == row[bit]
      }
    } by {
      group_counts(marks, group, bit - group * group_size)
      table_lists_bit(byte, bit - group * group_size)
    }

    proof group_counts(marks, group, 0)
    count += byte.count_ones()
  }
}
