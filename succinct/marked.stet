// Copies the items of a row that a word's bits mark, eight at a time and with no branch.

part proofs/marked

import ../proofs/bits {
  has_member, lowest_bit, members_below, members_in_word, members_rise, ones_below, ones_rise,
  ones_stay, ones_step,
}
import ./column { row_size }

const group_size = 8
const batch_size = 4

// For each byte, the positions of its set bits. The compiler reads a group by it in one shuffle.
const set_bits: [[u32; group_size]; 256] = list_set_bits()

fn list_set_bits() -> [[u32; group_size]; 256] {
  var positions = [[u32(0); group_size]; 256]
  for byte in 0..256 {
    var rest = u8(byte)
    for at in 0..rest.count_ones() {
      positions[byte][at] = u32(rest.trailing_zeros())
      rest &= rest -% 1
    }
  }

  positions
}

// Puts the marked items at the front of `to`, in order, and may overwrite the rest of it.
pub inline fn copy_marked(row: [u32], marks: u64, edit to: [u32]) {
  require row.size == row_size, to.size == row_size
  claim every bit in 0..row_size {
    if has_bit(marks, bit) { to[ones_below(marks, bit)] == row[bit] }
  }

  var count = 0
  for group in 0..row_size / group_size {
    invariant count == ones_below(marks, group * group_size)
    invariant every bit in 0..group * group_size {
      if has_bit(marks, bit) {
        ones_below(marks, bit) < count and to[ones_below(marks, bit)] == row[bit]
      }
    }

    byte = (marks >> (group * group_size)) & 0xff
    var items = [u32(0); group_size], picked = [u32(0); group_size]
    for lane in 0..group_size { items[lane] = row[group * group_size + lane] }
    for lane in 0..group_size { picked[lane] = items[set_bits[Int(byte)][lane] % group_size] }
    for lane in 0..group_size { to[count + lane] = picked[lane] }
    prove every bit in group * group_size..group * group_size + group_size {
      if has_bit(marks, bit) {
        ones_below(marks, bit) < count + byte.count_ones()
          and to[ones_below(marks, bit)] == row[bit]
      }
    } by {
      group_counts(marks, group, bit - group * group_size)
      table_lists_bit(byte, bit - group * group_size)
    }

    proof group_counts(marks, group, 0)
    count += byte.count_ones()
  }
}

// Returns the members of a bit set, in order. It's made for sets with a few in each word.
pub inline fn set_members(words: [u64]) -> List<u32> {
  proved require words.size * 64 <= 1 << 32
  claim result.size == members_below(words, words.size * 64)
  claim every at, member in result {
    has_member(words, member) and members_below(words, member) == at
  }

  size = words.sum(word => word.count_ones())
  proof members_add_up(words, words.size)
  var members = List.filled(size + batch_size, u32(0)), count = 0
  for at, word in words {
    invariant members.size == size + batch_size and count == members_below(words, at * 64)
    invariant lists_members(members, words, count)

    proof members_in_word(words, at, 64)
    proof members_rise(words, at * 64 + 64, words.size * 64)

    // A whole batch is written even if the word runs out, since a branch on that is a toss-up.
    var rest = word, next = count
    loop {
      invariant members.size == size + batch_size and count <= next <= count + word.count_ones()
      invariant is_rest(rest, word, next - count)
      invariant lists_members(members, words, next)
      decreases count + 64 - next

      edit batch = members[next..][..batch_size]
      for lane in 0..batch_size {
        invariant is_rest(rest, word, next - count + lane)
        invariant members.size == size + batch_size
        invariant lists_members(members, words, min(next + lane, count + word.count_ones()))

        proof take_lowest(rest, word, next - count + lane)
        proof members_in_word(words, at, rest.trailing_zeros())
        batch[lane] = u32.wrap(at * 64 + rest.trailing_zeros())
        rest &= rest -% 1
      }

      proof take_lowest(rest, word, next - count + batch_size)
      if rest == 0 { break }
      next += batch_size
    }

    count += word.count_ones()
  }

  members.truncate(size)
  members
}

// Returns a copy of the items, with zeros after them to make up whole rows.
pub fn in_whole_rows(items: [u32]) -> List<u32> {
  claim result.size == items.size.round_up(row_size) and result[..items.size] == items

  var rows = List.filled(items.size.round_up(row_size), u32(0))
  rows[..items.size].copy_from(items)
  rows
}
