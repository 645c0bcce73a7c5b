// Copies the items of a row that a word's bits mark, eight at a time and with no branch.

import ./column { row_size }

const group_size = 8
const batch_size = 4

// For each byte, the positions of its set bits. The compiler reads a group by it in one shuffle.
const set_bits: [[u32; group_size]; 256] = list_set_bits()

fn list_set_bits() -> [[u32; group_size]; 256] {
  var positions = [[u32(0); group_size]; 256]
  for byte in 0..256 {
    var rest = u8(byte)
    for at in 0..rest.count_ones() {
      positions[byte][at] = u32(rest.trailing_zeros())
      rest &= rest - 1
    }
  }

  positions
}

// Puts the marked items at the front of `to`, in order, and may overwrite the rest of it.
pub inline fn copy_marked(row: [u32], marks: u64, edit to: [u32]) {
  require row.size == row_size, to.size == row_size

  var count = 0
  for group in 0..row_size / group_size {
    byte = (marks >> (group * group_size)) & 0xff
    var items = [u32(0); group_size], picked = [u32(0); group_size]
    for lane in 0..group_size { items[lane] = row[group * group_size + lane] }
    for lane in 0..group_size { picked[lane] = items[set_bits[Int(byte)][lane] % group_size] }
    for lane in 0..group_size { to[count + lane] = picked[lane] }
    count += byte.count_ones()
  }
}

// Returns the members of a bit set, in order. It's made for sets with a few in each word.
pub inline fn set_members(words: [u64]) -> List<u32> {
  size = words.sum(word => word.count_ones())
  var members = List.filled(size + batch_size, u32(0)), count = 0
  for at, word in words {
    // A whole batch is written even if the word runs out, since a branch on that is a toss-up.
    var rest = word, next = count
    loop {
      edit batch = members[next..][..batch_size]
      for lane in 0..batch_size {
        batch[lane] = u32.wrap(at * 64 + rest.trailing_zeros())
        rest &= rest -% 1
      }

      if rest == 0 { break }
      next += batch_size
    }

    count += word.count_ones()
  }

  members.truncate(size)
  members
}

// Returns a copy of the items, with zeros after them to make up whole rows.
pub fn in_whole_rows(items: [u32]) -> List<u32> {
  var rows = List.filled(items.size.round_up(row_size), u32(0))
  rows[..items.size].copy_from(items)
  rows
}
