// The lemmas behind the claims of marked.stet.

part of marked

// The build works this out, so that a proof needn't follow the loops above.
const is_table_right: Bool = lists_every_bit(set_bits)

fn lists_every_bit(table: [[u32; group_size]; 256]) -> Bool {
  every byte in 0..256 {
    every bit in 0..group_size { lists_bit(table[byte], u64(byte), bit) }
  }
}

fn lists_bit(positions: [u32; group_size], byte: u64, bit: Int) -> Bool {
  require 0 <= bit < group_size
  claim if result and has_bit(byte, bit) {
    ones_below(byte, bit) < group_size and positions[ones_below(byte, bit)] == bit
  }

  below = (byte & ((u64(1) << bit) - 1)).count_ones()
  (byte >> bit) & 1 == 0 or positions.get(below) == u32(bit)
}

proof fn table_lists_bit(byte: u64, bit: Int) {
  require byte < 256, 0 <= bit < group_size, has_bit(byte, bit)
  claim ones_below(byte, bit) < group_size
  claim set_bits[Int(byte)][ones_below(byte, bit)] == bit

  prove is_table_right
  prove lists_every_bit(set_bits)
  prove lists_bit(set_bits[Int(byte)], byte, bit)
}

proof fn group_counts(marks: u64, group: Int, lane: Int) {
  require 0 <= group < 8, 0 <= lane < 8

  spec byte = (marks >> (group * 8)) & 0xff
  claim has_bit(byte, lane) == has_bit(marks, group * 8 + lane)
  claim ones_below(marks, group * 8 + lane) == ones_below(marks, group * 8) + ones_below(byte, lane)

  claim ones_below(marks, group * 8 + 8) == ones_below(marks, group * 8) + byte.count_ones()

  claim if has_bit(byte, lane) { ones_below(byte, lane) < byte.count_ones() }
}

spec fn lists_members(members: [u32], words: [u64], count: Int) -> Bool {
  count <= members.size and every at in 0..count {
    has_member(words, members[at]) and members_below(words, members[at]) == at
  }
}

// `rest` is the word without its lowest `taken` set bits.
spec fn is_rest(rest: u64, word: u64, taken: Int) -> Bool {
  if rest == 0 {
    taken >= word.count_ones()
  } else {
    ones_below(word, rest.trailing_zeros()) == taken
      and every bit in rest.trailing_zeros()..64 { has_bit(rest, bit) == has_bit(word, bit) }
  }
}

proof fn take_lowest(rest: u64, word: u64, taken: Int) {
  require is_rest(rest, word, taken)
  claim is_rest(rest & (rest -% 1), word, taken + 1)
  claim (rest != 0) == (taken < word.count_ones())
  claim if rest != 0 { has_bit(word, rest.trailing_zeros()) }

  if rest != 0 {
    spec next = rest & (rest -% 1)
    lowest_bit(rest)
    lowest_bit(next)
    ones_rise(word, rest.trailing_zeros(), 64)
    ones_step(word, rest.trailing_zeros())
    ones_stay(word, rest.trailing_zeros() + 1, next.trailing_zeros())
  }
}

proof fn members_add_up(words: [u64], end: Int) {
  require 0 <= end <= words.size
  claim words[..end].sum(word => word.count_ones()) == members_below(words, end * 64)

  if end > 0 {
    members_add_up(words, end - 1)
    members_in_word(words, end - 1, 64)
  }
}

// What set_members claims of its result means that it has every member, in rising order.
pub proof fn members_are_listed(list: [u32], words: [u64]) {
  require list.size == members_below(words, words.size * 64), lists_members(list, words, list.size)
  claim every at in 0..list.size {
    every before in 0..at { list[before] < list[at] }
  }

  claim every n in 0..words.size * 64 {
    if has_member(words, n) {
      members_below(words, n) < list.size and list[members_below(words, n)] == n
    }
  } by {
    spec listed = list[members_below(words, n)]
    members_rise(words, min(n, listed), max(n, listed))
  }
}
