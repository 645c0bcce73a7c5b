// The lemmas behind the claims of bit_set.stet.

part of bit_set

spec fn lists_members(list: [u32], words: [u64], count: Int) -> Bool {
  count <= list.size and every at in 0..count {
    has_member(words, list[at]) and members_below(words, list[at]) == at
  }
}

// `rest` is the word without its lowest `taken` set bits.
spec fn is_rest(rest: u64, word: u64, taken: Int) -> Bool {
  if rest == 0 {
    taken >= word.count_ones()
  } else {
    ones_below(word, rest.trailing_zeros()) == taken
      and every bit in rest.trailing_zeros()..64 { has_bit(rest, bit) == has_bit(word, bit) }
  }
}

proof fn take_lowest(rest: u64, word: u64, taken: Int) {
  require is_rest(rest, word, taken)
  claim is_rest(rest & (rest -% 1), word, taken + 1)
  claim (rest != 0) == (taken < word.count_ones())
  claim if rest != 0 { has_bit(word, rest.trailing_zeros()) }

  if rest != 0 {
    spec next = rest & (rest -% 1)
    lowest_bit(rest)
    lowest_bit(next)
    ones_rise(word, rest.trailing_zeros(), 64)
    ones_step(word, rest.trailing_zeros())
    ones_stay(word, rest.trailing_zeros() + 1, next.trailing_zeros())
  }
}

proof fn members_add_up(words: [u64], end: Int) {
  require 0 <= end <= words.size
  claim words[..end].sum(word => word.count_ones()) == members_below(words, end * 64)

  if end > 0 {
    members_add_up(words, end - 1)
    members_in_word(words, end - 1, 64)
  }
}

// What `members` claims of its result means that it has every member, in rising order.
pub proof fn members_are_listed(list: [u32], words: [u64]) {
  require list.size == members_below(words, words.size * 64), lists_members(list, words, list.size)
  claim every at in 0..list.size {
    every before in 0..at { list[before] < list[at] }
  }

  claim every n in 0..words.size * 64 {
    if has_member(words, n) {
      members_below(words, n) < list.size and list[members_below(words, n)] == n
    }
  } by {
    spec listed = list[members_below(words, n)]
    members_rise(words, min(n, listed), max(n, listed))
  }
}
