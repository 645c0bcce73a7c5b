// Sets of numbers that are kept as plain lists of words. Number n is bit n % 64 of word n / 64.

part proofs/bit_set

import ../proofs/bits {
  has_member, lowest_bit, members_below, members_in_word, members_rise, ones_below, ones_rise,
  ones_stay, ones_step,
}
import ./rows { row_count_for }

// How many members are listed at a time.
const batch_size = 4

// Returns a set with no members, and room for the numbers below `size`.
pub inline fn empty(size: Size) -> List<u64> {
  claim result.size == row_count_for(size)
  claim every n in 0..result.size * 64 { not has_member(result, n) }

  List.filled(size.ceil_div(64), u64(0))
}

// Returns the set of all the numbers below `size`.
pub fn full(size: Size) -> List<u64> {
  claim result.size == row_count_for(size)
  claim every n in 0..result.size * 64 { has_member(result, n) == (n < size) }

  var words = List.filled(size.ceil_div(64), u64.max_value())
  if size % 64 != 0 { words[size / 64] = (u64(1) << (size % 64)) - 1 }
  words
}

// Returns the set of the positions at which both lists are true.
pub simd fn where_both(a: [Bool], b: [Bool]) -> List<u64> {
  proved require a.size == b.size
  claim result.size == row_count_for(a.size)
  claim every n in 0..result.size * 64 { has_member(result, n) == (n < a.size and a[n] and b[n]) }

  var words = empty(a.size)
  for at in 0..words.size {
    var word: u64 = 0
    for bit in 0..min(a.size - at * 64, 64) {
      invariant every lane in 0..64 {
        has_bit(word, lane) == (lane < bit and a[at * 64 + lane] and b[at * 64 + lane])
      }

      word |= u64(Int(a[at * 64 + bit] & b[at * 64 + bit])) << bit
    }

    words[at] = word
  }

  words
}

pub inline fn has(set: [u64], n: u32) -> Bool {
  proved require n / 64 < set.size
  claim result == has_member(set, n)

  (set[n / 64] >> (n % 64)) & 1 == 1
}

pub inline fn add(edit set: [u64], n: u32) {
  proved require n / 64 < set.size
  claim every other in 0..set.size * 64 {
    has_member(set, other) == (other == n or has_member(old set, other))
  }

  set[n / 64] |= u64(1) << (n % 64)
}

pub inline fn toggle(edit set: [u64], n: u32) {
  proved require n / 64 < set.size
  claim every other in 0..set.size * 64 {
    has_member(set, other) == (has_member(old set, other) != (other == n))
  }

  set[n / 64] ^= u64(1) << (n % 64)
}

// Returns the members of a bit set, in order. It's made for sets with a few in each word.
pub inline fn members(words: [u64]) -> List<u32> {
  proved require words.size * 64 <= 1 << 32
  claim result.size == members_below(words, words.size * 64)
  claim every at, member in result {
    has_member(words, member) and members_below(words, member) == at
  }

  size = words.sum(word => word.count_ones())
  proof members_add_up(words, words.size)
  var list = List.filled(size + batch_size, u32(0)), count = 0
  for at, word in words {
    invariant list.size == size + batch_size and count == members_below(words, at * 64)
    invariant lists_members(list, words, count)

    proof members_in_word(words, at, 64)
    proof members_rise(words, at * 64 + 64, words.size * 64)

    // A whole batch is written even if the word runs out, since a branch on that is a toss-up.
    var rest = word, next = count
    loop {
      invariant list.size == size + batch_size and count <= next <= count + word.count_ones()
      invariant is_rest(rest, word, next - count)
      invariant lists_members(list, words, next)
      decreases count + 64 - next

      edit batch = list[next..][..batch_size]
      for lane in 0..batch_size {
        invariant is_rest(rest, word, next - count + lane)
        invariant list.size == size + batch_size
        invariant lists_members(list, words, min(next + lane, count + word.count_ones()))

        proof take_lowest(rest, word, next - count + lane)
        proof members_in_word(words, at, rest.trailing_zeros())
        batch[lane] = u32.wrap(at * 64 + rest.trailing_zeros())
        rest &= rest -% 1
      }

      proof take_lowest(rest, word, next - count + batch_size)
      if rest == 0 { break }
      next += batch_size
    }

    count += word.count_ones()
  }

  list.truncate(size)
  list
}
