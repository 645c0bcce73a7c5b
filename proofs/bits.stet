// Words and lemmas for bit sets, in which number n is bit n % 64 of word n / 64.

import ./counting { rank }

pub spec fn has_member(words: [u64], n: Int) -> Bool {
  0 <= n < words.size * 64 and has_bit(words[n / 64], n % 64)
}

pub spec fn members_below(words: [u64], end: Int) -> Int {
  claim 0 <= result <= max(end, 0)

  rank(n => has_member(words, n), end)
}

// How many of a word's lowest `end` bits are set.
pub spec fn ones_below(word: u64, end: Int) -> Int {
  opaque

  claim 0 <= result <= max(end, 0)

  if end <= 0 {
    0
  } else if end >= 64 {
    word.count_ones()
  } else {
    (word & ((u64(1) << end) - 1)).count_ones()
  }
}

pub proof fn ones_step(word: u64, bit: Int) {
  require 0 <= bit < 64
  claim ones_below(word, bit + 1) == ones_below(word, bit) + Int(has_bit(word, bit))
}

// A word that marks the numbers that pass, from `base` on, also counts them.
pub proof fn word_counts(word: u64, passes: fn(Int) -> Bool, base: Int, end: Int) {
  require 0 <= base, 0 <= end <= 64
  require every bit in 0..end { has_bit(word, bit) == passes(base + bit) }
  decreases end
  claim rank(passes, base + end) == rank(passes, base) + ones_below(word, end)

  if end > 0 {
    word_counts(word, passes, base, end - 1)
    ones_step(word, end - 1)
  }
}

pub proof fn members_in_word(words: [u64], at: Int, end: Int) {
  require 0 <= at < words.size, 0 <= end <= 64
  claim members_below(words, at * 64 + end)
    == members_below(words, at * 64) + ones_below(words[at], end)

  word_counts(words[at], n => has_member(words, n), at * 64, end)
}

pub proof fn members_rise(words: [u64], low: Int, high: Int) {
  require 0 <= low <= high
  claim members_below(words, low) <= members_below(words, high)
  claim if low < high and has_member(words, low) {
    members_below(words, low) < members_below(words, high)
  }
}

pub proof fn ones_rise(word: u64, low: Int, high: Int) {
  require 0 <= low <= high <= 64
  decreases high
  claim ones_below(word, low) <= ones_below(word, high)
  claim if low < high and has_bit(word, low) { ones_below(word, low) < ones_below(word, high) }

  if low < high {
    ones_rise(word, low, high - 1)
    ones_step(word, high - 1)
  }
}

pub proof fn ones_stay(word: u64, low: Int, high: Int) {
  require 0 <= low <= high <= 64, every bit in low..high { not has_bit(word, bit) }
  decreases high
  claim ones_below(word, low) == ones_below(word, high)

  if low < high {
    ones_stay(word, low, high - 1)
    ones_step(word, high - 1)
  }
}

pub proof fn lowest_bit(word: u64) {
  spec lowest = word.trailing_zeros()
  claim (lowest == 64) == (word == 0)
  claim word == 0 or has_bit(word, lowest)
  claim every bit in 0..lowest { not has_bit(word, bit) }
  claim every bit in 0..64 {
    has_bit(word & (word -% 1), bit) == (has_bit(word, bit) and bit != lowest)
  }
}

pub proof fn ones_from(word: u64, start: Int) {
  require 0 <= start < 64
  claim (word >> start).count_ones() == word.count_ones() - ones_below(word, start) by {
    unfold ones_below(word, start)
  }
}

pub proof fn highest_bit(word: u64) {
  claim (word.bit_width() == 0) == (word == 0)
  claim word == 0 or has_bit(word, word.bit_width() - 1)
  claim every bit in word.bit_width()..64 { not has_bit(word, bit) }
}

pub proof fn highest_bit_is_cleared(word: u64) {
  require word != 0

  spec rest = word ^ (u64(1) << (word.bit_width() - 1))
  claim rest < word and rest.bit_width() < word.bit_width()
  claim every bit in 0..word.bit_width() - 1 { has_bit(rest, bit) == has_bit(word, bit) }
  claim every bit in rest.bit_width()..word.bit_width() - 1 { not has_bit(word, bit) }
}
