// Words and lemmas for bit sets, in which number n is bit n % 64 of word n / 64.

import ./counting { rank }

pub spec fn has_member(words: [u64], n: Int) -> Bool {
  0 <= n < words.size * 64 and has_bit(words[n / 64], n % 64)
}

pub spec fn members_below(words: [u64], end: Int) -> Int {
  claim 0 <= result <= max(end, 0)

  rank(n => has_member(words, n), end)
}

// How many of a word's lowest `end` bits are set.
pub spec fn ones_below(word: u64, end: Int) -> Int {
  opaque

  claim 0 <= result <= max(end, 0)

  if end <= 0 {
    0
  } else if end >= 64 {
    word.count_ones()
  } else {
    (word & ((u64(1) << end) - 1)).count_ones()
  }
}

pub proof fn ones_step(word: u64, bit: Int) {
  require 0 <= bit < 64
  claim ones_below(word, bit + 1) == ones_below(word, bit) + Int(has_bit(word, bit)) by {
    unfold ones_below(word, bit + 1)
    unfold ones_below(word, bit)
    cases bit
  }
}

// A word that marks the numbers that pass, from `base` on, also counts them.
pub proof fn word_counts(word: u64, passes: fn(Int) -> Bool, base: Int, end: Int) {
  require 0 <= base, 0 <= end <= 64
  require every bit in 0..end { has_bit(word, bit) == passes(base + bit) }
  decreases end
  claim rank(passes, base + end) == rank(passes, base) + ones_below(word, end)

  if end > 0 {
    word_counts(word, passes, base, end - 1)
    ones_step(word, end - 1)
  }
}

pub proof fn members_in_word(words: [u64], at: Int, end: Int) {
  require 0 <= at < words.size, 0 <= end <= 64
  claim members_below(words, at * 64 + end)
    == members_below(words, at * 64) + ones_below(words[at], end)

  word_counts(words[at], n => has_member(words, n), at * 64, end)
}
