// A list of numbers that are stored end to end, each in as few bits as the largest needs. They're
// only read one at a time, so unlike a Column it has no rows to fill up.

part proofs/packed

import ../proofs/bits { has_member }

type Width = Int where 1 <= it <= 32

pub type Packed { words: List<u64>, width: Width, pub readonly numbers: ProofOnly<List<u32>> }
  claim @numbers.size <= u32.max_value() and @words.size == (@numbers.size * @width + 63) / 64
  claim every at, number in @numbers { is_stored(@words, at * @width, @width, number) }

// The number is in the bits from `first` on.
spec fn is_stored(words: [u64], first: Int, width: Int, number: u32) -> Bool {
  every bit in 0..32 {
    has_bit(number, bit) == (bit < width and has_member(words, first + bit))
  }
}

pub fn Packed.new(numbers: [u32], largest: Int) -> Packed {
  proved require numbers.size <= u32.max_value(),
    largest <= u32.max_value(),
    every number in numbers { number <= largest }
  claim result.numbers == numbers

  width = u32(max(largest, 1)).bit_width()
  var words = List.filled((numbers.size * width).ceil_div(64), u64(0))
  for at, number in numbers {
    // The numbers so far are stored.
    invariant every done in 0..at { is_stored(words, done * width, width, numbers[done]) }

    // Every bit after them is still clear.
    invariant every bit in at * width..words.size * 64 { not has_member(words, bit) }

    first = at * width
    spec before = words
    words[first / 64] |= u64(number) <<% (first % 64)
    if first % 64 + width > 64 { words[first / 64 + 1] = u64(number) >> (64 - first % 64) }
    proof number_is_added(before, words, first, width, number)
  }

  Packed { words, width, numbers: proof_only(numbers) }
}

pub inline fn Packed.get(self, at: Size) -> u32 {
  proved require at < @numbers.size
  claim result == @numbers[at]

  // If the number ends in the word that it starts in, the mask removes all of `high`.
  first = at * @width
  low = @words[first / 64] >> (first % 64)
  high = (@words[(first + @width - 1) / 64] <<% 1) <<% (63 - first % 64)
  u32((low | high) & ((u64(1) << @width) - 1))
}

pub fn Packed.byte_count(self) -> Int {
  claim 0 <= result <= 4 * @numbers.size.round_up(2)

  @words.size * 8
}
