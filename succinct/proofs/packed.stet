// Why writing a number after the others changes only its own bits.

part of packed

proof fn number_is_added(before: [u64], after: [u64], first: Int, width: Width, number: u32) {
  spec (at, shift) = (first / 64, first % 64)

  require 0 <= first,
    first + width <= before.size * 64,
    after.size == before.size,
    number < 1 << width
  require every bit in first..before.size * 64 { not has_member(before, bit) }
  require every other in 0..after.size {
    after[other]
      == if other == at {
        before[at] | (u64(number) <<% shift)
      } else if other == at + 1 and shift + width > 64 {
        u64(number) >> (64 - shift)
      } else {
        before[other]
      }
  }

  claim every bit in 0..after.size * 64 {
    has_member(after, bit)
      == if bit < first {
        has_member(before, bit)
      } else {
        bit < first + width and has_bit(number, bit - first)
      }
  }
}
