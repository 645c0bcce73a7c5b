import random

fn read_back(numbers: [u32]) -> List<u32> {
  packed = Packed.new(numbers)
  List.filled_by(numbers.size, at => packed.get(u32(at)))
}

test "any numbers read back" (numbers: List<u32>) { expect read_back(numbers) == numbers }

test "they do at every width, and at every offset in a byte" {
  width = each(0..=32)
  var rng = random.new(width)
  numbers = List.filled_by(each(0..=9), _ => u32(rng.below(1 << width))) + [u32((1 << width) - 1)]
  expect read_back(numbers) == numbers
}

test "a number takes just the width of the largest" {
  expect Packed.new(List.filled_by(800, n => u32(n))).byte_count() == 800 * 10 / 8 + 8
}
