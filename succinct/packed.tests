import random

fn unpack(packed: Packed, size: Size) -> List<u32> { List.filled_by(size, at => packed.get(at)) }

test "any numbers read back" (numbers: List<u32>) {
  expect unpack(Packed.new(numbers, numbers.max() else 0), numbers.size) == numbers
}

test "at every width, the numbers read back and take just that many bits" {
  (width, size) = (each(1..=32), each(0, 1, 63, 64, 65, 200))
  largest = (1 << width) - 1
  var rng = random.new(width)
  numbers = List.filled_by(size, _ => u32([0, largest, rng.below(largest + 1)][rng.below(3)]))
  packed = Packed.new(numbers, largest)
  expect unpack(packed, size) == numbers
  expect packed.byte_count() == (size * width).ceil_div(64) * 8
}
