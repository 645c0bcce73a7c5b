import random

fn numbers_of_width(size: Size, width: Width, seed: Int) -> List<u32> {
  var rng = random.new(seed)
  List.filled_by(size, _ => u32(rng.below(1 << width)))
}

test "every number reads back, at every width" {
  width = each(0..=32)
  numbers = numbers_of_width(each(0, 1, 63, 64, 65, 200), width, width)
  planes = BitPlanes.new(numbers, width)
  expect List.filled_by(numbers.size, at => planes.get(at)) == numbers
}

test "below marks the smaller numbers, and never the filling of the last block" {
  width = each(0..=32)
  numbers = numbers_of_width(100, width, width)
  planes = BitPlanes.new(numbers, width)
  for limit in numbers + [0, u32((1 << width) - 1)] {
    var expected = [u64(0); 2]
    for at, number in numbers {
      if number < limit { expected[at / 64] |= u64(1) << (at % 64) }
    }

    expect [planes.below(0, limit), planes.below(1, limit)] == expected
  }
}

test "a number takes just its width" {
  expect BitPlanes.new(numbers_of_width(640, 11, 1), 11).byte_count() * 8 == 640 * 11
}
