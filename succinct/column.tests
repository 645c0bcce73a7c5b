import random

// The largest is always among them, unless there are none.
fn numbers_up_to(largest: Int, size: Size) -> List<u32> {
  var rng = random.new(largest)
  List.filled_by(size, at => u32(if at == size / 2 { largest } else { rng.below(largest + 1) }))
}

test "any numbers read back" (numbers: List<u32>) {
  column = Column.new(numbers, numbers.max() else 0)
  expect List.filled_by(numbers.size, at => column.get(at)) == numbers
}

test "every number reads back, at every width" {
  largest = (1 << each(0..=32)) - 1
  numbers = numbers_up_to(largest, each(0, 1, 63, 64, 65, 200))
  column = Column.new(numbers, largest)
  expect List.filled_by(numbers.size, at => column.get(at)) == numbers
}

test "below marks the smaller numbers, and never the filling of the last row" {
  largest = (1 << each(0..=32)) - 1
  numbers = numbers_up_to(largest, 100)
  column = Column.new(numbers, largest)
  for limit in numbers + [0] {
    var expected = [u64(0); 2]
    for at, number in numbers {
      if number < limit { expected[at / 64] |= u64(1) << (at % 64) }
    }

    expect [column.below(0, limit), column.below(1, limit)] == expected
  }
}

test "each row has its minimum, at either width" {
  largest = each(65_535, 65_536)
  numbers = numbers_up_to(largest, each(0, 1, 64, 65, 200))
  expect Column.new(numbers, largest).row_minimums()
    == numbers.chunks(64).filter_map(row => row.min())
}

test "a number takes 16 bits if the largest fits in them" {
  expect Column.new(numbers_up_to(65_535, 640), 65_535).byte_count() == 640 * 2
  expect Column.new(numbers_up_to(65_536, 640), 65_536).byte_count() == 640 * 4
}

test "runs are compared pair by pair, and a number at the limit isn't greater" {
  limit = each(u32(9), u32.max_value())
  column = Column.new([0, 5, 5, 5, 5, 0, 4, 5, 6, limit] + List.filled(22, u32(0)), limit)
  compared = column.compare_runs(5, 1, 0, [1, 0], [70, 71], limit, (label, less, greater) => {
    (label, less & 0b1111, greater & 0b1111)
  })

  expect compared == [(71, 0b0001, 0b0100), (70, 0, 0)]
}
