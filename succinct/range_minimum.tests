import random

fn positions_below(index: RangeMinimum, from: Size, to: Size, limit: u32) -> List<Int> {
  var positions = List<Int>()
  index.each_below(from, to, limit, at => positions.push(at))
  positions
}

test "it finds a smallest key in every range" (keys: List<u32>) {
  index = RangeMinimum.new(keys)
  for from in 0..keys.size {
    for to in from + 1..=keys.size {
      found = index.smallest(from, to)
      expect from <= found < to and keys[from..to].min() == keys[found]
    }
  }
}

test "it finds a smallest key in ranges that span many groups" {
  var rng = random.new(1)
  size = each(64, 65, 128, 193, 256, 1024, 1100)
  key_count = each(3, 1 << 32)
  keys = List.filled_by(size, _ => u32(rng.below(key_count)))
  index = RangeMinimum.new(keys)
  for from in 0..size by 7 {
    var least = keys[from]
    for last in from..size {
      least = min(least, keys[last])
      found = index.smallest(from, last + 1)
      expect from <= found <= last and keys[found] == least
    }
  }
}

test "it lists the keys below a limit, in order" (seed: u32) {
  var rng = random.new(seed)
  keys = List.filled_by(rng.below(1500), _ => u32(rng.below(200)))
  index = RangeMinimum.new(keys)
  for limit in [u32(0), 1, 2, 20, 100, 199, 200] {
    to = rng.below(keys.size + 1)
    from = rng.below(to + 1)
    var expected = List<Int>()
    for at in from..to {
      if keys[at] < limit { expected.push(at) }
    }

    expect positions_below(index, from, to, limit) == expected
  }
}

test "falling matches with gaps between them, which nest the deepest, are all listed" {
  keys = List.filled_by(20_000, at => if at % 2 == 0 { u32.max_value() } else { u32(20_000 - at) })
  found = positions_below(RangeMinimum.new(keys), 0, keys.size, 20_000)
  expect found == List.filled_by(10_000, n => 2 * n + 1)
}
