import random

fn positions_below(index: RangeMinimum, from: Size, limit: u32) -> List<Int> {
  var positions = List<Int>(), at = from
  while index.next_below(at, limit) is some(found) {
    expect found.marks != 0
    for lane in 0..64 {
      if (found.marks >> lane) & 1 == 1 { positions.push(found.row * 64 + lane) }
    }

    at = (found.row + 1) * 64
  }

  positions
}

fn plain_positions_below(keys: [u32], from: Size, limit: u32) -> List<Int> {
  var positions = List<Int>()
  for at in from..keys.size {
    if keys[at] < limit { positions.push(at) }
  }

  positions
}

test "it finds the keys below any limit, from every position" (keys: List<u32>, limit: u32) {
  index = RangeMinimum.new(keys, u32.max_value())
  for from in 0..=keys.size {
    expect positions_below(index, from, limit) == plain_positions_below(keys, from, limit)
  }
}

test "it finds a lone key in a tree of one, two or three levels" {
  size = each(1, 64, 65, 128, 193, 4096, 4097, 9000)
  lone = each(0, size / 2, size - 1)
  largest = each(u32(3), u32.max_value())
  var keys = List.filled(size, largest)
  keys[lone] = 2
  index = RangeMinimum.new(keys, largest)
  for from in [0, lone / 2, lone] { expect positions_below(index, from, 3) == [lone] }
  expect index.next_below(lone + 1, 3) is none and index.next_below(0, 2) is none
}

test "it lists the keys below a limit, in order" (seed: u32) {
  var rng = random.new(seed)
  keys = List.filled_by(rng.below(5000), _ => u32(rng.below(200)))
  index = RangeMinimum.new(keys, 200)
  for limit in [u32(0), 1, 2, 20, 100, 199, 200] {
    from = rng.below(keys.size + 1)
    expect positions_below(index, from, limit) == plain_positions_below(keys, from, limit)
  }
}

test "falling matches with gaps between them are all listed" {
  keys = List.filled_by(20_000, at => if at % 2 == 0 { u32.max_value() } else { u32(20_000 - at) })
  found = positions_below(RangeMinimum.new(keys, u32.max_value()), 0, 20_000)
  expect found == List.filled_by(10_000, n => 2 * n + 1)
}

test "it finds the last key below any limit, before every position" (keys: List<u32>, limit: u32) {
  index = RangeMinimum.new(keys, u32.max_value())
  for end in 0..=keys.size {
    expect index.last_below(end, limit) == keys[..end].find_last_where(key => key < limit)
  }
}

test "it steps back through the keys below a limit, in a tree of one, two or three levels" {
  size = each(1, 64, 65, 128, 4096, 4097, 9000)
  largest = each(u32(3), u32.max_value())
  step = each(1, 63, 64, 1000, 8999)
  keys = List.filled_by(size, at => if at % step == 0 { u32(2) } else { largest })
  index = RangeMinimum.new(keys, largest)

  var positions = List<Int>()
  while index.last_below(positions.last() else size, 3) is some(at) { positions.push(at) }
  expect positions.reversed() == plain_positions_below(keys, 0, 3)
  expect index.last_below(size, 2) is none
}
