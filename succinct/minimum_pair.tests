import random

test "a search of either index finds just its own keys, wherever the two meet in a row" {
  size = each(0, 1, 31, 32, 33, 63, 64, 65, 200)
  var rng = random.new(size)
  (first_rate, second_rate) = (each(0.0, 0.05, 1.0), each(0.0, 0.05, 1.0))
  first = List.filled_by(size, _ => u32(if rng.chance(first_rate) { 2 } else { 3 }))
  second = List.filled_by(size, _ => u32(if rng.chance(second_rate) { 2 } else { 3 }))
  pair = MinimumPair.new(first, second, 3)
  for at in 0..=size {
    expect pair.next_in_first(at, 3) == plain_next(first, at, 3)
    expect pair.last_in_second(at, 3) == second[..at].find_last_where(key => key < 3)
  }
}

fn plain_next(keys: [u32], from: Size, limit: u32) -> MarkedRow? {
  found = from + try keys[from..].find_where(key => key < limit)
  var marks: u64 = 0
  for at in found..min((found + 1).round_up(64), keys.size) {
    if keys[at] < limit { marks |= u64(1) << (at % 64) }
  }

  MarkedRow { row: found / 64, marks }
}

test "two small indexes take one row between them" {
  keys = List.filled(32, u32(0))
  expect MinimumPair.new(keys, keys, 9).byte_count() == 64 * 2
}
