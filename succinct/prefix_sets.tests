import random

test "every prefix has just the ids before its end, even if the order lacks some ids" {
  id_count = each(1, 31, 32, 33, 64, 127, 128, 129, 2048, 2049, 3000)
  var rng = random.new(id_count), order = List.filled_by(id_count, id => u32(id))
  rng.shuffle(edit order)
  order.truncate(each(id_count, id_count * 2 / 3))

  sets = PrefixSets.new(order, id_count)
  var expected = List.filled(id_count.ceil_div(64), u64(0))
  var set = List.filled(expected.size, u64.max_value())
  for end, id in order {
    sets.write_prefix(end, edit set)
    expect set == expected
    expected[id / 64] |= u64(1) << (id % 64)
  }
}

test "the sets take 64 bits for each id, beside the order's 16" {
  order = List.filled_by(65_536, id => u32(id))
  expect PrefixSets.new(order, order.size).byte_count() == 65_536 * (64 + 16) / 8
}
