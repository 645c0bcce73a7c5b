test "a set's members come out in order" (words: List<u64>) {
  expected =
    List.filled_by(words.size * 64, n => u32(n)).filter(n => (words[n / 64] >> (n % 64)) & 1 == 1)

  expect members(words) == expected
}

test "adding and toggling agree with a plain set" (steps: List<(Bool, u8)>) {
  var set = empty(256), expected = Set<u32>()
  for (is_toggle, n) in steps {
    if is_toggle { toggle(edit set, n) } else { add(edit set, n) }
    if is_toggle and expected.has(n) { expected.swap_remove(n) } else { expected.add(n) }
    expect has(set, n) == expected.has(n)
  }

  expect members(set) == expected.keys().sorted()
}

test "a full set has just the numbers below its size" {
  size = each(0, 1, 63, 64, 65, 200)
  expect members(full(size)) == List.filled_by(size, n => u32(n))
}

test "two lists make a set of just the positions at which both are true" {
  size = each(0, 1, 63, 64, 65, 200)
  both = where_both(List.filled_by(size, n => n % 2 == 0), List.filled_by(size, n => n % 3 == 0))
  expect members(both) == List.filled_by(size.ceil_div(6), n => u32(6 * n))
}
