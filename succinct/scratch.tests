import sim

test "a list that's filled again keeps nothing of what it had" (
  earlier: List<u32>,
  items: List<u32>,
) {
  var list = copy earlier
  refill_from(edit list, items, item => item / 2)
  expect list == items.map(item => item / 2)

  refill(edit list, earlier.size, 7)
  expect list == List.filled(earlier.size, u32(7))
}

test "it asks for no memory while the list has room" {
  var list = List.filled(100, u32(0))
  items = List.filled(100, u32(1))
  byte_count = sim.bytes_allocated(() => {
    refill(edit list, 3, 7)
    refill_from(edit list, items, item => item + 1)
  })

  expect byte_count == 0
}
