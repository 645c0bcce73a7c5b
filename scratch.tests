import sim

test "a list that's filled again keeps nothing of what it had" (earlier: List<u32>, size: u8) {
  var list = copy earlier
  refill(edit list, size, 7)
  expect list == List.filled(size, u32(7))
}

test "a list shrinks and grows again without asking for memory" {
  var list = List.filled(100, u32(0))
  byte_count = sim.bytes_allocated(() => {
    resize(edit list, 3)
    refill(edit list, 50, 7)
    resize(edit list, 100)
  })

  expect byte_count == 0 and list.size == 100
}
