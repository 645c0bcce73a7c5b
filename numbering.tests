fn expect_positions(mats: [List<u32>]) {
  numbering = Numbering.new(mats)
  expect numbering.bibs == Set.of(mats.flatten()).keys().sorted()
  for order in mats {
    expect numbering.ids(order).map(id => numbering.bibs[id]) == order
  }
}

test "an id is a position among the sorted bibs" (mats: List<List<u32>>) { expect_positions(mats) }

test "it is for bibs that are close together, at either end of their range" (mats: List<List<u8>>) {
  lowest = each(u32(0), 1000, u32.max_value() - 255)
  expect_positions(mats.map(order => order.map(offset => lowest + offset)))
}
