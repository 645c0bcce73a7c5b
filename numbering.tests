fn expect_positions(mats: [List<u32>]) {
  numbering = Numbering.new(mats)
  expect numbering.bibs == Set.of(mats.flatten()).keys().sorted()
  var ids = List<u32>()
  for order in mats {
    numbering.write_ids(order, edit ids)
    expect ids.map(id => numbering.bibs[id]) == order
  }
}

test "an id is a position among the sorted bibs" (mats: List<List<u32>>) { expect_positions(mats) }

test "it is for bibs that are close together, at either end of their range" (mats: List<List<u8>>) {
  lowest = each(u32(0), 1000, u32.max_value() - 255)
  expect_positions(mats.map(order => order.map(offset => lowest + offset)))
}

test "a list selects just its own bibs, whatever else it has" (bibs: List<u8>, chosen: List<u8>) {
  step = each(u32(1), 16_000_000)
  numbering = Numbering.new([bibs.map(bib => step * bib)])
  chosen_bibs = chosen.map(bib => step * bib) + [u32.max_value()]
  id_set = numbering.select(chosen_bibs).id_set
  for id, bib in numbering.bibs { expect bit_set.has(id_set, u32(id)) == chosen_bibs.has(bib) }
}
