test "an order keeps nothing of the mat before, and finds the first bib that's read again" (
  mats: List<List<u8>>,
) {
  orders = mats.map(order => order.map(bib => u32(bib)))
  numbering = Numbering.new(orders)
  var order = MatOrder.new()
  for bibs in orders {
    var seen = Set<u32>()
    repeat = bibs.filter(bib => not seen.add(bib)).first()
    expect order.read(bibs, numbering) == repeat
    if repeat is not none { continue }
    expect order.ids.map(id => numbering.bibs[id]) == bibs
    expect order.is_recorded == numbering.bibs.map(bib => bibs.has(bib))
  }
}
