fn expect_marked_items(marks: u64) {
  row = List.filled_by(64, lane => u32.max_value() - u32(lane))
  var to = List.filled(64, u32(0))
  copy_marked(row, marks, edit to)
  expect to[..marks.count_ones()] == row.filter(item => (marks >> (~item)) & 1 == 1)
}

test "it copies the marked items, in order" (marks: u64) { expect_marked_items(marks) }

test "it does for every byte, in every group" {
  for byte in 0..256 { expect_marked_items(u64(byte) * 0x0101_0101_0101_0101) }
}
