fn expect_marked_items(marks: u64) {
  row = List.filled_by(64, lane => u32.max_value() - u32(lane))
  var to = List.filled(64, u32(0))
  copy_marked(row, marks, edit to)
  expect to[..marks.count_ones()] == row.filter(item => (marks >> (~item)) & 1 == 1)
}

test "it copies the marked items, in order" (marks: u64) { expect_marked_items(marks) }

test "it does for every byte, in every group" {
  for byte in 0..256 { expect_marked_items(u64(byte) * 0x0101_0101_0101_0101) }
}

test "whole rows have the items first, and less than a row after them" {
  items = List.filled(each(0, 1, 63, 64, 65), u32(7))
  rows = in_whole_rows(items)
  expect rows.starts_with(items) and rows.size % 64 == 0 and rows.size < items.size + 64
}

test "a set's members come out in order" (words: List<u64>) {
  expected =
    List.filled_by(words.size * 64, n => u32(n)).filter(n => (words[n / 64] >> (n % 64)) & 1 == 1)

  expect set_members(words) == expected
}
