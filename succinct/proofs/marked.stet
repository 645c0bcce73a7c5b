// The lemmas behind the claims of marked.stet.

part of marked

// The build works this out, so that a proof needn't follow the loops above.
const is_table_right: Bool = lists_every_bit(set_bits)

fn lists_every_bit(table: [[u32; group_size]; 256]) -> Bool {
  every byte in 0..256 {
    every bit in 0..group_size { lists_bit(table[byte], u64(byte), bit) }
  }
}

fn lists_bit(positions: [u32; group_size], byte: u64, bit: Int) -> Bool {
  require 0 <= bit < group_size
  claim if result and has_bit(byte, bit) {
    ones_below(byte, bit) < group_size and positions[ones_below(byte, bit)] == bit
  }

  below = (byte & ((u64(1) << bit) - 1)).count_ones()
  (byte >> bit) & 1 == 0 or positions.get(below) == u32(bit)
}

proof fn table_lists_bit(byte: u64, bit: Int) {
  require byte < 256, 0 <= bit < group_size, has_bit(byte, bit)
  claim ones_below(byte, bit) < group_size
  claim set_bits[Int(byte)][ones_below(byte, bit)] == bit

  prove is_table_right
  prove lists_every_bit(set_bits)
  prove lists_bit(set_bits[Int(byte)], byte, bit)
}

proof fn group_counts(marks: u64, group: Int, lane: Int) {
  require 0 <= group < 8, 0 <= lane < 8

  spec byte = (marks >> (group * 8)) & 0xff
  claim has_bit(byte, lane) == has_bit(marks, group * 8 + lane)
  claim ones_below(marks, group * 8 + lane) == ones_below(marks, group * 8) + ones_below(byte, lane)

  claim ones_below(marks, group * 8 + 8) == ones_below(marks, group * 8) + byte.count_ones()

  claim if has_bit(byte, lane) { ones_below(byte, lane) < byte.count_ones() }
}
