// A list of numbers that each take only as many bits as the largest of them needs.

import ./bit_planes { Width }

// A number is read by one load of 8 bytes, so there are spare bytes after the last one.
pub type Packed { width: Width, bytes: List<u8> }

pub fn Packed.new(numbers: [u32]) -> Packed {
  width = (numbers.max() else 0).bit_width()
  var bytes = List.filled(numbers.size * width / 8 + 8, u8(0))

  // These are the bits that don't yet fill four bytes.
  var pending: u64 = 0, pending_count = 0, written = 0
  for number in numbers {
    pending |= u64(number) << pending_count
    pending_count += width
    if pending_count >= 32 {
      bytes.store_le32(written, u32.wrap(pending))
      written += 4
      pending >>= 32
      pending_count -= 32
    }
  }

  bytes.store_le32(written, u32(pending))
  Packed { width, bytes }
}

// The position has to be that of one of the numbers.
pub inline fn Packed.get(self, at: u32) -> u32 {
  bit = Int(at) * @width
  u32((@bytes.load_le64(bit / 8) >> (bit % 8)) & ((u64(1) << @width) - 1))
}

pub fn Packed.byte_count(self) -> Int { @bytes.size }
