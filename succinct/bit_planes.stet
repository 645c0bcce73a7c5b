// A list of numbers stored sideways, so that 64 of them can be compared with a limit at once.
//
// The numbers are cut into blocks of 64. A block is one word for each bit of the numbers' width:
// its first word has the lowest bit of all 64 numbers, its second word the next bit, and so on.

pub const block_size = 64

// How many bits each number has.
pub type Width = Int where 0 <= it <= 32

pub type BitPlanes { width: Width, words: List<u64> }

// The last block is filled up with the largest number of this width, which is below no limit.
pub fn BitPlanes.new(numbers: [u32], width: Width) -> BitPlanes {
  require numbers.all(number => number.bit_width() <= width)

  var words = List<u64>()
  words.reserve_exact(numbers.size.ceil_div(block_size) * width)
  for chunk in numbers.chunks(block_size) {
    var block = [u32.max_value(); block_size]
    block[..chunk.size].copy_from(chunk)
    for bit in 0..width { words.push(plane_of(block, bit)) }
  }

  BitPlanes { width, words }
}

simd fn plane_of(block: [u32; block_size], bit: Int) -> u64 {
  require 0 <= bit < 32

  var plane: u64 = 0
  for lane in 0..block_size { plane |= u64((block[lane] >> bit) & 1) << lane }
  plane
}

pub fn BitPlanes.get(self, at: Size) -> u32 {
  lane = at % block_size
  var number: u32 = 0
  for bit, plane in @planes(at / block_size) { number |= u32((plane >> lane) & 1) << bit }
  number
}

// Returns a word with a bit for each number of the block, which is set if it's less than the limit.
// The limit has to fit in the width.
pub inline fn BitPlanes.below(self, block: Size, limit: u32) -> u64 {
  // This is the borrow of 64 subtractions that run side by side, from the lowest bit up.
  var borrow: u64 = 0, rest = u64(limit)
  for plane in @planes(block) {
    limit_plane = u64(0) -% (rest & 1)
    borrow = (~plane & limit_plane) | (borrow & (~plane | limit_plane))
    rest >>= 1
  }

  borrow
}

pub fn BitPlanes.byte_count(self) -> Int { @words.size * 8 }

inline fn BitPlanes.planes(self, block: Size) -> [u64] {
  start = block * @width
  @words[start..start + @width]
}
