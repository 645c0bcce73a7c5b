// Numbers the members of a bit set from 0, and finds a member's number in constant time.

pub type Ranks { words: List<u64>, members_before: List<u32> }

pub fn Ranks.new(take words: List<u64>) -> Ranks {
  var count = 0
  members_before = words.map(word => u32(replace(edit count, count + word.count_ones())))
  Ranks { words, members_before }
}

// Returns how many members are smaller than this one, or none if it isn't a member.
pub inline fn Ranks.of(self, member: u32) -> Size? {
  word = try @words.get(member / 64)
  bit = u64(1) << (member % 64)
  if word & bit == 0 { return none }
  Int(@members_before[member / 64]) + (word & (bit - 1)).count_ones()
}

pub fn Ranks.byte_count(self) -> Int { @words.size * 12 }
