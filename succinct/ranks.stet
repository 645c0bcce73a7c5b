// Numbers the members of a bit set from 0, and finds a member's number in constant time.

pub type Ranks { words: [u64], members_before: List<Int> }

pub fn Ranks.new(words: [u64]) -> Ranks {
  var members_before = List<Int>(), count = 0
  for word in words {
    members_before.push(count)
    count += word.count_ones()
  }

  Ranks { words, members_before }
}

// Returns how many members are smaller than this one, or none if it isn't a member.
pub inline fn Ranks.of(self, member: u32) -> Int? {
  word = try @words.get(member / 64)
  bit = u64(1) << (member % 64)
  if word & bit == 0 { return none }
  @members_before[member / 64] + (word & (bit - 1)).count_ones()
}
