// Numbers the members of a bit set from 0, and finds a member's number in constant time.

import ../proofs/bits { has_member, members_below, members_in_word }

pub type Ranks { pub readonly words: List<u64>, members_before: List<u32> }
  claim @members_before.size == @words.size
  claim every at, count in @members_before { count == members_below(@words, at * 64) }

pub fn Ranks.new(take words: List<u64>) -> Ranks {
  proved require words.size * 64 <= 1 << 32
  claim result.words == words

  var members_before = List.filled(words.size, u32(0)), count = 0
  for at, word in words {
    invariant count == members_below(words, at * 64)
    invariant every done in 0..at { members_before[done] == members_below(words, done * 64) }

    proof members_in_word(words, at, 64)
    members_before[at] = u32(count)
    count += word.count_ones()
  }

  Ranks { words, members_before }
}

// Returns how many members are smaller than this one, or none if it isn't a member.
pub inline fn Ranks.of(self, member: u32) -> Size? {
  claim (result is not none) == has_member(@words, member)
  claim if result is some(rank) { rank == members_below(@words, member) }

  word = try @words.get(member / 64)
  bit = u64(1) << (member % 64)
  if word & bit == 0 { return none }
  proof members_in_word(@words, member / 64, member % 64)
  Int(@members_before[member / 64]) + (word & (bit - 1)).count_ones()
}

pub fn Ranks.byte_count(self) -> Int { @words.size * 12 }
