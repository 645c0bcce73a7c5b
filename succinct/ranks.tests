import bitset { BitSet }

test "a member's rank is its position in the sorted set" (members: List<u8>) {
  set = BitSet.of(members.map(member => Size(member)))
  sorted = set.list()
  ranks = Ranks.new(set.key())
  for number in 0..300 { expect ranks.of(u32(number)) == sorted.find(number) }
}
