// Gives each bib an id, which is its position among all of the race's bibs in rising order.

import sorted/numbers
import ./proofs/bits { has_member, members_below }
import ./proofs/orders { are_ids }
import ./rules { is_recorded, is_rising }
import ./scratch { resize }
import ./succinct/bit_set { members_are_listed }
import ./succinct/ranks { Ranks }

// A bit set over the bibs' range is used if it has at most this many bits for each reading.
const max_bits_per_reading = 64

pub type Numbering { pub readonly bibs: List<u32>, lookup: Lookup }
  claim is_rising(@bibs)
  claim every id, bib in @bibs { @lookup.gives(bib, id) }
  claim every bib: u32 {
    if @lookup.has(bib) { @bibs.has(bib) }
  }

// Real bibs are close together, and then an id is the rank of a bib's offset from the lowest.
type Lookup = close(u32, Ranks) | scattered(Map<u32, u32>)

spec fn Lookup.gives(self, bib: u32, id: Int) -> Bool {
  match self {
    :close(lowest, ranks) => has_member(ranks.words, bib - lowest)
      and members_below(ranks.words, bib - lowest) == id
      and id <= u32.max_value()
    :scattered(ids) => ids.get(bib) is some(found) and found == id
  }
}

spec fn Lookup.has(self, bib: u32) -> Bool {
  match self {
    :close(lowest, ranks) => has_member(ranks.words, bib - lowest)
    :scattered(ids) => ids.has(bib)
  }
}

pub simd fn Numbering.new(mats: [List<u32>]) -> Numbering {
  claim every bib: u32 { result.bibs.has(bib) == is_recorded(mats, bib) }

  var lowest = u32.max_value(), highest: u32 = 0, reading_count: i128 = 0
  for mat, order in mats {
    invariant every done in 0..mat {
      every bib in mats[done] { lowest <= bib <= highest }
    }

    for at, bib in order {
      invariant every done in 0..mat {
        every other in mats[done] { lowest <= other <= highest }
      }

      invariant every before in 0..at { lowest <= order[before] <= highest }

      (lowest, highest) = (min(lowest, bib), max(highest, bib))
    }

    reading_count += order.size
  }

  range = max(Int(highest) - lowest + 1, 0)
  if range.ceil_div(max_bits_per_reading) > reading_count { return number_scattered(mats) }

  offsets = mark_offsets(mats, lowest, range)
  members = bit_set.members(offsets)
  proof members_are_listed(members, offsets)
  bibs = members.map(offset => offset + lowest)

  Numbering { bibs, lookup: :close(lowest, Ranks.new(offsets)) }
}

// Returns a bit set of each bib's offset from the lowest.
inline fn mark_offsets(mats: [List<u32>], lowest: u32, range: Size) -> List<u64> {
  proved require range <= 1 << 32,
    every order in mats {
      every bib in order { lowest <= bib < lowest + range }
    }

  claim result.size == (range + 63) / 64
  claim every offset in 0..result.size * 64 {
    has_member(result, offset) == is_recorded(mats, lowest + offset)
  }

  var offsets = bit_set.empty(range)
  for mat, order in mats {
    invariant offsets.size == (range + 63) / 64
    invariant every offset in 0..offsets.size * 64 {
      has_member(offsets, offset) == is_recorded(mats[..mat], lowest + offset)
    }

    for at, bib in order {
      invariant every offset in 0..offsets.size * 64 {
        has_member(offsets, offset)
          == (is_recorded(mats[..mat], lowest + offset)
            or any before in 0..at { order[before] == lowest + offset })
      }

      bit_set.add(edit offsets, bib - lowest)
    }
  }

  offsets
}

fn number_scattered(mats: [List<u32>]) -> Numbering {
  claim every bib: u32 { result.bibs.has(bib) == is_recorded(mats, bib) }

  var ids = Map<u32, u32>()
  for mat, order in mats {
    invariant every bib: u32 { ids.has(bib) == is_recorded(mats[..mat], bib) }

    for at, bib in order {
      invariant every other: u32 {
        ids.has(other)
          == (is_recorded(mats[..mat], other) or any before in 0..at { order[before] == other })
      }

      ids[bib] = 0
    }
  }

  var bibs = ids.keys()
  numbers.sort_u32s(edit bibs)
  prove is_rising(bibs)
  prove every bib: u32 { bibs.has(bib) == is_recorded(mats, bib) }
  for id, bib in bibs {
    invariant every done in 0..id { ids.get(bibs[done]) == u32(done) }

    ids[bib] = u32(id)
  }

  Numbering { bibs, lookup: :scattered(ids) }
}

// The bit set has the ids of just those runners whose bibs are in a list.
pub spec fn has_ids_of(set: [u64], chosen: [u32], all_bibs: [u32]) -> Bool {
  set.size == (all_bibs.size + 63) / 64
    and every id in 0..all_bibs.size { has_member(set, id) == chosen.has(all_bibs[id]) }
}

// Some of a race's runners, as a bit set of their ids, and for proofs as the bibs that were given.
pub data Selection { id_set: List<u64>, bibs: ProofOnly<List<u32>> }

// The list may also have bibs that have no id.
pub fn Numbering.select(self, chosen: [u32]) -> Selection {
  proved require @bibs.size <= u32.max_value()
  claim result.bibs == chosen and has_ids_of(result.id_set, chosen, @bibs)

  var id_set = bit_set.empty(@bibs.size)
  for bib in chosen {
    id = @id(bib) else continue
    bit_set.add(edit id_set, u32(id))
  }

  Selection { id_set, bibs: proof_only(chosen) }
}

fn Numbering.id(self, bib: u32) -> Size? {
  claim if result is some(id) { id < @bibs.size and @bibs[id] == bib } else { not @bibs.has(bib) }

  match @lookup {
    :close(lowest, ranks) => ranks.of(try bib.checked_sub(lowest))
    :scattered(ids) => Int(try ids.get(bib))
  }
}

pub simd fn Numbering.write_ids(self, order: [u32], edit ids: List<u32>) {
  proved require every bib in order { @bibs.has(bib) }
  claim are_ids(ids, order, @bibs)

  resize(edit ids, order.size)
  match @lookup {
    :close(lowest, ranks) => for at, bib in order {
      ids[at] = u32(ranks.of(bib - lowest) else never)
    }
    :scattered(id_of) => for at, bib in order { ids[at] = id_of[bib] }
  }
}
