// Gives each bib an id, which is its position among all of the race's bibs in rising order.

import sorted/numbers
import ./succinct/marked { set_members }
import ./succinct/ranks { Ranks }

// A bit set over the bibs' range is used if it has at most this many bits for each reading.
const max_bits_per_reading = 64

pub type Numbering { pub readonly bibs: List<u32>, lookup: Lookup }

// Real bibs are close together, and then an id is the rank of a bib's offset from the lowest.
type Lookup = close(u32, Ranks) | scattered(Map<u32, u32>)

pub simd fn Numbering.new(mats: [List<u32>]) -> Numbering {
  var lowest = u32.max_value(), highest: u32 = 0
  for order in mats {
    for bib in order { (lowest, highest) = (min(lowest, bib), max(highest, bib)) }
  }

  range = max(Int(highest) - lowest + 1, 0)
  if range > mats.sum(order => order.size) * max_bits_per_reading { return number_scattered(mats) }

  var offsets = List.filled(range.ceil_div(64), u64(0))
  for order in mats {
    for bib in order {
      offsets[(bib - lowest) / 64] |= u64(1) << ((bib - lowest) % 64)
    }
  }

  var bibs = set_members(offsets)
  for edit bib in bibs { bib += lowest }
  Numbering { bibs, lookup: :close(lowest, Ranks.new(offsets)) }
}

fn number_scattered(mats: [List<u32>]) -> Numbering {
  var ids = Map<u32, u32>()
  for order in mats {
    for bib in order { ids[bib] = 0 }
  }

  var bibs = ids.keys()
  numbers.sort_u32s(edit bibs)
  for id, bib in bibs { ids[bib] = u32(id) }
  Numbering { bibs, lookup: :scattered(ids) }
}

// Takes one of the orders that the numbering was made from.
pub simd fn Numbering.ids(self, order: [u32]) -> List<u32> {
  match @lookup {
    :close(lowest, ranks) =>
      order.map(bib => u32(ranks.of(bib - lowest) else panic("it's a member")))
    :scattered(ids) => order.map(bib => ids[bib])
  }
}
