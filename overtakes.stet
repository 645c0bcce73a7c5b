// Says who passed whom in a race, given the order in which the runners crossed each timing mat.
//
// Leg 0 runs from mat 0 to mat 1, and so on. One runner passed another on a leg exactly when both
// were recorded at both of its mats, in opposite orders. The pairs are never stored.

pub module

part whole_race

import cpu/simd512
import sorted/numbers
import ./leg { Leg }
import ./numbering { Numbering }
import ./places { Places, legs_per_run }
import ./succinct/column { row_size }
import ./succinct/marked { copy_marked, in_whole_rows, set_members }
import ./succinct/permutation_graph { Side, Vertex }
import ./succinct/prefix_sets { PrefixSets }

// The number that identifies a runner. The numbers in use needn't be consecutive.
pub type Bib = u32

// A mat recorded a runner twice, so her place there is unknown.
pub data RepeatedBib { mat: Int, bib: Bib }

RepeatedBib is Shown {
  fn text(self) -> Text { "mat {@mat} recorded bib {@bib} more than once" }
}

pub type Race {
  // The bibs are in rising order, in whole rows. A runner's id is her position among them.
  bibs: List<Bib>,
  runner_count: Size,
  places: Places,
  // The order of ids at each mat.
  mats: List<PrefixSets>,
  legs: List<Leg>,
}

// Takes a list for each mat along the course, with the bibs in the order that they crossed it.
pub fn Race.new(mats: [List<Bib>]) -> Race fails RepeatedBib {
  numbering = Numbering.new(mats)
  bibs = numbering.bibs
  var places = Places.new(bibs.size, mats.size), orders = List<PrefixSets>()
  var legs = List<Leg>(), earlier = List<u32>()
  for mat, order in mats {
    later = numbering.ids(order)
    if first_repeat(later, bibs.size) is some(id) { fail RepeatedBib { mat, bib: bibs[id] } }
    places.record(mat, later)
    orders.push(PrefixSets.new(later, bibs.size))
    if mat > 0 {
      legs.push(Leg.new(earlier, later, bibs, proof_only(mats[mat - 1]), proof_only(order)))
    }

    earlier = later
  }

  Race { bibs: in_whole_rows(bibs), runner_count: bibs.size, places, mats: orders, legs }
}

fn first_repeat(ids: [u32], id_count: Size) -> u32? {
  claim if result is some(id) {
    any i in 0..ids.size { ids[i] == id and ids[..i].has(id) }
  } else {
    every i in 0..ids.size {
      every j in 0..i { ids[i] != ids[j] }
    }
  }

  var is_seen = List.filled(id_count, false)
  for at, id in ids {
    invariant every other in 0..id_count {
      is_seen[other] == any j in 0..at { ids[j] == other }
    }

    if replace(edit is_seen[id], true) { return id }
  }

  none
}

// Everyone who was recorded at any mat, in rising order.
pub fn Race.bibs(self) -> [Bib] { @bibs[..@runner_count] }

pub fn Race.leg_count(self) -> Size { @legs.size }

// The memory that the race's data takes, apart from a few hundred bytes for each leg.
pub fn Race.byte_count(self) -> Int {
  @bibs.size * 4
    + @places.byte_count()
    + @mats.sum(mat => mat.byte_count())
    + @legs.sum(leg => leg.byte_count())
}

// The size of a bit set of ids.
fn Race.word_count(self) -> Size { @bibs.size / row_size }

// Finds a runner by binary search. Returns none if no mat recorded her.
pub fn Race.runner(self, bib: Bib) -> Runner? {
  id = @bibs().partition_point(other => other < bib)
  if @bibs().get(id) == bib { Runner { race: self, id: u32(id) } } else { none }
}

// One runner's view of the race, which it borrows.
pub type Runner { race: read Race, id: u32 }

// Returns her run over one leg, or none if she missed either of its mats.
pub fn Runner.split(self, leg: Int) -> Split? {
  require 0 <= leg < @race.leg_count()

  place = try @race.places.get(@id, leg)
  Split {
    race: @race,
    leg,
    vertex: try @race.legs[leg].vertex(place),
    bib: proof_only(@race.bibs[@id]),
  }
}

// Returns her run over each leg whose mats both recorded her, in the order of the course.
pub fn Runner.splits(self) -> List<Split> {
  var splits = List<Split>()
  splits.reserve_exact(@race.leg_count())
  for leg in 0..@race.leg_count() {
    if @split(leg) is some(split) { splits.push(split) }
  }

  splits
}

// Everyone whom she passed on any leg, once each, in the order of their bibs.
pub fn Runner.passed(self) -> List<Bib> { @neighbors(:passed) }

// Everyone who passed her on any leg, once each, in the order of their bibs.
pub fn Runner.passed_by(self) -> List<Bib> { @neighbors(:passed_by) }

// The sum over her splits, so the legs beside a mat that she missed add nothing.
pub fn Runner.places_gained(self) -> Int { @splits().sum(split => split.places_gained()) }

// Someone who traded places with a runner on more than one leg. The counts are of the legs on which
// that runner passed the rival, and of those on which the rival passed her.
pub data Rival { bib: Bib, times_passed: Int, times_passed_by: Int }

// Returns her rivals in the order of their bibs.
pub fn Runner.rivals(self) -> List<Rival> {
  splits = @splits()
  count = splits.sum(split => split.passed_count() + split.passed_by_count())
  if @prefers_sets(splits, count) { @rivals_by_sets(splits) } else { rivals_by_sorting(splits) }
}

// One runner's run over one leg. It only knows of the runners who were recorded at both mats.
pub type Split { race: read Race, pub readonly leg: Size, vertex: Vertex, bib: ProofOnly<Bib> }

// The runners whom she passed, in their order at the leg's first mat.
pub fn Split.passed(self) -> List<Bib> { @neighbors(:passed) }

// The runners who passed her, in their order at the leg's first mat.
pub fn Split.passed_by(self) -> List<Bib> { @neighbors(:passed_by) }

// The size of `passed()`, in constant time.
pub fn Split.passed_count(self) -> Size { @vertex.neighbor_count(:passed) }

// The size of `passed_by()`, in constant time.
pub fn Split.passed_by_count(self) -> Size { @vertex.neighbor_count(:passed_by) }

// This is negative if she lost places. It takes constant time.
pub fn Split.places_gained(self) -> Int { @vertex.places_gained() }

fn Split.neighbors(self, side: Side) -> List<Bib> {
  @race.legs[@leg].neighbors(@vertex, side, @bib)
}
