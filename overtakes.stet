// Says who passed whom in a race, given the order in which the runners crossed each timing mat.
//
// Leg 0 runs from mat 0 to mat 1, and so on. One runner passed another on a leg exactly when both
// were recorded at both of its mats, in opposite orders. The pairs are never stored.

pub module

must only panic explicitly

part whole_race, shortlist, shortlist_rules
part proofs/race, proofs/whole_lists, proofs/rivals, proofs/shortlist

import cpu/simd512
import sorted/numbers
import ./leg { Leg, all_met, has_shared_ids, is_met, she_is_at_her_start, vertex_is_right }
import ./numbering { Numbering, has_ids_of }
import ./places { Places, is_small_enough, legs_per_run }
import ./proofs/bits { has_member, members_below, members_in_word, ones_below }
import ./proofs/counting { rank, rank_stays }
import ./proofs/orders { are_ids, filter_has_ranks, ids_repeat_as_bibs_do, ranks_make_filter }
import ./rules {
  gap_between, has_no_repeats, has_passed, has_split, is_ahead, is_recorded, is_repeated, is_rising,
  leg_gain, passed_by_on, passed_on, place_in, times_passed,
}
import ./scratch { Scratch }
import ./succinct/bit_set { members_are_listed }
import ./succinct/column { Column }
import ./succinct/marked { copy_marked }
import ./succinct/permutation_graph { End, Side, Vertex }
import ./succinct/prefix_sets { PrefixSets }
import ./succinct/rows { in_whole_rows, row_count_for, row_size }

// The number that identifies a runner. The numbers in use needn't be consecutive.
pub type Bib = u32

// A mat recorded a runner twice, so her place there is unknown.
pub data RepeatedBib { mat: Int, bib: Bib }

RepeatedBib is Shown {
  fn text(self) -> Text { "mat {@mat} recorded bib {@bib} more than once" }
}

pub type Race {
  // The bibs in rising order, and then zeros up to a whole row. A runner's id is her position here.
  padded_bibs: List<Bib>,
  runner_count: Size,
  // The ids of those who declined pictures, as a bit set.
  declined_ids: List<u64>,
  // Each runner's place at each mat.
  places: Places,
  // For each mat, who had crossed it by any point.
  prefix_sets: List<PrefixSets>,
  legs: List<Leg>,
  // The lists that it was made from, which every claim about an answer refers to. The first is the
  // caller's `mats`, which `Runner.mats()` and `Split.mats()` give too.
  pub readonly crossings: ProofOnly<List<List<Bib>>>,
  pub readonly declined: ProofOnly<List<Bib>>,
}
  claim @padded_bibs.size == row_count_for(@runner_count) * row_size
    and is_rising(@padded_bibs[..@runner_count])
  claim every bib: Bib {
    @padded_bibs[..@runner_count].has(bib) == is_recorded(@crossings, bib)
  }
  claim has_ids_of(@declined_ids, @declined, @padded_bibs[..@runner_count])
  claim is_small_enough(@runner_count, @prefix_sets.size) and @prefix_sets.size == @crossings.size
  claim has_places(@places, @crossings, @padded_bibs[..@runner_count], @crossings.size)
  claim are_prefix_sets(@prefix_sets, @crossings, @padded_bibs[..@runner_count])
  claim @legs.size == max(@crossings.size - 1, 0)
    and are_legs(@legs, @crossings, @declined, @padded_bibs[..@runner_count])

// Takes a list for each mat along the course, with the bibs in the order that they crossed it.
// Those who declined pictures are kept off all shortlists, and count as usual in everything else.
// Their bibs may come in any order, and one that no mat recorded is ignored.
//
// A mistyped bib among them can't be told from someone who never started, or from another runner,
// so the runner who was meant is still offered. Looking it up with `runner` only catches a slip
// that is nobody's bib.
//
// During a live race, give each mat that hasn't reported yet as an empty one, so that its legs and
// cameras can be asked about.
pub fn Race.new(mats: [List<Bib>], declined: [Bib] = []) -> Race fails RepeatedBib {
  // It's refused exactly when a mat has a bib twice, and the failure names such a mat and bib.
  claim succeeds == every order in mats { has_no_repeats(order) }
  claim if fails RepeatedBib { mat, bib } { 0 <= mat < mats.size and is_repeated(mats[mat], bib) }
  claim if succeeds { result.crossings == mats and result.declined == declined }
  claim never panics except [race_is_too_large]
  claim terminates

  numbering = Numbering.new(mats)
  bibs = numbering.bibs
  if not is_small_enough(bibs.size, mats.size) {
    race_is_too_large(proof_only(mats), proof_only(bibs))
  }

  refusers = numbering.select(declined)
  var places = Places.new(bibs.size, mats.size)
  var prefix_sets = List<PrefixSets>(), legs = List<Leg>()
  prefix_sets.reserve_exact(mats.size)
  legs.reserve_exact(max(mats.size - 1, 0))

  var scratch = Scratch {}
  for mat, order in mats {
    invariant has_places(places, mats, bibs, mat)

    // Each mat so far has its bit sets, and none of those mats has a repeat.
    invariant prefix_sets.size == mat and are_prefix_sets(prefix_sets, mats, bibs)
    invariant legs.size == max(mat - 1, 0) and are_legs(legs, mats, declined, bibs)
    invariant mat == 0
      or (scratch.earlier.bibs == mats[mat - 1] and scratch.earlier.is_numbered_by(bibs))

    if scratch.later.read(order, numbering) is some(bib) { fail RepeatedBib { mat, bib } }
    ids = scratch.later.ids
    proof ids_repeat_as_bibs_do(ids, order, bibs)
    prove every id in 0..bibs.size { place_in(ids, u32(id)) == place_in(order, bibs[id]) }

    places.record(mat, ids)
    prefix_sets.push(PrefixSets.new(ids, bibs.size))
    if mat > 0 {
      legs.push(Leg.new(scratch.earlier, scratch.later, bibs, refusers, edit scratch.leg))
    }

    swap(edit scratch.earlier, edit scratch.later)
  }

  Race {
    padded_bibs: in_whole_rows(bibs),
    runner_count: bibs.size,
    declined_ids: refusers.id_set,
    places,
    prefix_sets,
    legs,
    crossings: proof_only(mats),
    declined: proof_only(declined),
  }
}

// Race.new's claims allow this panic, so a caller has to show runners who really are too many.
fn race_is_too_large(mats: ProofOnly<List<List<Bib>>>, bibs: ProofOnly<List<Bib>>) -> never {
  proved require is_rising(bibs), every bib in bibs { is_recorded(mats, bib) }
  proved require bibs.size >= 1 << 32 or mats.size >= 1 << 32 or bibs.size * mats.size > 1 << 47

  panic("the race has too many runners or mats")
}

// Everyone who was recorded at any mat, in rising order.
// It includes anyone who declined pictures, so check it against their bibs before you offer any.
pub fn Race.bibs(self) -> [Bib] {
  claim is_rising(result)
  claim every bib: Bib { result.has(bib) == is_recorded(@crossings, bib) }

  @padded_bibs[..@runner_count]
}

pub fn Race.leg_count(self) -> Size {
  claim result == max(@crossings.size - 1, 0)

  @legs.size
}

// The memory that the race's data takes, apart from a few hundred bytes for each leg. The program
// takes more, and README.md says how much to allow.
pub fn Race.byte_count(self) -> Int {
  // The limit depends on the numbers of runners and mats, and not on who passed whom.
  claim result <= 37 * (@bibs().size + 100) * max(@crossings.size, 1)

  proof rows_are_few(self)
  var total = @padded_bibs.size * 4 + @declined_ids.size * 8 + @places.byte_count()
  spec start = total
  for at, sets in @prefix_sets {
    invariant 0 <= total <= start + 768 * at * @word_count()

    total += sets.byte_count()
  }

  for at, leg in @legs {
    invariant 0
      <= total
      <= start + 768 * @mat_count() * @word_count() + 1340 * at * @word_count() + 1024 * at

    total += leg.byte_count()
  }

  total
}

fn Race.mat_count(self) -> Size { @prefix_sets.size }

// The size of a bit set of ids.
fn Race.word_count(self) -> Size { @padded_bibs.size / row_size }

// Finds a runner by binary search. Returns none if no mat recorded her.
pub fn Race.runner(self, bib: Bib) -> Runner? {
  claim (result is not none) == is_recorded(@crossings, bib)
  claim if result is some(runner) {
    runner.bib() == bib and runner.mats() == @crossings and runner.declined() == @declined
  }

  id = @bibs().partition_point(other => other < bib)
  if @bibs().get(id) == bib { Runner { race: self, id: u32(id) } } else { none }
}

// One runner's view of the race, which it borrows.
pub type Runner { race: read Race, id: u32 }
  claim @id < @race.runner_count

pub spec fn Runner.bib(self) -> Bib { @race.padded_bibs[@id] }

// The lists that her race was made from.
pub spec fn Runner.mats(self) -> [List<Bib>] { @race.crossings }

// The bibs that her race was given, of those who declined pictures.
pub spec fn Runner.declined(self) -> [Bib] { @race.declined }

// Whether a split is one of hers.
pub spec fn Runner.owns(self, split: Split) -> Bool {
  split.bib == @bib() and split.mats() == @mats()
}

// Returns her run over one leg, or none if she missed either of its mats. A leg that the race
// doesn't have is the caller's bug, and panics. In a live race, give `Race.new` an empty list for
// each mat that hasn't reported yet.
pub fn Runner.split(self, leg: Int) -> Split? {
  require 0 <= leg < @race.leg_count()
  claim (result is not none) == has_split(@mats(), leg, @bib())
  claim if result is some(split) { @owns(split) and split.leg == leg }

  place = try @race.places.get(@id, leg)
  prove place == place_in(@mats()[leg], @bib())
  vertex = try @race.legs[leg].vertex(place)
  Split { race: @race, leg, vertex, bib: proof_only(@bib()) }
}

// Returns her run over each leg whose mats both recorded her, in the order of the course.
pub fn Runner.splits(self) -> List<Split> {
  claim @are_splits(result, @race.legs.size)

  var splits = List<Split>()
  splits.reserve_exact(@race.leg_count())
  for leg in 0..@race.leg_count() {
    if @split(leg) is some(split) { splits.push(split) }
  }

  splits
}

// The list has her split for each leg before `end` on which she has one, in order.
pub spec fn Runner.are_splits(self, splits: [Split], end: Int) -> Bool {
  (every split in splits { @owns(split) })
    and splits.map(split => Int(split.leg))
      == range_list(0, end).filter(leg => has_split(@mats(), leg, @bib()))
}

// Everyone whom she passed on any leg, once each, in the order of their bibs.
// It includes anyone who declined pictures, so check it against their bibs before you offer any.
pub fn Runner.passed(self) -> List<Bib> {
  claim is_rising(result)
  claim every other: Bib {
    result.has(other) == (times_passed(@mats(), @bib(), other) > 0)
  }

  @neighbors(:passed)
}

// Everyone who passed her on any leg, once each, in the order of their bibs.
// It includes anyone who declined pictures, so check it against their bibs before you offer any.
pub fn Runner.passed_by(self) -> List<Bib> {
  claim is_rising(result)
  claim every other: Bib {
    result.has(other) == (times_passed(@mats(), other, @bib()) > 0)
  }

  @neighbors(:passed_by)
}

// The sum over her splits, so the legs beside a mat that she missed add nothing.
pub fn Runner.places_gained(self) -> Int {
  claim result == range_list(0, @mats().size - 1).sum(leg => leg_gain(@mats(), leg, @bib()))

  splits = @splits()
  proof gains_add_up(self, splits)
  var total = 0
  for at, split in splits {
    invariant total == splits[..at].sum(done => leg_gain(done.mats(), done.leg, done.bib))
    invariant -at * @race.runner_count <= total <= at * @race.runner_count

    proof split_is_small(self, split)
    total += split.places_gained()
  }

  total
}

// Someone who traded places with a runner on more than one leg. The counts are of the legs on which
// that runner passed the rival, and of those on which the rival passed her.
pub data Rival { bib: Bib, times_passed: Int, times_passed_by: Int }

// Returns a list of her rivals, in the order of their bibs.
// It includes anyone who declined pictures, so check it against their bibs before you offer any.
pub fn Runner.rivals(self) -> List<Rival> {
  spec bibs = result.map(rival => rival.bib)
  claim is_rising(bibs)
  claim every other: Bib {
    bibs.has(other)
      == (times_passed(@mats(), @bib(), other) + times_passed(@mats(), other, @bib()) > 1)
  }

  claim every rival in result {
    rival.times_passed == times_passed(@mats(), @bib(), rival.bib)
      and rival.times_passed_by == times_passed(@mats(), rival.bib, @bib())
  }

  splits = @splits()
  prove every other: Bib {
    every side: Side { times_in(splits, side, other) == @times_met(side, other) }
  } by {
    splits_have_every_pass(self, splits, side, other)
  }

  count = @count_overtakes(splits, :passed) + @count_overtakes(splits, :passed_by)
  if @prefers_sets(splits, count) {
    @rivals_by_sets(splits, count)
  } else {
    rivals_by_sorting(splits)
  }
}

// A chance of a picture: she passed `bib` on a leg, and one of that leg's mats has a camera. The
// gap is how many runners that mat recorded between the two. She stayed ahead if she led at the
// last mat that recorded them both.
pub data Shot { bib: Bib, leg: Int, mat: Int, gap: Int, stayed_ahead: Bool }

// A camera was put at a mat that the race doesn't have.
pub data NoSuchMat { mat: Int }

NoSuchMat is Shown {
  fn text(self) -> Text {
    "there's a camera at mat {@mat}, which the race doesn't have"
  }
}

// Returns the best shot of each person whom she passed, from best to worst. The better shot has the
// smaller gap, then the later mat, then the lower bib. `cameras` lists the mats that have one, in
// any order. It has nobody who declined pictures, and is empty if she did. No other list leaves
// them out. A negative limit is the caller's bug, and panics.
pub fn Runner.shortlist(self, cameras: [Int], max_entries: Int, max_gap: Int) -> List<Shot>
    fails NoSuchMat {
  require max_entries >= 0, max_gap >= 0

  // It's refused exactly when a camera has no mat, and the failure names the first such.
  claim succeeds == every mat in cameras { 0 <= mat < @mats().size }
  claim if fails NoSuchMat { mat } {
    cameras.first_where(camera => camera < 0 or camera >= @mats().size) == mat
  }

  claim if succeeds {
    is_shortlist(result, @mats(), @declined(), @bib(), cameras, max_entries, max_gap)
  }

  // A mat has at most two searches, and a step of one compares at most 13 rows of 64 numbers.
  claim if succeeds {
    Column.below.calls.size <= 26 * @mats().size * (result.size + 1)
  }

  if cameras.first_where(mat => mat < 0 or mat >= @race.mat_count()) is some(mat) {
    fail NoSuchMat { mat }
  }

  if bit_set.has(@race.declined_ids, @id) { return [] }
  @best_shots(cameras, max_entries, max_gap)
}

// One runner's run over one leg. It only knows of the runners who were recorded at both mats.
pub type Split {
  race: read Race,
  pub readonly leg: Size,
  vertex: Vertex,
  pub readonly bib: ProofOnly<Bib>,
}
  claim has_split(@race.crossings, @leg, @bib) and @race.legs[@leg].is_hers(@vertex, @bib)

// The lists that its race was made from.
pub spec fn Split.mats(self) -> [List<Bib>] {
  claim has_split(result, @leg, @bib)
  claim every order in result { has_no_repeats(order) }

  @race.crossings
}

// The runners whom she passed, in their order at the leg's first mat.
// It includes anyone who declined pictures, so check it against their bibs before you offer any.
pub fn Split.passed(self) -> List<Bib> {
  claim result == passed_on(@mats(), @leg, @bib)
  claim Column.below.calls.size <= 12 * (result.size + 1)

  proof split_is_right(self)
  @neighbors(:passed)
}

// The runners who passed her, in their order at the leg's first mat.
// It includes anyone who declined pictures, so check it against their bibs before you offer any.
pub fn Split.passed_by(self) -> List<Bib> {
  claim result == passed_by_on(@mats(), @leg, @bib)
  claim Column.below.calls.size <= 12 * (result.size + 1)

  proof split_is_right(self)
  @neighbors(:passed_by)
}

// The size of `passed()`, in constant time.
pub fn Split.passed_count(self) -> Size {
  claim result == passed_on(@mats(), @leg, @bib).size

  proof split_is_right(self)
  @vertex.neighbor_count(:passed)
}

// The size of `passed_by()`, in constant time.
pub fn Split.passed_by_count(self) -> Size {
  claim result == passed_by_on(@mats(), @leg, @bib).size

  proof split_is_right(self)
  @vertex.neighbor_count(:passed_by)
}

// This is negative if she lost places. It takes constant time.
pub fn Split.places_gained(self) -> Int {
  claim result == leg_gain(@mats(), @leg, @bib)
  claim result == passed_on(@mats(), @leg, @bib).size - passed_by_on(@mats(), @leg, @bib).size

  proof split_is_right(self)
  @vertex.places_gained()
}

fn Split.neighbors(self, side: Side) -> List<Bib> {
  claim result == @met(side)
  claim Column.below.calls.size <= 12 * (result.size + 1)

  @race.legs[@leg].neighbors(@vertex, side, @bib)
}
