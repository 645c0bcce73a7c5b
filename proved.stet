// The rules of NOTES.md that compare several calls, and the harms that must never happen. Each is
// about the public calls, on any race. The claims in overtakes.stet say what one call returns.

import ./overtakes { Bib, Race, Runner, Split }
import ./proofs/orders { sharing_keeps_order }
import ./proofs/shortlist_order { shortlists_agree, shot_is_kept }
import ./rules { also_in, has_no_repeats, has_passed, place_in }

// Rule 1, by positions alone: her list has everyone who went from ahead of her to behind her.
pub proof fn every_reversal_is_listed(
  split: Split,
  ahead: Size,
  behind: Size,
  leads: Size,
  trails: Size,
) {
  spec (first, second) = (split.mats()[split.leg], split.mats()[split.leg + 1])

  require ahead < behind < first.size, leads < trails < second.size
  require first[ahead] == second[trails], first[behind] == second[leads]

  claim if split.bib == first[behind] { split.passed().has(first[ahead]) }
  claim if split.bib == first[ahead] { split.passed_by().has(first[behind]) }

  prove place_in(first, first[ahead]) == ahead and place_in(first, first[behind]) == behind
  prove place_in(second, second[leads]) == leads and place_in(second, second[trails]) == trails
}

// Rule 1: nobody is offered the same picture twice, or one of herself, or one from both sides.
pub proof fn nobody_is_listed_twice(split: Split, other: Bib) {
  claim has_no_repeats(split.passed()) and has_no_repeats(split.passed_by())
  claim not (split.passed().has(other) and split.passed_by().has(other))
  claim not split.passed().has(split.bib) and not split.passed_by().has(split.bib)

  prove has_no_repeats(split.mats()[split.leg])
}

// Two runners never disagree about who passed whom on a leg.
pub proof fn both_runners_agree(hers: Split, theirs: Split) {
  require hers.mats() == theirs.mats(), hers.leg == theirs.leg
  claim hers.passed().has(theirs.bib) == theirs.passed_by().has(hers.bib)
}

// Rule 2, of the lists as well as the counts.
pub proof fn gain_is_the_balance(split: Split) {
  claim split.passed().size - split.passed_by().size == split.places_gained()
  claim split.passed_count() == split.passed().size
    and split.passed_by_count() == split.passed_by().size
}

// Rule 1: both of a leg's mats recorded everyone in a list.
pub proof fn missed_runners_are_not_listed(split: Split, other: Bib) {
  require split.passed().has(other) or split.passed_by().has(other)
  claim split.mats()[split.leg].has(other) and split.mats()[split.leg + 1].has(other)
}

// Rule 1: `missed` is her split in a race whose mats only read some of those who crossed them. It
// has the overtakes of the full race, less those of the people who weren't read, and no others.
pub proof fn missed_readings_add_no_overtake(full: Split, missed: Split, other: Bib) {
  spec (first, second) = (missed.mats()[missed.leg], missed.mats()[missed.leg + 1])
  spec (full_first, full_second) = (full.mats()[full.leg], full.mats()[full.leg + 1])

  require missed.bib == full.bib
  require first == also_in(full_first, first), second == also_in(full_second, second)

  claim missed.passed().has(other)
    == (full.passed().has(other) and first.has(other) and second.has(other))
  claim missed.passed_by().has(other)
    == (full.passed_by().has(other) and first.has(other) and second.has(other))

  sharing_keeps_order(full_first, first, other, full.bib)
  sharing_keeps_order(full_first, first, full.bib, other)
  sharing_keeps_order(full_second, second, other, full.bib)
  sharing_keeps_order(full_second, second, full.bib, other)
}

// Rule 3: a rivalry is mutual, and nobody is her own rival.
pub proof fn rivalry_is_mutual(a: Runner, b: Runner) {
  require a.mats() == b.mats()
  claim a.rivals().map(rival => rival.bib).has(b.bib())
    == b.rivals().map(rival => rival.bib).has(a.bib())
  claim not a.rivals().map(rival => rival.bib).has(a.bib())
}

// Rules 1 and 6: nobody is offered a picture of someone whom she didn't pass, or of one person
// twice.
pub proof fn shortlist_has_only_her_passes(
  split: Split,
  runner: Runner,
  cameras: [Int],
  max_entries: Size,
  max_gap: Size,
) {
  require runner.owns(split), every mat in cameras { 0 <= mat < runner.mats().size }

  spec shots = runner.shortlist(cameras, max_entries, max_gap)
  claim has_no_repeats(shots.map(shot => shot.bib))
  claim every shot in shots {
    runner.mats()[shot.mat].has(shot.bib) and cameras.has(shot.mat) and shot.gap >= 0
  }

  claim every shot in shots { shot.leg != split.leg or split.passed().has(shot.bib) }
}

// Rule 6, by positions alone: while there's room, it has whoever she passed near enough to a
// camera, unless one of the two declined.
pub proof fn shortlist_with_room_misses_nobody(
  split: Split,
  runner: Runner,
  cameras: [Int],
  max_entries: Size,
  max_gap: Size,
  mat: Size,
  hers: Size,
  theirs: Size,
) {
  require runner.owns(split), every camera in cameras { 0 <= camera < runner.mats().size }
  require cameras.has(mat), mat == split.leg or mat == split.leg + 1

  spec order = runner.mats()[mat]

  require hers < order.size,
    order[hers] == split.bib,
    theirs < order.size,
    split.passed().has(order[theirs])
  require hers - theirs - 1 <= max_gap, theirs - hers - 1 <= max_gap
  require not runner.declined().has(split.bib), not runner.declined().has(order[theirs])

  spec shots = runner.shortlist(cameras, max_entries, max_gap)
  claim shots.size == max_entries or any shot in shots { shot.bib == order[theirs] }

  prove place_in(order, order[hers]) == hers and place_in(order, order[theirs]) == theirs
  prove has_passed(runner.mats(), split.leg, runner.bib(), order[theirs])
}

// Rule 6: asking for more entries only adds to the end. Nor does it matter how the cameras are
// listed.
pub proof fn more_entries_only_add_to_the_end(
  runner: Runner,
  cameras: [Int],
  same_cameras: [Int],
  fewer: Int,
  more: Int,
  max_gap: Int,
) {
  require 0 <= fewer <= more, 0 <= max_gap, every mat in cameras { 0 <= mat < runner.mats().size }
  require every mat: Int { cameras.has(mat) == same_cameras.has(mat) }

  spec (short, long) =
    (runner.shortlist(cameras, fewer, max_gap), runner.shortlist(same_cameras, more, max_gap))
  claim short == long[..min(fewer, long.size)]

  shortlists_agree(
    short,
    long,
    runner.mats(),
    runner.declined(),
    runner.bib(),
    cameras,
    same_cameras,
    fewer,
    more,
    max_gap,
    min(short.size, long.size),
  )
}

// Rule 8: no shortlist offers a picture of someone who declined, as either of its two runners.
pub proof fn nobody_who_declined_is_offered(
  runner: Runner,
  cameras: [Int],
  max_entries: Size,
  max_gap: Size,
  refuser: Bib,
) {
  require runner.declined().has(refuser), every mat in cameras { 0 <= mat < runner.mats().size }

  spec shots = runner.shortlist(cameras, max_entries, max_gap)
  claim every shot in shots { shot.bib != refuser }
  claim if runner.bib() == refuser { shots.size == 0 }
}

// Rule 8: `before` and `after` are one runner, in races that differ only in that more people
// declined in the second. She keeps every shot of two people who didn't, with the same limits.
pub proof fn declining_costs_nobody_else_a_shot(
  before: Runner,
  after: Runner,
  cameras: [Int],
  max_entries: Size,
  max_gap: Size,
  at: Size,
) {
  require before.mats() == after.mats(), before.bib() == after.bib()
  require every bib in before.declined() { after.declined().has(bib) }
  require every mat in cameras { 0 <= mat < before.mats().size }

  spec (had, has) = (
    before.shortlist(cameras, max_entries, max_gap),
    after.shortlist(cameras, max_entries, max_gap),
  )
  claim if at < had.size
      and not after.declined().has(after.bib())
      and not after.declined().has(had[at].bib) {
    has.has(had[at])
  }

  if at < had.size
      and not after.declined().has(after.bib())
      and not after.declined().has(had[at].bib) {
    shot_is_kept(
      had,
      has,
      before.mats(),
      before.declined(),
      after.declined(),
      before.bib(),
      cameras,
      max_entries,
      max_gap,
      at,
    )
  }
}

// Every question about a race ends without a panic, as long as it names a leg that the race has and
// no limit is negative.
pub fn ask_everything(
  race: Race,
  bib: Bib,
  leg: Int,
  cameras: [Int],
  max_entries: Int,
  max_gap: Int,
) {
  claim never panics
  claim terminates

  _ = (race.bibs(), race.byte_count())
  runner = race.runner(bib) else return
  _ = (
    runner.splits(),
    runner.passed(),
    runner.passed_by(),
    runner.places_gained(),
    runner.rivals(),
  )
  if max_entries >= 0 and max_gap >= 0 {
    _ = runner.shortlist(cameras, max_entries, max_gap) catch _ {}
  }

  if leg < 0 or leg >= race.leg_count() { return }
  split = runner.split(leg) else return
  _ = (
    split.passed(),
    split.passed_by(),
    split.passed_count(),
    split.passed_by_count(),
    split.places_gained(),
  )
}
