// Rule 8 of NOTES.md: what declining pictures changes, and what it leaves alone.

import overtakes { Bib, NoSuchMat, Race, RepeatedBib, Rival }
import random
import /made_up/races { random_declined, random_mats }
import /test/real
import ./shortlist { Entry, entries, one_leg_race, random_cameras }

const without_bib_2: List<Entry> = [(4, 0, 1, 1, true), (1, 0, 1, 2, true), (3, 0, 1, 3, true)]

fn expect_the_rest_move_up(race: Race) {
  expect entries(race, 5, [1]) == without_bib_2
  expect entries(race, 5, [1], max_entries: 2) == without_bib_2[..2]
  expect entries(race, 5, [1], max_gap: 0).is_empty()
}

test "the rest move up past someone who declined, and she still counts in their gaps" {
  expect_the_rest_move_up(one_leg_race([2]))
}

test "neither camera offers her" {
  expect entries(one_leg_race([4]), 5, [0, 1])
    == [(2, 0, 1, 0, true), (3, 0, 0, 1, true), (1, 0, 1, 2, true)]
}

test "her own shortlist is empty, and a camera at no mat is still refused" {
  race = one_leg_race([5])
  expect entries(race, 5, [0, 1]).is_empty()
  expect entries(race, 4, [0, 1]) == [(1, 0, 1, 0, true), (3, 0, 0, 0, true)]
  expect entries(race, 5, [7], max_entries: each(9, 0)) fails NoSuchMat { mat: 7 }
}

test "those who declined are still runners, with all their overtakes" {
  race = one_leg_race([2, 5])
  expect race.bibs() == [1, 2, 3, 4, 5]
  (fast, slow) = (try race.runner(5), try race.runner(1))
  expect fast.passed() == [1, 2, 3, 4] and fast.places_gained() == 4
  expect slow.passed().is_empty() and slow.passed_by() == [2, 4, 5] and slow.places_gained() == -3
}

test "a rival who declined is off the shortlist, and still a rival" {
  race = Race.new([[8, 3, 7, 5], [8, 3, 5, 7], [7, 3, 5, 8], [5, 3, 8, 7]], declined: [7])
  expect entries(race, 5, [0, 1, 2, 3]) == [(3, 2, 3, 0, true), (8, 1, 2, 0, true)]
  expect (try race.runner(5)).rivals() == [Rival { bib: 7, times_passed: 2, times_passed_by: 1 }]
}

test "she counts in a gap even if the leg's other mat missed her" {
  race = Race.new([[1, 2, 8, 3], [3, 9, 7, 2, 1]], declined: [8, 2])
  expect entries(race, 3, [0, 1]) == [(1, 0, 0, 2, true)]
}

test "the list may be in any order, and have repeats and bibs that never started" {
  race = one_leg_race([4_294_967_295, 2, 0, 2])
  expect_the_rest_move_up(race)
  expect race.runner(0) is none and race.runner(4_294_967_295) is none
  expect race.bibs() == [1, 2, 3, 4, 5]

  expect entries(one_leg_race([]), 5, [1]) == [(u32(2), 0, 1, 0, true)].list() + without_bib_2
  expect Race.new([[1, 2], [2, 1, 2]], declined: [2]) fails RepeatedBib { mat: 1, bib: 2 }
}

test "someone who declined widens the gaps at every mat where she's between the two" {
  race = Race.new([[1, 2, 3, 4], [4, 3, 2, 1], [1, 2, 3, 4], [4, 3, 2, 1]], declined: [3])
  cameras = [0, 1, 2, 3]
  expect entries(race, 4, cameras) == [(2, 2, 3, 1, true), (1, 2, 3, 2, true)]
  expect entries(race, 4, cameras, max_gap: 1) == [(2, 2, 3, 1, true)]
  expect entries(race, 4, cameras, max_gap: 0).is_empty()
  expect (try race.runner(4)).rivals()
    == [u32(1), 2, 3].map(bib => Rival { bib, times_passed: 2, times_passed_by: 1 })
}

test "a bib that never started hides nobody, however the others are spread" {
  highest = each(u32(30), u32.max_value())
  race = Race.new([[10, highest, 20], [20, highest, 10]], declined: [9, 11, 19, 21, highest - 1])
  expect entries(race, 20, [1]) == [(highest, 0, 1, 0, true), (10, 0, 1, 1, true)]
  expect Race.new(List.filled(each(0, 1, 2), List<Bib>()), declined: [0, 7]).bibs().is_empty()
}

test "a mistyped bib hides the wrong runner or nobody, so the one who was meant is still offered" {
  race = Race.new([[1, 12], [12, 1]], declined: [21])
  expect race.runner(21) is none
  expect entries(race, 12, [0, 1]) == [(1, 0, 1, 0, true)]

  // Looking it up can't catch a slip that's someone else's bib.
  wider = Race.new([[1, 21, 12], [12, 21, 1]], declined: [21])
  expect wider.runner(21) is not none
  expect entries(wider, 12, [0, 1]) == [(1, 0, 1, 1, true)]
}

test "a program that passes Race.new to another function still works, with nobody declined" {
  courses: List<List<List<Bib>>> = [[[1, 2], [2, 1]]]
  expect entries(courses.map(Race.new)[0], 2, [1]) == [(1, 0, 1, 0, true)]
}

test "declining only strikes those people from the shortlists, and changes no other answer" (
  seed: u32,
) {
  var rng = random.new(seed)
  mats = random_mats(seed, seed % 13, 1 + seed % 7)
  declined = random_declined(rng.below(1000), mats)
  (before, after) = (Race.new(mats), Race.new(mats, declined))
  expect after.bibs() == before.bibs() and after.leg_count() == before.leg_count()
  expect after.byte_count() == before.byte_count()
  for bib in before.bibs() {
    expect real.answers(after, bib) == real.answers(before, bib)

    cameras = random_cameras(mats.size, edit rng)
    (max_entries, max_gap) = (rng.below(13), rng.below(13))
    struck = entries(before, bib, cameras, 99, max_gap)
      .filter(entry => not declined.has(bib) and not declined.has(entry.0))
    expect entries(after, bib, cameras, max_entries, max_gap) == struck.first_items(max_entries)
  }
}
