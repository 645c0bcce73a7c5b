// Rule 6 of NOTES.md: who is on a shortlist, with which shot, and in what order.

import overtakes { Bib, NoSuchMat, Race }
import random
import /made_up/races { random_declined, random_mats }
import /test/plain { PlainRace }
import ./model

pub type Entry = (Bib, Int, Int, Int, Bool)

// Each entry is (bib, leg, mat, gap, stayed ahead).
pub fn entries(
  race: Race,
  bib: Bib,
  cameras: [Int],
  max_entries: Int = 9,
  max_gap: Int = 9,
) -> List<Entry> {
  runner = race.runner(bib) else panic("bib {bib} was recorded")
  runner.shortlist(cameras, max_entries, max_gap)
    .map(shot => (shot.bib, shot.leg, shot.mat, shot.gap, shot.stayed_ahead))
}

pub fn one_leg_race(declined: [Bib] = []) -> Race {
  Race.new([[1, 2, 3, 4, 5], [5, 2, 4, 1, 3]], declined)
}

const from_both_cameras: List<Entry> = [
  (2, 0, 1, 0, true),
  (4, 0, 0, 0, true),
  (3, 0, 0, 1, true),
  (1, 0, 1, 2, true),
]

test "each person has her best shot from the cameras, in whatever order they're given" {
  race = one_leg_race()
  expect entries(race, 5, [1])
    == [(2, 0, 1, 0, true), (4, 0, 1, 1, true), (1, 0, 1, 2, true), (3, 0, 1, 3, true)]
  expect entries(race, 5, [0])
    == [(4, 0, 0, 0, true), (3, 0, 0, 1, true), (2, 0, 0, 2, true), (1, 0, 0, 3, true)]
  expect entries(race, 5, [1, 0, 1]) == from_both_cameras
}

test "the limits cut the list short, and it has nobody who passed her" {
  race = one_leg_race()
  expect entries(race, 5, [0, 1], max_entries: 3) == from_both_cameras[..3]
  expect entries(race, 5, [0, 1], max_gap: 0) == from_both_cameras[..2]
  for huge in [4_000_000_000, Int.max_value()] {
    expect entries(race, 5, [0, 1], huge, huge) == from_both_cameras
  }

  expect entries(race, 5, [0, 1], max_entries: 0).is_empty() and entries(race, 5, []).is_empty()
  expect entries(race, 2, [0, 1]) == [(1, 0, 0, 0, true)]
}

test "a rival is listed once, and a tie goes to the later mat and then the lower bib" {
  race = Race.new([[8, 3, 7, 5], [8, 3, 5, 7], [7, 3, 5, 8], [5, 3, 8, 7]])
  expect entries(race, 5, [0, 1, 2, 3])
    == [(3, 2, 3, 0, true), (8, 1, 2, 0, true), (7, 0, 1, 0, true)]
  expect entries(race, 5, [2]) == [(3, 2, 2, 0, true), (8, 1, 2, 0, true), (7, 2, 2, 1, true)]
}

test "a gap counts those whom the leg's other mat missed" {
  race = Race.new([[1, 2, 8, 3], [3, 9, 7, 2, 1]])
  expect entries(race, 3, [0, 1]) == [(2, 0, 0, 1, true), (1, 0, 0, 2, true)]
  expect entries(race, 3, [1], max_gap: 2) == [(2, 0, 1, 2, true)]
}

test "she has no shots beside a mat that she missed, but later mats say who stayed ahead" {
  race = Race.new([[1, 2, 3, 4], [1, 4, 3, 2], [1, 2], [2, 4, 1]])
  expect entries(race, 4, [0, 1, 2, 3]) == [(3, 0, 1, 0, true), (2, 0, 1, 1, false)]
  expect entries(race, 4, [2, 3]).is_empty()
}

test "a camera at a mat that the race doesn't have is always refused" {
  race = one_leg_race()
  expect entries(race, 5, [1, 7, 2], max_entries: each(9, 0)) fails NoSuchMat { mat: 7 }
  expect entries(race, 5, [2]) fails NoSuchMat { mat: 2 }
  expect entries(race, 5, [0, -1, 2]) fails NoSuchMat { mat: -1 }
  expect "{NoSuchMat { mat: 7 }}" == "there's a camera at mat 7, which the race doesn't have"

  one_mat = Race.new([[1, 2]])
  expect entries(one_mat, 2, [0]).is_empty()
  expect entries(one_mat, 2, [1]) fails NoSuchMat { mat: 1 }
}

test "a runner who first appears at a later mat has splits and shots from there on" {
  race = Race.new([[1, 2], [1, 2, 3], [3, 2, 1]])
  runner = try race.runner(3)
  split = try runner.split(1)
  expect runner.split(0) is none and split.passed() == [1, 2] and split.places_gained() == 2
  expect entries(race, 3, [0, 1, 2]) == [(2, 1, 2, 0, true), (1, 1, 2, 1, true)]
  expect entries(race, 3, [0]).is_empty()
}

test "a leg whose mats share nobody has no splits or shots, and the next leg has its own" {
  race = Race.new([[1, 2], [3, 4], [4, 3]])
  expect race.bibs().size == 4 and race.leg_count() == 2
  runner = try race.runner(1)
  expect runner.splits().is_empty() and runner.places_gained() == 0
  expect entries(race, 1, [0, 1, 2]).is_empty()
  expect entries(race, 4, [0, 1, 2]) == [(3, 1, 2, 0, true)]
}

test "someone whom she passed twice is listed once, and counts twice in her gain" {
  race = Race.new([[2, 1], [1, 2], [2, 1], [1, 2]])
  runner = try race.runner(1)
  expect runner.passed() == [2] and runner.passed_by() == [2] and runner.places_gained() == 1
  expect entries(race, 1, [0, 1, 2, 3]) == [(2, 2, 3, 0, true)]
}

test "when the lowest and highest bibs tie at one camera, the lowest comes first" {
  race = Race.new([[4_294_967_295, 7], [0, 7, 4_294_967_295], [7, 0, 4_294_967_295]])
  expect entries(race, 7, [1]) == [(0, 1, 1, 0, true), (4_294_967_295, 0, 1, 0, true)]
  expect entries(race, 7, [1], max_entries: 1) == [(0, 1, 1, 0, true)]
}

// Some mats come twice and others not at all, in no order.
pub fn random_cameras(mat_count: Size, edit rng: random.Rng) -> List<Int> {
  List.filled_by(rng.below(2 * mat_count), _ => rng.below(mat_count))
}

test "shortlists are those of the plain version, whoever declined" (seed: u32) {
  var rng = random.new(seed)
  mats = random_mats(seed, 1 + rng.below([8, 211][rng.below(2)]), 1 + rng.below(9))
  for declined in [List<Bib>(), random_declined(rng.below(1000), mats)] {
    race = Race.new(mats, declined)
    expected = PlainRace.new(mats, declined)

    // If most declined, few of those who are spread over the field have any shots.
    spread = expected.bibs.chunks(expected.bibs.size / 8 + 1).map(part => part[0])
    willing = expected.bibs.filter(bib => not declined.has(bib))
    for bib in spread + willing.first_items(6) + expected.bibs.last_items(2) {
      cameras = random_cameras(mats.size, edit rng)
      max_entries = [rng.below(10), 1000][rng.below(2)]
      max_gap = [rng.below(10), 1000][rng.below(2)]
      expect (try race.runner(bib)).shortlist(cameras, max_entries, max_gap)
        == expected.shortlist(bib, cameras, max_entries, max_gap)
    }
  }
}

test "with no limits she gets just those whom she passed, and a limit only cuts off the end" (
  seed: u32,
) {
  mats = random_mats(seed, seed % 13, seed % 7)
  race = Race.new(mats)
  cameras = List.filled_by(mats.size, mat => mat)
  for bib in race.bibs() {
    runner = try race.runner(bib)
    all = runner.shortlist(cameras, 99, 99)
    expect all.map(shot => shot.bib).sorted() == runner.passed()
    expect all.all(shot => model.has_passed(mats, shot.leg, bib, shot.bib))
    for limit in 0..13 {
      expect runner.shortlist(cameras, limit, 99) == all.first_items(limit)
      expect runner.shortlist(cameras, 99, limit) == all.filter(shot => shot.gap <= limit)
    }
  }
}
