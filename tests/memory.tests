// Rule 6 of NOTES.md, measured on the heap and not by the package's own count.

import overtakes { Bib, Race }
import sim
import ./model

// A copy asks the heap for all the data that the race holds, whatever byte_count knows of.
fn bytes_held(race: Race) -> Int {
  var copies = List<Race>()
  copies.reserve(1)
  byte_count = sim.bytes_allocated(() => copies.push(copy race))
  expect copies[0].bibs() == race.bibs()
  byte_count
}

fn bytes_to_build(mats: [List<Bib>]) -> Int {
  sim.bytes_allocated(() => { _ = Race.new(mats) })
}

test "byte_count leaves out no more than a few hundred bytes for each mat" {
  (runner_count, mat_count) = each((0, 3), (12, 4), (100, 100), (5000, 2), (5000, 10), (80_000, 3))
  race = Race.new(model.random_mats(each(0..4), min(runner_count, 200), mat_count).map(order => {
    order + List.filled_by(max(runner_count - 200, 0), n => u32(4_000_000_000 + n))
  }))

  expect 0 <= bytes_held(race) - race.byte_count() <= 500 * mat_count
}

test "everyone passing everyone on every leg takes no more memory, to build or to hold" {
  (runner_count, mat_count) = each((300, 40), (5000, 2), (5000, 10), (70_000, 3))
  bib_step = each(1, 50_000)
  order = List.filled_by(runner_count, n => u32(n * bib_step))
  quiet = List.filled(mat_count, order)
  busy = List.filled_by(mat_count, mat => if mat % 2 == 0 { order } else { order.reversed() })
  expect bytes_held(Race.new(busy)) == bytes_held(Race.new(quiet))
  expect bytes_to_build(busy) == bytes_to_build(quiet)
}

test "a runner takes under 21 bytes a mat, or 29 in a field of more than 65,535" {
  (runner_count, limit) = each((5000, 21), (65_535, 21), (65_536, 29), (70_000, 29))
  mat_count = each(2, 3, 10)
  race = Race.new(List.filled(mat_count, List.filled_by(runner_count, n => u32(n))))
  expect bytes_held(race) < limit * runner_count * mat_count
}

test "a mat that missed a runner takes under 3 bytes for her, or 5 in a field of more than 65,535" {
  (runner_count, limit) = each((5000, 3), (65_535, 3), (65_536, 5))
  full = List.filled(2, List.filled_by(runner_count, n => u32(n)))
  empty = List.filled(20, List<Bib>())
  extra = bytes_held(Race.new(full + empty)) - bytes_held(Race.new(full))
  expect extra < limit * runner_count * empty.size
}
