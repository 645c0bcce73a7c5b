// Measures the data that a race holds, on the tests' heap. test/peak_memory.sh measures real
// memory.

import overtakes { Bib, Race }
import sim

// A copy asks the heap for all the data that the race holds, whatever byte_count knows of.
pub fn bytes_held(race: Race) -> Int {
  var copies = List<Race>()
  copies.reserve(1)
  byte_count = sim.bytes_allocated(() => copies.push(copy race))
  expect copies[0].bibs() == race.bibs()
  byte_count
}

// It includes what's freed again.
pub fn bytes_to_build(mats: [List<Bib>], declined: [Bib] = []) -> Int {
  sim.bytes_allocated(() => { _ = Race.new(mats, declined) })
}
