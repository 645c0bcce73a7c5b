// Measures a built race's memory as the operating system sees it, which includes any spare room in
// its lists. It keeps many races at once, so that what's only used while building one hardly shows.

import overtakes { Bib, Race }
import unix { Process }
import /bench/city

const race_count = 12

data TooLarge { race: Text, measured: Int, counted: Int }

fn peak_bytes() -> Int {
  :ok(_, _, peak) = Process.resource_usage() else panic("a process can read its own usage")
  peak
}

// The races are added to `kept`, since the peak would hide memory that was freed and used again.
fn check(name: Str, mats: [List<Bib>], bytes_per_reading: Int, edit kept: List<Race>) {
  kept.push(Race.new(mats))
  counted = kept[kept.size - 1].byte_count()
  before = peak_bytes()
  for _ in 0..race_count { kept.push(Race.new(mats)) }
  measured = (peak_bytes() - before) / race_count

  Console.print("{name}: {measured} bytes measured, and {counted} counted")

  // Building leaves gaps in the heap, of about a tenth. A copy of a race measures as it's counted.
  limit = min(counted + counted / 4, mats.sum(order => order.size) * bytes_per_reading)
  if measured > limit { fail TooLarge { race: name, measured, counted } }
}

// Everyone passes everyone on every leg.
fn reversing_mats(runner_count: Size, mat_count: Size) -> List<List<Bib>> {
  order = List.filled_by(runner_count, n => u32(n))
  List.filled_by(mat_count, mat => if mat % 2 == 0 { order } else { order.reversed() })
}

fn main() {
  var kept = List<Race>()
  check("city", city.simulate_mats(50_000, :by_entry), 30, edit kept)
  check("reversing", reversing_mats(50_000, 10), 30, edit kept)
  check("large and reversing", reversing_mats(70_000, 10), 44, edit kept)
}
