// Prints how many bytes of real memory some races take: the program's peak once it has built and
// kept them, less its peak with just the mats. Give it the numbers of runners, mats and races, and
// a shape. Add the word `counts` to get one race's byte_count() and number of readings instead.
//
// It starts no tasks or programs, since that would give it another allocator, with fewer gaps.

import overtakes { Bib, Race }
import random
import unix { Process }
import /made_up/races { rising }
import ./city

type Shape =
  | plain      // Every mat reads bibs 1 to n in order, and nobody declines.
  | reversing  // Every second mat reads them backward.
  | declining  // Every 50th bib declines.
  | reversing_and_declining
  | missing    // Each mat misses about one runner in 100.
  | joining    // Each mat reads more runners than the last.
  | live       // Half of the mats haven't reported yet.
  | spread     // The bibs are as far apart as they can be while a bit set still numbers them.
  | scattered  // The bibs are as far apart as they can be.
  | city       // The made-up city marathon, which only comes with its 10 mats.

fn make_mats(shape: Shape, runner_count: Size, mat_count: Size) -> List<List<Bib>> {
  if shape is :city { return city.simulate_mats(runner_count, :by_entry) }
  List.filled_by(mat_count, mat => read_mat(shape, runner_count, mat, mat_count))
}

// It edits the list in place, since memory that's freed here would hide some of a race's.
fn read_mat(shape: Shape, runner_count: Size, mat: Int, mat_count: Size) -> List<Bib> {
  var order = rising(runner_count, first: 1), rng = random.new(mat)
  match shape {
    :plain | :declining | :city => {}
    :reversing | :reversing_and_declining => if mat % 2 == 1 { order.reverse() }
    :missing => order.retain(_ => not rng.chance(0.01))
    :joining => order.truncate(runner_count * (mat + 1) / mat_count)
    :live => if 2 * mat >= mat_count { order.clear() }
    :spread => for edit bib in order { bib *= u32(64 * mat_count) }
    :scattered => for edit bib in order { bib *= u32.max_value() / u32(runner_count) }
  }

  order
}

fn declined_bibs(shape: Shape, runner_count: Size) -> List<Bib> {
  count = if shape is :declining | :reversing_and_declining { runner_count / 50 } else { 0 }
  rising(count, step: 50, first: 50)
}

fn peak_bytes() -> Int {
  :ok(_, _, peak) = Process.resource_usage() else panic("a process can read its own usage")
  peak
}

fn measure(mats: [List<Bib>], declined: [Bib], race_count: Size) -> Int {
  before = peak_bytes()
  var races = List<Race>()
  for _ in 0..race_count { races.push(Race.new(mats, declined)) }
  peak_bytes() - before
}

fn main() -> u8 {
  args = Env.args()
  if args is [_, _, _, name] | [_, _, _, name, "counts"]
      and args[..3].filter_map(word => Size.of(try word.to_int())) is [runners, mat_count, races]
      and Shape.from_name(name) is some(shape)
      and (shape is not :city or mat_count == 10) {
    mats = make_mats(shape, runners, mat_count)
    declined = declined_bibs(shape, runners)
    if args.size == 4 {
      Console.print("{measure(mats, declined, races)}")
    } else {
      Console.print("{Race.new(mats, declined).byte_count()} {mats.sum(order => order.size)}")
    }

    return 0
  }

  Log.line("give the numbers of runners, mats and races, and one of {Shape.all}")
  2
}
