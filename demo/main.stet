// Prints one runner's report from a made-up marathon. Give it a bib from 1 to 50000, or nothing.

import overtakes { Bib, Race, Runner }
import ./marathon { mat_names }

// The cameras are at 10 km, 20 km, 35 km and the finish.
const cameras: List<Int> = [2, 4, 7, 9]
const max_shots = 5
const max_gap = 10

fn report(runner: Runner) -> Text {
  var text = row("Leg", "Passed", "Passed by", "Gained")
  for leg in 0..mat_names.size - 1 {
    name = leg_name(leg)
    if runner.split(leg) is some(split) {
      gained = split.places_gained()
      text.add(row(name, "{split.passed_count()}", "{split.passed_by_count()}", "{gained}"))
    } else {
      text.add("{name.pad_end(16)}  (a mat missed her)\n")
    }
  }

  passed = runner.passed()
  text.add("\nPeople she passed: {passed.size}, such as {passed.first_items(5)}\n")

  rivals = runner.rivals().sorted_by(rival => -(rival.times_passed + rival.times_passed_by))
  text.add("Rivals: {rivals.size}")
  for rival in rivals.first_items(3) {
    text.add("\n  Bib {rival.bib}: she passed them {rival.times_passed.with_noun("time", "times")}")
    text.add(", and they passed her {rival.times_passed_by.with_noun("time", "times")}")
  }

  shots = runner.shortlist(cameras, max_shots, max_gap)
  text.add("\nShortlist: {shots.size.with_noun("shot", "shots")}")
  for shot in shots {
    text.add("\n  Bib {shot.bib} at {mat_names[shot.mat]}, with {shot.gap} between them: ")
    text.add("she passed from {leg_name(shot.leg)}, and ")
    text.add(if shot.stayed_ahead { "stayed ahead" } else { "fell behind again" })
  }

  text
}

fn leg_name(leg: Int) -> Text { "{mat_names[leg]} to {mat_names[leg + 1]}" }

fn row(leg: Str, passed: Str, passed_by: Str, gained: Str) -> Text {
  "{leg.pad_end(16)}{passed.pad_start(8)}{passed_by.pad_start(11)}{gained.pad_start(8)}\n"
}

fn chosen_bib() -> Bib? {
  match Env.args() {
    [] => 1234
    [word] => u32.of(try word.to_int())
    else => none
  }
}

fn main() -> u8 {
  bib = chosen_bib() else {
    Log.line("give one bib number, or nothing")
    return 2
  }

  race = Race.new(marathon.simulate_mats(50_000))
  runner = race.runner(bib) else {
    Log.line("no mat recorded bib {bib}")
    return 1
  }

  kilobytes = race.byte_count() / 1000
  Console.print("{race.bibs().size} runners and {race.leg_count()} legs, in {kilobytes} kB\n")
  Console.print("Bib {bib}\n{report(runner)}")
  0
}
