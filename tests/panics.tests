// The calls that are the caller's bug, and so panic rather than fail.

import overtakes { Race, Runner }
import sim
import tasks

// Asks runner 2 of a race with one leg.
fn expect_panic(ask: concurrent fn(Runner)) {
  race = Race.new([[1, 2], [2, 1]])
  runner = race.runner(2) else panic("bib 2 was recorded")
  sim.allow_panics(1)
  expect tasks.isolated(() => ask(runner)) fails tasks.StopReport { reason: :panic, .. }
}

test "asking for a leg that the race doesn't have panics" {
  leg = each(1, -1)
  expect_panic(runner => { _ = runner.split(leg) })
}

test "a negative limit on a shortlist panics, even if a camera would be refused" {
  (camera, max_entries, max_gap) = each((1, -1, 9), (1, 9, -1), (7, -1, 9))
  expect_panic(runner => {
    _ = runner.shortlist([camera], max_entries, max_gap) catch _ {}
  })
}
