// Why the rule for a shortlist leaves no choice of what comes next, and why a shot keeps its place
// when others decline.

import ../overtakes { Bib, Shot, has_as_good, is_better, is_shortlist, is_shot }
import ../rules { place_in }

// If two shortlists start alike and one goes on, the other goes on with a shot that's as good,
// unless it's full.
proof fn next_is_as_good(
  ours: [Shot],
  theirs: [Shot],
  mats: [List<Bib>],
  declined: [Bib],
  bib: Bib,
  cameras: [Int],
  same_cameras: [Int],
  our_limit: Int,
  their_limit: Int,
  max_gap: Int,
  at: Int,
) {
  require is_shortlist(ours, mats, declined, bib, cameras, our_limit, max_gap)
  require is_shortlist(theirs, mats, declined, bib, same_cameras, their_limit, max_gap)
  require every mat: Int { cameras.has(mat) == same_cameras.has(mat) }
  require 0 <= at < ours.size, at <= theirs.size, at < their_limit, ours[..at] == theirs[..at]
  claim at < theirs.size
    and not is_better(mats, bib, ours[at].bib, ours[at].mat, theirs[at].bib, theirs[at].mat)

  spec next = ours[at]
  prove has_as_good(theirs, mats, bib, next.bib, next.mat)
    or (theirs.size == their_limit
      and every shot in theirs { is_better(mats, bib, shot.bib, shot.mat, next.bib, next.mat) })
}

pub proof fn shortlists_agree(
  short: [Shot],
  long: [Shot],
  mats: [List<Bib>],
  declined: [Bib],
  bib: Bib,
  cameras: [Int],
  same_cameras: [Int],
  fewer: Int,
  more: Int,
  max_gap: Int,
  end: Int,
) {
  require is_shortlist(short, mats, declined, bib, cameras, fewer, max_gap)
  require is_shortlist(long, mats, declined, bib, same_cameras, more, max_gap)
  require every mat: Int { cameras.has(mat) == same_cameras.has(mat) }
  require fewer <= more, 0 <= end <= min(short.size, long.size)
  decreases end
  claim short[..end] == long[..end]
  claim end == fewer or (end < short.size) == (end < long.size)

  if end > 0 {
    shortlists_agree(
      short,
      long,
      mats,
      declined,
      bib,
      cameras,
      same_cameras,
      fewer,
      more,
      max_gap,
      end - 1,
    )
    next_is_as_good(
      short,
      long,
      mats,
      declined,
      bib,
      cameras,
      same_cameras,
      fewer,
      more,
      max_gap,
      end - 1,
    )
    next_is_as_good(
      long,
      short,
      mats,
      declined,
      bib,
      same_cameras,
      cameras,
      more,
      fewer,
      max_gap,
      end - 1,
    )
  }

  if end < short.size {
    next_is_as_good(
      short, long, mats, declined, bib, cameras, same_cameras, fewer, more, max_gap, end,
    )
  }

  if end < long.size and end < fewer {
    next_is_as_good(
      long, short, mats, declined, bib, same_cameras, cameras, more, fewer, max_gap, end,
    )
  }
}

// The list can't fill up with better shots, since each is of someone who was ahead of this one.
pub proof fn shot_is_kept(
  had: [Shot],
  has: [Shot],
  mats: [List<Bib>],
  declined: [Bib],
  more_declined: [Bib],
  bib: Bib,
  cameras: [Int],
  max_entries: Int,
  max_gap: Int,
  at: Int,
) {
  require is_shortlist(had, mats, declined, bib, cameras, max_entries, max_gap)
  require is_shortlist(has, mats, more_declined, bib, cameras, max_entries, max_gap)
  require every other in declined { more_declined.has(other) }
  require 0 <= at < had.size, not more_declined.has(bib), not more_declined.has(had[at].bib)
  claim has.has(had[at])

  spec kept = had[at]
  spec bibs = had.map(shot => shot.bib)
  prove every shot in has {
    if is_better(mats, bib, shot.bib, shot.mat, kept.bib, kept.mat) {
      0 <= place_in(bibs, shot.bib) < at
    }
  } by {
    prove is_shot(mats, declined, cameras, bib, shot.bib, shot.leg, shot.mat)
  }

  // They're different people, so there are at most `at` of them, which leaves room.
  if every shot in has { is_better(mats, bib, shot.bib, shot.mat, kept.bib, kept.mat) } {
    pigeonhole_in_range(has, shot => place_in(bibs, shot.bib), 0, at)
  }

  prove has_as_good(has, mats, bib, kept.bib, kept.mat)
}
