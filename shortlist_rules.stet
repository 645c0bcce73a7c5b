// What a shortlist is, in words for claims. Nothing here is built, and it only calls rules.stet and
// never the package's code. It's a part of overtakes so that callers' claims can use is_shortlist.

part of overtakes

// Rules 6 and 8 of NOTES.md, with the order and each entry's fields.
pub spec fn is_shortlist(
  shots: [Shot],
  mats: [List<Bib>],
  declined: [Bib],
  bib: Bib,
  cameras: [Int],
  max_entries: Int,
  max_gap: Int,
) -> Bool {
  shots.size <= max_entries
    and are_ranked_shots(shots, mats, declined, bib, cameras, max_gap)
    and every other: Bib {
      every leg in 0..mats.size {
        every mat in 0..mats.size {
          if is_shot(mats, declined, cameras, bib, other, leg, mat)
              and gap_at(mats, mat, bib, other) <= max_gap {
            has_as_good(shots, mats, bib, other, mat)
              or (shots.size == max_entries
                and every shot in shots { is_better(mats, bib, shot.bib, shot.mat, other, mat) })
          }
        }
      }
    }
}

// They're allowed shots of different people, from best to worst, and their fields are right.
pub spec fn are_ranked_shots(
  shots: [Shot],
  mats: [List<Bib>],
  declined: [Bib],
  bib: Bib,
  cameras: [Int],
  max_gap: Int,
) -> Bool {
  (every shot in shots {
    is_shot(mats, declined, cameras, bib, shot.bib, shot.leg, shot.mat)
      and shot.gap == gap_at(mats, shot.mat, bib, shot.bib)
      and shot.gap <= max_gap
      and shot.stayed_ahead == has_stayed_ahead(mats, bib, shot.bib)
  })
    and every at in 0..shots.size {
      every before in 0..at {
        shots[before].bib != shots[at].bib
          and is_better(
            mats,
            bib,
            shots[before].bib,
            shots[before].mat,
            shots[at].bib,
            shots[at].mat,
          )
      }
    }
}

// The list has the other runner, with her shot at this mat or a better one.
pub spec fn has_as_good(shots: [Shot], mats: [List<Bib>], bib: Bib, other: Bib, mat: Int) -> Bool {
  any shot in shots {
    shot.bib == other and not is_better(mats, bib, other, mat, other, shot.mat)
  }
}

// Whether a passed b on a leg, this is one of that leg's mats and has a camera, and neither of the
// two declined pictures.
internal spec fn is_shot(
  mats: [List<u32>],
  declined: [u32],
  cameras: [Int],
  a: u32,
  b: u32,
  leg: Int,
  mat: Int,
) -> Bool {
  has_passed(mats, leg, a, b)
    and leg <= mat <= leg + 1
    and cameras.has(mat)
    and not declined.has(a)
    and not declined.has(b)
}

internal spec fn gap_at(mats: [List<u32>], mat: Int, a: u32, b: u32) -> Int {
  if 0 <= mat < mats.size { gap_between(mats[mat], a, b) } else { 0 }
}

// Whether her shot of a at one mat is better than her shot of b at another.
internal spec fn is_better(
  mats: [List<u32>],
  bib: u32,
  a: u32,
  a_mat: Int,
  b: u32,
  b_mat: Int,
) -> Bool {
  (a_gap, b_gap) = (gap_at(mats, a_mat, bib, a), gap_at(mats, b_mat, bib, b))
  if a_gap != b_gap { a_gap < b_gap } else if a_mat != b_mat { a_mat > b_mat } else { a < b }
}

// Whether a led b at the last mat that recorded them both.
internal spec fn has_stayed_ahead(mats: [List<u32>], a: u32, b: u32) -> Bool {
  any mat in 0..mats.size {
    is_ahead(mats[mat], a, b)
      and every later in mat + 1..mats.size { not (mats[later].has(a) and mats[later].has(b)) }
  }
}
