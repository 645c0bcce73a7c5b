// A slow, plain reading of SPEC.md, which calls nothing of the package's.

// Whether a passed b on a leg: both were recorded at both mats, and a went from behind to ahead.
pub fn has_passed(mats: [List<u32>], leg: Int, a: u32, b: u32) -> Bool {
  a_before = mats[leg].find(a) else return false
  b_before = mats[leg].find(b) else return false
  a_after = mats[leg + 1].find(a) else return false
  b_after = mats[leg + 1].find(b) else return false
  a_before > b_before and a_after < b_after
}

pub fn times_passed(mats: [List<u32>], a: u32, b: u32) -> Int {
  var count = 0
  for leg in 0..mats.size - 1 {
    if has_passed(mats, leg, a, b) { count += 1 }
  }

  count
}

// Returns none if she missed either mat.
pub fn places_gained(mats: [List<u32>], leg: Int, bib: u32) -> Int? {
  before = mats[leg].filter(other => mats[leg + 1].has(other))
  after = mats[leg + 1].filter(other => mats[leg].has(other))
  (try before.find(bib)) - (try after.find(bib))
}

pub fn everyone(mats: [List<u32>]) -> List<u32> { Set.of(mats.flatten()).keys().sorted() }
