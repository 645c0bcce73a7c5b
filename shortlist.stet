// Picks a runner's best shots, without looking at the rest of her passes.
//
// A camera sees her passes on the legs either side of it. For each camera and leg, a search steps
// outward from her, so it meets those shots from best to worst. A heap merges the searches. Each
// has a person at most once, so none takes more steps than there are entries, and one more.

part of overtakes

// A search of one leg from one of its mats, and the shot that it has reached.
type Search {
  leg: Size,
  mat: Size,
  vertex: Vertex,
  // The other runner's start on that leg, her id and her bib.
  start: Size,
  id: u32,
  bib: Bib,
  gap: Size,
}

fn comes_first(a: Search, b: Search) -> Bool { (a.gap, b.mat, a.bib) < (b.gap, a.mat, b.bib) }

fn Runner.best_shots(self, has_camera: [Bool], max_entries: Int, max_gap: Int) -> List<Shot> {
  var searches = @start_searches(has_camera), shots = List<Shot>(), listed = Set<Bib>()
  while shots.size < max_entries {
    best = searches.pop(comes_first) else break
    if best.gap > max_gap { break }

    if listed.add(best.bib) {
      stayed_ahead = @stayed_ahead_of(best.id)
      shots.push(Shot { bib: best.bib, leg: best.leg, mat: best.mat, gap: best.gap, stayed_ahead })
    }

    if @search(best.leg, best.mat, best.vertex, best.start) is some(next) {
      searches.push(next, comes_first)
    }
  }

  shots
}

fn Runner.start_searches(self, has_camera: [Bool]) -> Heap<Search> {
  var searches = Heap<Search>()
  for leg in 0..@race.leg_count() {
    split = @split(leg) else continue
    for mat in leg..leg + 2 {
      if has_camera[mat] and @search(leg, mat, split.vertex, split.vertex.start) is some(nearest) {
        searches.push(nearest, comes_first)
      }
    }
  }

  searches
}

// Finds the next shot after that of the runner whose start is `last`, which at first is her own.
fn Runner.search(self, leg: Size, mat: Size, vertex: Vertex, last: Size) -> Search? {
  end: End = if mat == leg { :first } else { :second }
  (start, id) = try @race.legs[leg].next_passed(vertex, end, last)
  her_place = @race.places.get(@id, mat) else never
  their_place = @race.places.get(id, mat) else never
  gap = (Int(her_place) - their_place).abs() - 1
  Search { leg, mat, vertex, start, id, bib: @race.bibs[id], gap }
}

fn Runner.stayed_ahead_of(self, id: u32) -> Bool {
  for mat in reverse 0..@race.mats.size {
    her_place = @race.places.get(@id, mat) else continue
    their_place = @race.places.get(id, mat) else continue
    return her_place < their_place
  }

  false
}
