// Picks a runner's best shots, without looking at the rest of her passes.
//
// A camera sees her passes on the legs either side of it. For each camera and leg, a search steps
// outward from her, so it meets those shots from best to worst. A heap merges the searches. A
// search only moves on from someone who is listed, so it takes at most one step for each entry.
// The leg's indexes hide those who declined pictures, so a search spends no steps on them.

part of overtakes

// A search of one leg from one of its mats, and the shot that it has reached.
type Search {
  leg: Size,
  mat: Size,
  vertex: Vertex,
  // The other runner's start on that leg, her id and her bib.
  start: Size,
  id: u32,
  bib: Bib,
  gap: Size,
}

fn comes_first(a: Search, b: Search) -> Bool { (a.gap, b.mat, a.bib) < (b.gap, a.mat, b.bib) }

fn Runner.best_shots(self, cameras: [Int], max_entries: Int, max_gap: Int) -> List<Shot> {
  proved require max_entries >= 0, every mat in cameras { 0 <= mat < @mats().size }
  proved require not @declined().has(@bib())
  claim is_shortlist(result, @mats(), @declined(), @bib(), cameras, max_entries, max_gap)
  claim Column.below.calls.size <= 26 * @mats().size * (result.size + 1)
  claim never panics
  claim terminates

  var searches = @start_searches(cameras), shots = List<Shot>(), listed = Set<Bib>()
  spec var steps = 0
  proof nothing_is_pending(self, searches.items(), shots)
  while shots.size < max_entries {
    invariant is_heap(searches.items(), comes_first) and @are_searches(searches.items(), cameras)

    // The list is right as far as it goes.
    invariant shots.size <= max_entries
      and are_ranked_shots(shots, @mats(), @declined(), @bib(), cameras, max_gap)
    invariant every other: Bib {
      listed.has(other) == any shot in shots { shot.bib == other }
    }

    // The searches have only worse shots left, and every shot that's unlisted is still to come.
    invariant @are_behind(searches.items(), shots)
    invariant @miss_nothing(searches.items(), shots, cameras, @mats().size)

    // A search takes at most one step for each entry.
    invariant searches.items().size <= 2 * @mats().size and 0 <= steps
    invariant steps + @pending_steps(searches.items(), shots) <= 2 * @mats().size * shots.size
    invariant Column.below.calls.size <= 13 * (2 * @mats().size + steps)
    decreases 2 * @mats().size * max_entries - steps

    spec (before, shots_before) = (searches.items(), shots)
    proof orders_searches(before)
    proof list_is_complete(self, before, shots, cameras, max_entries, max_gap)
    best = searches.peek() else return shots
    spec rest = before[1..]
    proof best_is_taken(self, before, rest, best, shots, cameras)
    if best.gap > max_gap { return shots }

    if listed.add(best.bib) {
      stayed_ahead = @stayed_ahead_of(best.id)
      shots.push(Shot { bib: best.bib, leg: best.leg, mat: best.mat, gap: best.gap, stayed_ahead })
    }

    proof best_is_listed(self, before, best, shots_before, shots, cameras, max_gap)
    next = @search(best.leg, best.mat, best.vertex, best.start)
    if next is some(search) {
      proof orders_searches(before.with_item_at(0, search))
      searches.replace_first(search, comes_first)
    } else {
      searches.pop(comes_first)
    }

    proof first_is_replaced(before, searches.items(), next)
    proof search_moves_on(self, before, rest, searches.items(), best, next, shots, cameras)
    proof step_is_paid_for(self, before, rest, searches.items(), best, next, shots_before, shots)
    spec steps += 1
  }

  proof list_is_complete(self, searches.items(), shots, cameras, max_entries, max_gap)
  shots
}

fn Runner.start_searches(self, cameras: [Int]) -> Heap<Search> {
  proved require every mat in cameras { 0 <= mat < @mats().size }
  claim is_heap(result.items(), comes_first) and @are_searches(result.items(), cameras)
  claim @miss_nothing(result.items(), [], cameras, @mats().size)
  claim result.items().size <= 2 * @mats().size and Column.below.calls.size <= 26 * @mats().size

  var has_camera = List.filled(@race.mat_count(), false)
  for at, mat in cameras {
    invariant has_camera.size == @mats().size
    invariant every other in 0..has_camera.size { has_camera[other] == cameras[..at].has(other) }

    has_camera[mat] = true
  }

  var searches = Heap<Search>()
  for leg in 0..@race.leg_count() {
    // Every shot of the legs so far is still to come in some search.
    invariant @miss_nothing(searches.items(), [], cameras, leg)

    split = @split(leg) else continue
    for mat in leg..leg + 2 {
      invariant @miss_nothing(searches.items(), [], cameras, leg)
      invariant every done in leg..mat {
        @miss_nothing_at(searches.items(), [], cameras, leg, done)
      }

      invariant searches.items().size <= leg + mat and Column.below.calls.size <= 13 * (leg + mat)

      if not has_camera[mat] { continue }
      proof she_is_at_her_start(@race.legs[leg], split.vertex, @bib())
      nearest = @search(leg, mat, split.vertex, split.vertex.start) else continue
      spec before = searches.items()
      searches.push(nearest, comes_first)
      proof search_is_added(self, before, searches.items(), nearest, cameras)
    }
  }

  searches
}

// Finds the next shot after that of the runner whose start is `last`, which at first is her own.
fn Runner.search(self, leg: Size, mat: Size, vertex: Vertex, last: Size) -> Search? {
  proved require leg < @race.legs.size, leg <= mat <= leg + 1
  proved require @race.legs[leg].is_hers(vertex, @bib()),
    @race.legs[leg].can_step_from(@bib(), last)
  claim @is_next(result, leg, mat, gap_at(@mats(), mat, @bib(), @race.legs[leg].bib_at(last)))
  claim Column.below.calls.size <= 13

  end: End = if mat == leg { :first } else { :second }
  (start, id) = try @race.legs[leg].next_passed(vertex, end, last, proof_only(@bib()))
  her_place = @race.places.get(@id, mat) else never
  their_place = @race.places.get(id, mat) else never
  gap = (Int(her_place) - their_place).abs() - 1
  Search { leg, mat, vertex, start, id, bib: @race.padded_bibs[id], gap }
}

fn Runner.stayed_ahead_of(self, id: u32) -> Bool {
  proved require id < @race.runner_count
  claim result == has_stayed_ahead(@mats(), @bib(), @race.padded_bibs[id])

  for mat in reverse 0..@race.mat_count() {
    invariant every later in mat..@mats().size {
      not (@mats()[later].has(@bib()) and @mats()[later].has(@race.padded_bibs[id]))
    }

    her_place = @race.places.get(@id, mat) else continue
    their_place = @race.places.get(id, mat) else continue
    return her_place < their_place
  }

  false
}
