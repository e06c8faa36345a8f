// Why the search misses no parade. One that fits the strips meets every need, and can be turned so
// that the first draft leads to it. Each draft then passes it on to a fuller one, until it's found.
part of evidence

// How many of the first `end` places a run starts from.
spec fn times_run(parade: [Figure], run: [Figure], end: Int) -> Int {
  if end <= 0 {
    0
  } else {
    times_run(parade, run, end - 1) + Int(has_run(parade, run, end - 1))
  }
}

spec fn meets(parade: [Figure], needs: [Need]) -> Bool {
  every need in needs { times_run(parade, need.run, parade.size) >= need.times }
}

spec fn is_shown_by(need: Need, strips: [Strip]) -> Bool {
  need.times > 0 and any strip in strips {
    need.times
      == strips.count(other => other.round == strip.round and other.figures.starts_with(need.run))
  }
}

spec fn gaps(places: [Figure?]) -> Int { places.count_of(none) }

// The parade has each figure that's been placed, in the same place.
spec fn could_become(places: [Figure?], parade: [Figure]) -> Bool {
  places.size == parade.size and every at, place in places { place is none or place == parade[at] }
}

spec fn Draft.headcount(self, figure: Figure) -> Int {
  @unplaced.count_of(figure) + @places.count_of(figure)
}

spec fn Draft.has_cast(self, cast: [Figure]) -> Bool {
  @places.size == cast.size and every figure: Figure { @headcount(figure) == cast.count_of(figure) }
}

// Filling the draft's gaps with the figures that are left can give this parade.
spec fn Draft.leads_to(self, parade: [Figure]) -> Bool {
  could_become(@places, parade) and @has_cast(parade)
}

// Some figures have moved into gaps, and that's all.
spec fn Draft.comes_from(self, earlier: Draft) -> Bool {
  @places.size == earlier.places.size
    and @unplaced.size <= earlier.unplaced.size
    and gaps(@places) - @unplaced.size == gaps(earlier.places) - earlier.unplaced.size
    and every figure: Figure { @headcount(figure) == earlier.headcount(figure) }
}

// Each step is fuller than the draft, and between them they lose no parade that meets the needs.
spec fn Draft.splits_into(self, steps: [Draft], needs: [Need]) -> Bool {
  (every step in steps {
    step.comes_from(self) and step.unplaced.size < @unplaced.size
  })
    and every parade: List<Figure> {
      if @leads_to(parade) and meets(parade, needs) {
        any step in steps { step.leads_to(parade) }
      }
    }
}

proof fn a_gap_has_its_figure_left(draft: Draft, gap: Int) {
  require 0 <= gap < draft.places.size, draft.places[gap] is none
  claim every parade: List<Figure> {
    if draft.leads_to(parade) { draft.unplaced.has(parade[gap]) }
  } by {
    fewer_are_placed(draft.places, parade, gap, parade.size)
  }
}

proof fn fewer_are_placed(places: [Figure?], parade: [Figure], gap: Int, end: Int) {
  require could_become(places, parade),
    0 <= gap < places.size,
    places[gap] is none,
    0 <= end <= places.size
  claim places[..end].count_of(parade[gap]) + Int(gap < end) <= parade[..end].count_of(parade[gap])

  if end > 0 { fewer_are_placed(places, parade, gap, end - 1) }
}

spec fn Search.seeks(self, parade: [Figure]) -> Bool {
  parade.size > 0 and is_permutation(parade, @cast) and meets(parade, @needs)
}

// Each parade that these places could lead to has been found, or was passed on to a fuller draft.
spec fn Search.has_followed_up(self, places: [Figure?]) -> Bool {
  every parade: List<Figure> {
    if @seeks(parade) and could_become(places, parade) {
      is_among(parade, @found)
        or any fuller in @visited { gaps(fuller) < gaps(places) and could_become(fuller, parade) }
    }
  }
}

// The search has forgotten nothing, and has followed up each draft that it has visited since.
spec fn Search.carries_on(self, earlier: Search) -> Bool {
  @cast == earlier.cast
    and @needs == earlier.needs
    and @limit == earlier.limit
    and @patience == earlier.patience
    and @found.size >= earlier.found.size
    and @visited.size >= earlier.visited.size
    and (every parade in earlier.found { @found.has(parade) })
    and (every places in earlier.visited { @visited.has(places) })
    and (@has_stopped()
      or every places in @visited { earlier.visited.has(places) or @has_followed_up(places) })
}

proof fn a_full_draft_is_one_parade(places: [Figure?], parade: [Figure]) {
  require not places.has(none), parade == places.filter_map(place => place)
  claim every other: List<Figure> {
    if could_become(places, other) { other == parade }
  }
}

// Each parade that fits has a rotation that the search looks for, with this run at its top.
spec fn Search.may_start_with(self, top: [Figure], strips: [Strip]) -> Bool {
  every parade: List<Figure> {
    if fits(parade, @cast, strips) {
      any turned: List<Figure> {
        ring.is_recut(turned, parade) and @seeks(turned) and has_run(turned, top, 0)
      }
    }
  }
}

proof fn nothing_is_missed(search: Search, root: List<Figure?>, strips: [Strip], top: [Figure]) {
  require search.may_start_with(top, strips)
  require every turned: List<Figure> {
    if search.seeks(turned) and has_run(turned, top, 0) { could_become(root, turned) }
  }

  require search.visited.has(root),
    every places in search.visited { search.has_followed_up(places) }
  claim every parade: List<Figure> {
    if fits(parade, search.cast, strips) { is_among(parade, search.found) }
  }

  prove every parade: List<Figure> {
    every turned: List<Figure> {
      if ring.is_recut(turned, parade) and search.seeks(turned) and has_run(turned, top, 0) {
        is_among(parade, search.found)
      }
    }
  } by {
    following_up_finds(search, root, turned)
    prove every other in search.found {
      if ring.is_recut(other, turned) { ring.is_recut(other, parade) }
    } by {
      ring.recut_is_transitive(other, turned, parade)
    }
  }
}

// A parade can't be passed on forever, since each draft has fewer gaps than the last.
proof fn following_up_finds(search: Search, places: List<Figure?>, parade: List<Figure>) {
  require every visited in search.visited { search.has_followed_up(visited) }
  require search.visited.has(places), search.seeks(parade), could_become(places, parade)
  decreases gaps(places)
  claim is_among(parade, search.found)

  prove every fuller in search.visited {
    if gaps(fuller) < gaps(places) and could_become(fuller, parade) {
      is_among(parade, search.found)
    }
  } by {
    following_up_finds(search, fuller, parade)
  }
}

proof fn any_parade_can_be_turned(search: Search, strips: [Strip], top: [Figure]) {
  require every need in search.needs { is_shown_by(need, strips) }
  require top.is_empty() or any strip in strips { strip.figures == top }
  claim search.may_start_with(top, strips)

  prove every parade: List<Figure> {
    every impressions: List<Impression> {
      if parade.size > 0
          and impressions.map(made => made.strip) == strips
          and could_press(parade, impressions) {
        meets(parade, search.needs) and any cut in 0..parade.size { has_run(parade, top, cut) }
      }
    }
  } by {
    needs_are_met(parade, impressions, strips, search.needs)
  }

  prove every parade: List<Figure> {
    every cut in 0..parade.size {
      if search.seeks(parade) and has_run(parade, top, cut) {
        any turned: List<Figure> {
          ring.is_recut(turned, parade) and search.seeks(turned) and has_run(turned, top, 0)
        }
      }
    }
  } by {
    turning_keeps_it_sought(search, parade, cut, parade[cut..] + parade[..cut], top)
  }
}

proof fn turning_keeps_it_sought(
  search: Search,
  parade: [Figure],
  cut: Int,
  turned: List<Figure>,
  top: [Figure],
) {
  require 0 <= cut < parade.size, turned == parade[cut..] + parade[..cut]
  require search.seeks(parade), has_run(parade, top, cut)
  claim ring.is_recut(turned, parade) and search.seeks(turned) and has_run(turned, top, 0)

  prove every need in search.needs { times_run(turned, need.run, turned.size) >= need.times } by {
    turning_keeps_the_runs(parade, cut, turned, need.run, parade.size)
  }
}

proof fn turning_moves_a_run(
  parade: [Figure],
  cut: Int,
  turned: [Figure],
  run: [Figure],
  start: Int,
) {
  require 0 <= cut < parade.size, turned == parade[cut..] + parade[..cut], 0 <= start < parade.size

  spec moved = if cut + start < parade.size { cut + start } else { cut + start - parade.size }
  claim has_run(turned, run, start) == has_run(parade, run, moved)
}

proof fn turning_keeps_the_runs(
  parade: [Figure],
  cut: Int,
  turned: [Figure],
  run: [Figure],
  end: Int,
) {
  require 0 <= cut < parade.size, turned == parade[cut..] + parade[..cut], 0 <= end <= parade.size
  claim times_run(turned, run, end)
    == times_run(parade, run, min(cut + end, parade.size))
      - times_run(parade, run, cut)
      + times_run(parade, run, cut + end - parade.size)

  if end > 0 {
    turning_keeps_the_runs(parade, cut, turned, run, end - 1)
    turning_moves_a_run(parade, cut, turned, run, end - 1)
  }
}

proof fn needs_are_met(
  parade: [Figure],
  impressions: [Impression],
  strips: [Strip],
  needs: [Need],
) {
  require impressions.map(made => made.strip) == strips, could_press(parade, impressions)
  require every need in needs { is_shown_by(need, strips) }
  claim meets(parade, needs)

  prove every need in needs {
    every strip in strips {
      strips.count(other => other.round == strip.round and other.figures.starts_with(need.run))
        <= times_run(parade, need.run, parade.size)
    }
  } by {
    twins_have_their_own_places(parade, impressions, strip.round, need.run, parade.size)
  }
}

// How many strips of one round begin with a run, and start from the first `end` places.
spec fn twins(impressions: [Impression], round: Int, run: [Figure], end: Int) -> Int {
  impressions.count(
    made => made.start < end and made.strip.round == round and made.strip.figures.starts_with(run)
  )
}

proof fn twins_have_their_own_places(
  parade: [Figure],
  impressions: [Impression],
  round: Int,
  run: [Figure],
  end: Int,
) {
  require could_press(parade, impressions), end >= 0
  claim twins(impressions, round, run, end) <= times_run(parade, run, end)

  if end > 0 {
    twins_have_their_own_places(parade, impressions, round, run, end - 1)
    one_twin_to_a_place(parade, impressions, round, run, end - 1)
  }
}

proof fn one_twin_to_a_place(
  parade: [Figure],
  impressions: [Impression],
  round: Int,
  run: [Figure],
  place: Int,
) {
  require could_press(parade, impressions)

  spec is_used = any made in impressions { made.start == place and made.strip.round == round }
  claim twins(impressions, round, run, place + 1)
    <= twins(impressions, round, run, place) + Int(is_used and has_run(parade, run, place))

  if impressions.size > 0 {
    one_twin_to_a_place(parade, impressions[..impressions.size - 1], round, run, place)
  }
}
