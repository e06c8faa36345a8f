part of evidence

// How many of the first `end` places a run starts from.
spec fn times_run(parade: [Figure], run: [Figure], end: Int) -> Int {
  if end <= 0 {
    0
  } else {
    times_run(parade, run, end - 1) + Int(has_run(parade, run, end - 1))
  }
}

spec fn meets(parade: [Figure], needs: [Need]) -> Bool {
  every need in needs { times_run(parade, need.run, parade.size) >= need.times }
}

spec fn is_shown_by(need: Need, strips: [Strip]) -> Bool {
  need.times > 0 and any strip in strips {
    need.times
      == strips.count(other => other.round == strip.round and other.figures.starts_with(need.run))
  }
}

spec fn gaps(places: [Figure?]) -> Int { places.count_of(none) }

spec fn agrees(places: [Figure?], parade: [Figure]) -> Bool {
  places.size == parade.size and every at, place in places { place is none or place == parade[at] }
}

spec fn Draft.headcount(self, figure: Figure) -> Int {
  @unplaced.count_of(figure) + @places.count_of(figure)
}

spec fn Draft.has_cast(self, cast: [Figure]) -> Bool {
  @places.size == cast.size and every figure: Figure { @headcount(figure) == cast.count_of(figure) }
}

// Filling the draft's gaps with the figures that are left can give this parade.
spec fn Draft.leads_to(self, parade: [Figure]) -> Bool {
  agrees(@places, parade) and @has_cast(parade)
}

// Some figures have moved into gaps, and that's all.
spec fn Draft.comes_from(self, earlier: Draft) -> Bool {
  @places.size == earlier.places.size
    and @unplaced.size <= earlier.unplaced.size
    and gaps(@places) - @unplaced.size == gaps(earlier.places) - earlier.unplaced.size
    and every figure: Figure { @headcount(figure) == earlier.headcount(figure) }
}

// Each step is fuller than the draft, and between them they lose no parade that meets the needs.
spec fn Draft.splits_into(self, steps: [Draft], needs: [Need]) -> Bool {
  (every step in steps {
    step.comes_from(self) and step.unplaced.size < @unplaced.size
  })
    and every parade: List<Figure> {
      if @leads_to(parade) and meets(parade, needs) {
        any step in steps { step.leads_to(parade) }
      }
    }
}

proof fn a_gap_has_its_figure_left(draft: Draft, gap: Int) {
  require 0 <= gap < draft.places.size, draft.places[gap] is none
  claim every parade: List<Figure> {
    if draft.leads_to(parade) { draft.unplaced.has(parade[gap]) }
  } by {
    fewer_are_placed(draft.places, parade, gap, parade.size)
    prove draft.headcount(parade[gap]) == parade.count_of(parade[gap])
  }
}

proof fn fewer_are_placed(places: [Figure?], parade: [Figure], gap: Int, end: Int) {
  require agrees(places, parade),
    0 <= gap < places.size,
    places[gap] is none,
    0 <= end <= places.size
  claim places[..end].count_of(parade[gap]) + Int(gap < end) <= parade[..end].count_of(parade[gap])

  if end > 0 { fewer_are_placed(places, parade, gap, end - 1) }
}
