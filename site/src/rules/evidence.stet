// Works out which parades could have made a set of strips. It's given only what a player can see.
import ./figures { Figure, kinds }
import ./ring
import ./seal { Strip }

part proofs/evidence

// `many` also covers a search that was stopped because it was taking too long.
pub type Possibilities = exactly(Int) | many

// The most partial rings that one search looks at, so that the page never freezes.
const max_drafts = 4000

spec fn has_run(parade: [Figure], run: [Figure], start: Int) -> Bool {
  parade.size > 0
    and start >= 0
    and every step, figure in run { parade[(start + step) % parade.size] == figure }
}

// Counts the parades that fit, if there are at most `limit`. Rotations count as one parade.
pub fn possibilities(cast: [Figure], strips: [Strip], limit: Int) -> Possibilities {
  search = searched(cast, strips, limit)
  if search.has_stopped() { :many } else { :exactly(search.found.size) }
}

fn searched(cast: [Figure], strips: [Strip], limit: Int) -> Search {
  var search = Search { needs: needs_of(strips), limit }
  var draft = Draft { places: List<Figure?>.filled(cast.size, none), unplaced: cast.list() }

  // Any parade can be turned so that its longest strip starts at the top.
  if strips.max_by(strip => strip.figures.size) is some(longest) {
    draft = draft.with_run(longest.figures, 0) else return search
  }

  search.explore(draft)
  search
}

// A run that the parade has to contain at least this many times.
data Need { run: List<Figure>, times: Int }

// The strips of one round start from different places. So if three of them begin with the same run,
// the parade has that run at least three times.
fn needs_of(strips: [Strip]) -> List<Need> {
  claim every need in result { is_shown_by(need, strips) }

  var needs = List<Need>()
  for strip in strips {
    invariant every known in needs { is_shown_by(known, strips) }

    for length in 2..=strip.figures.size {
      invariant every known in needs { is_shown_by(known, strips) }

      run = strip.figures[..length]
      times = strips.count(other => other.round == strip.round and other.figures.starts_with(run))
      need = Need { run, times }
      if not needs.has(need) { needs.push(need) }
    }
  }

  needs
}

// A ring that's partly filled in, and the members of the cast who aren't in it yet.
data Draft { places: List<Figure?>, unplaced: List<Figure> }

fn Draft.at(self, place: Int) -> Figure? { @places[place % @places.size] }

// Returns none if the run clashes with what's there, or needs more of a figure than are left.
fn Draft.with_run(self, run: [Figure], start: Int) -> Draft? {
  claim if result is some(filled) { filled.comes_from(self) }
  claim every parade: List<Figure> {
    if @leads_to(parade) and has_run(parade, run, start) {
      result is some(filled) and filled.leads_to(parade)
    }
  }

  for step, figure in run {
    if @at(start + step) is some(there) and there != figure { return none }
  }

  var next = copy self
  for step, figure in run {
    invariant next.comes_from(self)
    invariant every parade: List<Figure> {
      if @leads_to(parade) and has_run(parade, run, start) { next.leads_to(parade) }
    }

    if next.at(start + step) is none {
      proof a_gap_has_its_figure_left(next, (start + step) % @places.size)
      _ = next.unplaced.remove(try next.unplaced.find(figure))
      next.places[(start + step) % @places.size] = figure
    }
  }

  next
}

// The drafts that come one run closer to meeting a need, or none if it's met already.
fn Draft.steps_toward(self, need: Need) -> List<Draft>? {
  claim if need.times > 0 and result is some(closer) { @splits_into(closer, [need]) }

  var missing = need.times, steps = List<Draft>()
  var free_starts = figures.how_many(@unplaced, need.run[0])
  for start in 0..@places.size {
    invariant need.times <= 0 or missing > 0
    invariant every step in steps {
      step.comes_from(self) and step.unplaced.size < @unplaced.size
    }

    invariant every parade: List<Figure> {
      if @leads_to(parade) {
        unseen = times_run(parade, need.run, start) - (need.times - missing)
        unseen <= steps.size
          and unseen
            <= free_starts
              - @unplaced.count_of(need.run[0])
              + parade[..start].count_of(need.run[0])
              - @places[..start].count_of(need.run[0])
          and (unseen <= 0 or any step in steps { step.leads_to(parade) })
      }
    }

    next = @with_run(need.run, start) else continue
    if next.unplaced.size == @unplaced.size {
      missing -= 1
      if missing == 0 { return none }
    } else {
      steps.push(next)
      if @at(start) is not none { free_starts += 1 }
    }
  }

  if min(steps.size, free_starts) < missing { steps.clear() }
  steps
}

type Search {
  needs: List<Need>,
  limit: Int,
  visited: Set<List<Figure?>> = Set(),
  found: List<List<Figure>> = [],
}

fn Search.has_stopped(self) -> Bool { @found.size > @limit or @visited.size > max_drafts }

fn Search.explore(edit self, draft: Draft) {
  if @has_stopped() or @visited.has(draft.places) { return }
  @visited.add(draft.places)

  // Taking the need that has the fewest choices finds a dead end soonest.
  choices = @needs.filter_map(need => draft.steps_toward(need))
  if choices.min_by(steps => steps.size) is some(fewest) {
    for next in fewest { @explore(next) }
  } else if draft.places.find(none) is some(gap) {
    for next in kinds(draft.unplaced).filter_map(kind => draft.with_run([kind], gap)) {
      @explore(next)
    }
  } else {
    parade = draft.places.filter_map(place => place)
    if not @found.any(other => ring.is_rotation(other, parade)) { @found.push(parade) }
  }
}
