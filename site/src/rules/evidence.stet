// Works out which parades could have made a set of strips. It's given only what a player can see.
import ./figures { Figure, kinds }
import ./ring
import ./seal { Impression, Seal, Strip }

part proofs/evidence
part proofs/fitting

// `uncounted` means that the search was stopped because it was taking too long.
pub type Possibilities = exactly(Int) | many | uncounted

// Above this, the notebook says "Many".
pub const most_counted = 20

// The most partial rings that one search looks at, so that the page never freezes.
const max_drafts = 4000

// A parade fits if it has the whole cast, and the strips could have been pressed from it.
pub spec fn fits(parade: [Figure], cast: [Figure], strips: [Strip]) -> Bool {
  parade.size > 0 and is_permutation(parade, cast) and any impressions: List<Impression> {
    impressions.map(made => made.strip) == strips and could_press(parade, impressions)
  }
}

// Each strip is a run of the parade, and no two of one round start from the same place.
spec fn could_press(parade: [Figure], impressions: [Impression]) -> Bool {
  every later, made in impressions {
    made.start < parade.size
      and has_run(parade, made.strip.figures, made.start)
      and every earlier in 0..later {
        impressions[earlier].start != made.start
          or impressions[earlier].strip.round != made.strip.round
      }
  }
}

pub spec fn has_run(parade: [Figure], run: [Figure], start: Int) -> Bool {
  parade.size > 0
    and start >= 0
    and every step, figure in run { parade[(start + step) % parade.size] == figure }
}

pub spec fn is_among(parade: [Figure], counted: [List<Figure>]) -> Bool {
  any other in counted { ring.is_recut(other, parade) }
}

// Counts the parades that fit, if there are at most `limit`. Rotations count as one parade. The
// search stops after `patience` partial rings.
pub fn possibilities(
  cast: [Figure],
  strips: [Strip],
  limit: Int,
  patience: Int = max_drafts,
) -> Possibilities {
  // No parade is missed: each that fits is a rotation of one that was counted.
  claim if result is :exactly(count) {
    any counted: List<List<Figure>> {
      counted.size == count and every parade: List<Figure> {
        if fits(parade, cast, strips) { is_among(parade, counted) }
      }
    }
  }

  search = searched(cast, strips, limit, patience)
  if search.found.size > limit { return :many }
  if search.has_stopped() { :uncounted } else { :exactly(search.found.size) }
}

// The parades that the notebook counts, or none if it says "Many" or "?".
pub fn counted_parades(cast: [Figure], strips: [Strip]) -> List<List<Figure>>? {
  claim if result is some(counted) {
    every parade: List<Figure> {
      if fits(parade, cast, strips) { is_among(parade, counted) }
    }
  }

  search = searched(cast, strips, most_counted, max_drafts)
  if search.has_stopped() { none } else { search.found }
}

// Any parade that fits this seal's cast and strips would win.
pub spec fn is_settled(pressed: Seal) -> Bool {
  every guess: List<Figure> {
    if fits(guess, pressed.parade, pressed.impressions.map(made => made.strip)) {
      ring.is_recut(guess, pressed.parade)
    }
  }
}

// "You have all that you need" is never false, and no seal's strips rule out its own parade.
pub proof fn a_count_of_one_is_enough(pressed: Seal, cast: [Figure], limit: Int) {
  require is_permutation(pressed.parade, cast)

  spec strips = pressed.impressions.map(made => made.strip)
  claim fits(pressed.parade, cast, strips)
  claim if possibilities(cast, strips, limit) returns :exactly(count) {
    count > 1 or (count == 1 and is_settled(pressed))
  }

  // The seal's own impressions show that its parade fits.
  prove could_press(pressed.parade, pressed.impressions)
  prove every counted: List<List<Figure>> {
    every guess: List<Figure> {
      if counted.size == 1 and is_among(guess, counted) and is_among(pressed.parade, counted) {
        ring.is_recut(guess, pressed.parade)
      }
    }
  } by {
    ring.recut_is_symmetric(counted[0], guess)
    ring.recut_is_transitive(guess, counted[0], pressed.parade)
  }
}

// Whether these strips could have been pressed from this parade.
pub fn allows(parade: [Figure], strips: [Strip]) -> Bool {
  require parade.size > 0
  claim result == fits(parade, parade, strips)

  // Each strip's run has to occur once for every strip of its round that begins with that run.
  proof counting_is_enough(parade, strips)
  for strip in strips {
    times =
      strips.count(other => other.round == strip.round and other.figures.starts_with(strip.figures))
    if occurrences(parade, strip.figures) < times { return false }
  }

  true
}

// The index of the earliest strip that, with those before it, doesn't fit this parade.
pub fn first_misfit(parade: [Figure], strips: [Strip]) -> Int? {
  require parade.size > 0
  claim (result is none) == fits(parade, parade, strips)
  claim if result is some(index) {
    0 <= index < strips.size
      and not fits(parade, parade, strips[..index + 1])
      and every earlier in 0..index { fits(parade, parade, strips[..earlier + 1]) }
  }

  proof every_start_fits(parade, strips)
  for index in 0..strips.size {
    if not allows(parade, strips[..index + 1]) { return index }
  }

  none
}

fn occurrences(parade: [Figure], run: [Figure]) -> Int {
  require parade.size > 0
  claim result == times_run(parade, run, parade.size)

  var found = 0
  for start in 0..parade.size {
    if ring.run(parade, start, run.size) == run { found += 1 }
  }

  found
}

fn searched(cast: [Figure], strips: [Strip], limit: Int, patience: Int) -> Search {
  claim result.has_stopped() or every parade: List<Figure> {
    if fits(parade, cast, strips) { is_among(parade, result.found) }
  }

  var search = Search { cast: proof_only(cast), needs: needs_of(strips), limit, patience }
  var draft = Draft { places: List<Figure?>.filled(cast.size, none), unplaced: cast.list() }

  spec top = strips.max_by(strip => strip.figures.size)?.figures else []
  proof any_parade_can_be_turned(search, strips, top)

  // Any parade can be turned so that its longest strip starts at the top.
  if strips.max_by(strip => strip.figures.size) is some(longest) {
    draft = draft.with_run(longest.figures, 0) else return search
  }

  search.explore(draft)
  proof if not search.has_stopped() { nothing_is_missed(search, draft.places, strips, top) }
  search
}

// A run that the parade has to contain at least this many times.
data Need { run: List<Figure>, times: Int }

// The strips of one round start from different places. So if three of them begin with the same run,
// the parade has that run at least three times.
fn needs_of(strips: [Strip]) -> List<Need> {
  claim every need in result { is_shown_by(need, strips) }

  var needs = List<Need>()
  for strip in strips {
    for length in 2..=strip.figures.size {
      run = strip.figures[..length]
      times = strips.count(other => other.round == strip.round and other.figures.starts_with(run))
      need = Need { run, times }
      if not needs.has(need) { needs.push(need) }
    }
  }

  needs
}

// A ring that's partly filled in, and the members of the cast who aren't in it yet.
data Draft { places: List<Figure?>, unplaced: List<Figure> }

fn Draft.at(self, place: Int) -> Figure? { @places[place % @places.size] }

// Returns none if the run clashes with what's there, or needs more of a figure than are left.
fn Draft.with_run(self, run: [Figure], start: Int) -> Draft? {
  claim if result is some(filled) { filled.comes_from(self) }
  claim if result is some(filled) and run.size > 0 and @places.get(start) is some(none) {
    filled.unplaced.size < @unplaced.size
  }

  claim every parade: List<Figure> {
    if @leads_to(parade) and has_run(parade, run, start) {
      result is some(filled) and filled.leads_to(parade)
    }
  }

  for step, figure in run {
    if @at(start + step) is some(there) and there != figure { return none }
  }

  var next = copy self
  for step, figure in run {
    invariant if step == 0 {
      next == self
    } else if @places.get(start) is some(none) {
      next.unplaced.size < @unplaced.size
    }

    invariant every parade: List<Figure> {
      if @leads_to(parade) and has_run(parade, run, start) { next.leads_to(parade) }
    }

    if next.at(start + step) is none {
      proof a_gap_has_its_figure_left(next, (start + step) % @places.size)
      _ = next.unplaced.remove(try next.unplaced.find(figure))
      next.places[(start + step) % @places.size] = figure
    }
  }

  next
}

// The drafts that come one run closer to meeting a need, or none if it's met already.
fn Draft.steps_toward(self, need: Need) -> List<Draft>? {
  claim if need.times > 0 and result is some(closer) { @splits_into(closer, [need]) }

  var missing = need.times, steps = List<Draft>()
  var free_starts = figures.how_many(@unplaced, need.run[0])
  for start in 0..@places.size {
    invariant need.times <= 0 or missing > 0
    invariant every step in steps {
      step.comes_from(self) and step.unplaced.size < @unplaced.size
    }

    // Each of a parade's runs that the draft doesn't show yet takes one step and one free start.
    invariant every parade: List<Figure> {
      if @leads_to(parade) {
        unseen = times_run(parade, need.run, start) - (need.times - missing)
        unseen <= steps.size
          and unseen
            <= free_starts
              - @unplaced.count_of(need.run[0])
              + parade[..start].count_of(need.run[0])
              - @places[..start].count_of(need.run[0])
          and (unseen <= 0 or any step in steps { step.leads_to(parade) })
      }
    }

    next = @with_run(need.run, start) else continue
    if next.unplaced.size == @unplaced.size {
      missing -= 1
      if missing == 0 { return none }
    } else {
      steps.push(next)
      if @at(start) is not none { free_starts += 1 }
    }
  }

  if min(steps.size, free_starts) < missing { steps.clear() }
  steps
}

// The drafts to try after this one, or none if it's a whole parade that meets every need.
fn Draft.next_steps(self, needs: [Need]) -> List<Draft>? {
  proved require every need in needs { need.times > 0 }
  claim if result is some(fuller) { @splits_into(fuller, needs) } else { not @places.has(none) }

  // Taking the need that has the fewest choices finds a dead end soonest.
  choices = needs.filter_map(need => @steps_toward(need))
  if choices.min_by(steps => steps.size) is some(fewest) { return fewest }

  gap = try @places.find(none)
  proof a_gap_has_its_figure_left(self, gap)
  kinds(@unplaced).filter_map(kind => @with_run([kind], gap))
}

type Search {
  cast: ProofOnly<List<Figure>>,
  needs: List<Need>,
  limit: Int,
  patience: Int,
  visited: Set<List<Figure?>> = Set(),
  found: List<List<Figure>> = [],
}
  claim every need in @needs { need.times > 0 }

fn Search.has_stopped(self) -> Bool { @found.size > @limit or @visited.size > @patience }

fn Search.explore(edit self, draft: Draft) {
  proved require draft.has_cast(@cast)
  claim @carries_on(old self)
  claim @has_stopped() or @visited.has(draft.places)

  if @has_stopped() or @visited.has(draft.places) { return }
  @visited.add(draft.places)
  spec entered = self

  if draft.next_steps(@needs) is some(steps) {
    for at, next in steps {
      invariant @carries_on(entered)
      invariant @has_stopped() or every done in steps[..at] { @visited.has(done.places) }

      @explore(next)
    }
  } else {
    parade = draft.places.filter_map(place => place)
    proof a_full_draft_is_one_parade(draft.places, parade)
    proof ring.recut_is_reflexive(parade)
    if not @found.any(other => ring.is_rotation(other, parade)) { @found.push(parade) }
  }

  // This is why it's safe to skip a draft that has been visited.
  prove @has_stopped() or @has_followed_up(draft.places)
}
