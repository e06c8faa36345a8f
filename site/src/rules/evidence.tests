import random
import ./curator
import ./exhibits { Exhibit }
import ./samples { tangled_seal }
import ./seal { Seal }
import ./spelling { spelled }

fn strip(letters: Str, round: Int = 0) -> Strip { Strip { figures: spelled(letters), round } }

test "with no strips, every order fits, and rotations count once" {
  expect possibilities(spelled("kdgc"), [], 50) == :exactly(6)
  expect possibilities(spelled("ddgg"), [], 50) == :exactly(2)
}

test "the count stops at its limit" {
  expect possibilities(spelled("kdgc"), [], 6) == :exactly(6)
  expect possibilities(spelled("kdgc"), [], 5) == :many
}

test "the cast settles a figure that no strip shows" {
  expect possibilities(spelled("kdgc"), [strip("gck")], 50) == :exactly(1)
}

test "twin strips of one round come from different places" {
  expect possibilities(spelled("kddgg"), [strip("gd"), strip("gd")], 50) == :exactly(1)
  expect possibilities(spelled("kddgg"), [strip("gd"), strip("gd", round: 1)], 50) == :exactly(5)
}

// The plain model tries every order of the cast, and every start for every strip.
fn orders(cast: [Figure]) -> List<List<Figure>> {
  if cast.is_empty() { return [[]] }
  kinds(cast).flat_map(first => {
    at = cast.find(first) else panic("it's one of the cast")
    orders(cast[..at] + cast[at + 1..]).map(rest => [first] + rest)
  })
}

pub fn could_make(parade: [Figure], strips: [Strip], used: [(Int, Int)]) -> Bool {
  next = strips.first() else return true
  twice_round = parade + parade
  for start in 0..parade.size {
    if twice_round[start..].starts_with(next.figures) and not used.has((start, next.round)) {
      if could_make(parade, strips[1..], used + [(start, next.round)]) { return true }
    }
  }

  false
}

fn fitting_orders(pressed: Seal) -> List<List<Figure>> {
  var fitting = List<List<Figure>>()
  for order in orders(pressed.parade).filter(order => could_make(order, pressed.strips(), [])) {
    if not fitting.any(other => ring.is_rotation(other, order)) { fitting.push(order) }
  }

  fitting
}

// After the first two, these have no lone figure, so a parade can be a rotation of itself.
const small_casts: List<Text> = ["kkddggg", "kddgggc", "kkddgg", "ddddgggg", "gggg"]

test "the search agrees with trying every order" (seed: u16, presses: u8) {
  var rng = random.new(seed), parade = spelled(small_casts[each(0..small_casts.size)])
  rng.shuffle(edit parade)
  var pressed = Seal(parade, List.filled_by(parade.size, _ => rng.below(100)), 100, 4)
  for _ in 0..presses % 9 {
    pressed.press(parade[rng.below(parade.size)], rng.between(2, 4))
  }

  fitting = fitting_orders(pressed)
  expect fitting.any(other => ring.is_rotation(other, parade))
  expect possibilities(pressed.cast(), pressed.strips(), 60) == :exactly(fitting.size)
  expect count_by_jigsaw(pressed.cast(), pressed.strips(), 60) == :exactly(fitting.size)
}

test "a misfit is the earliest strip that has no place left" {
  // Only one of this parade's drummers is followed by a goat.
  parade = spelled("kgdcdgg")
  expect first_misfit(parade, []) is none
  expect first_misfit(parade, [strip("ggk"), strip("dg"), strip("dg", round: 1)]) is none
  expect first_misfit(parade, [strip("kgd"), strip("dg"), strip("dg"), strip("cg")]) == 2
  expect first_misfit(parade, [strip("dg"), strip("dgg")]) == 1
}

test "a short strip leaves a long one the only place that it fits" {
  expect allows(spelled("kgdgcgdd"), [strip("gd"), strip("gdg")])
}

test "a misfit agrees with trying every start, for every order" (seed: u16, presses: u8) {
  set_time_limit(120s)
  var rng = random.new(seed), parade = spelled(small_casts[each(0..small_casts.size)])
  rng.shuffle(edit parade)
  var pressed = Seal(parade, List.filled_by(parade.size, _ => rng.below(100)), 100, 4)
  for _ in 0..presses % 9 {
    pressed.press(parade[rng.below(parade.size)], rng.between(2, 4))
  }

  strips = pressed.strips()
  for order in orders(parade) {
    expect first_misfit(order, strips)
      == ring.places(strips.size).find_where(at => not could_make(order, strips[..at + 1], []))
  }
}

// A large cast has too many orders to try. So the second model lays each strip at every start, as a
// patient player might, and tries every order of just the figures that are left over.
type Jigsaw { cast: List<Figure>, limit: Int, solutions: Set<List<Int>> = Set() }

// This stops once it has more parades than the limit.
pub fn solve_by_jigsaw(cast: [Figure], strips: [Strip], limit: Int) -> List<List<Figure>> {
  var jigsaw = Jigsaw { cast, limit }, parades = List<List<Figure>>()
  longest_first = strips.sorted_by(piece => -piece.figures.size)
  jigsaw.lay(List<Figure?>.filled(cast.size, none), longest_first, [])
  for numbers in jigsaw.solutions { parades.push(numbers.map(number => Figure.all[number])) }
  parades
}

fn count_by_jigsaw(cast: [Figure], strips: [Strip], limit: Int) -> Possibilities {
  count = solve_by_jigsaw(cast, strips, limit).size
  if count > limit { :many } else { :exactly(count) }
}

fn Jigsaw.lay(edit self, wheel: [Figure?], strips: [Strip], used: [(Int, Int)]) {
  var left_over = copy @cast
  for figure in wheel.filter_map(place => place) {
    _ = left_over.remove(left_over.find(figure) else return)
  }

  if @solutions.size > @limit { return }
  if strips.first() is some(next) {
    for start in 0..if used.is_empty() { 1 } else { wheel.size } {
      if used.has((start, next.round)) { continue }
      covered = overlaid(wheel, next.figures, start) else continue
      @lay(covered, strips[1..], used + [(start, next.round)])
    }
  } else if wheel.find(none) is some(gap) {
    for figure in Set.of(left_over) { @lay(overlaid(wheel, [figure], gap) else continue, [], []) }
  } else {
    numbers = wheel.filter_map(place => place).map(figure => Int(figure))
    turns = List.filled_by(numbers.size, cut => numbers[cut..] + numbers[..cut])
    @solutions.add(turns.sorted()[0])
  }
}

fn overlaid(wheel: [Figure?], run: [Figure], start: Int) -> List<Figure?>? {
  var covered = wheel.list()
  for step, figure in run {
    place = (start + step) % wheel.size
    if covered[place] is some(there) and there != figure { return none }
    covered[place] = figure
  }

  covered
}

test "on every seal, the count agrees with the jigsaw after each press" {
  set_time_limit(5m)
  exhibit = Exhibit.all[each(0..6)]
  var counts = Set<Possibilities>()
  for number in 1..=60 {
    var rng = random.new(number), pressed = exhibit.carve(number)
    while pressed.clay_left() >= 2 {
      length = min(rng.between(2 + number % 2, exhibit.longest), pressed.clay_left())
      pressed.press(pressed.parade[rng.below(pressed.parade.size)], length)

      // The notebook and a hint count up to 20. The advice, the bench and the check of a new
      // carving count up to 1.
      for limit in [20, 1] {
        count = possibilities(exhibit.cast(), pressed.strips(), limit)
        expect count == count_by_jigsaw(exhibit.cast(), pressed.strips(), limit)
        counts.add(count)
      }
    }
  }

  expect counts.has(:many) and counts.has(:exactly(1)) and counts.size >= 8
}

test "the jigsaw agrees that the curator's strips leave one parade, within par" {
  set_time_limit(5m)
  exhibit = Exhibit.all[each(0..6)]
  for number in 1..=500 {
    var pressed = exhibit.carve(number)
    while exhibit.par - pressed.clay_used() >= 2 {
      first = curator.next_start(exhibit.cast(), pressed.strips()) else panic("there's a cast")
      pressed.press(first, min(exhibit.longest, exhibit.par - pressed.clay_used()))
    }

    expect count_by_jigsaw(exhibit.cast(), pressed.strips(), 1) == :exactly(1)
  }
}

test "short strips on the largest seal can stop the search, which then gives no count" {
  strips = "kd kg gd dd gk gg gg gg gg kd gg gg kk".words().list().map(letters => strip(letters))
  expect searched(Exhibit.lapis.cast(), strips, 20, max_drafts).visited.size == max_drafts + 1
  expect possibilities(Exhibit.lapis.cast(), strips, 20) == :uncounted
  expect count_by_jigsaw(Exhibit.lapis.cast(), strips, 20) == :many
}

test "fifteen parades aren't called many, though they're slow to count" {
  pressed = tangled_seal()
  expect count_by_jigsaw(pressed.cast(), pressed.strips(), 20) == :exactly(15)
  expect possibilities(pressed.cast(), pressed.strips(), 20) != :many
}

test "wherever the search is stopped, it says nothing that the jigsaw doesn't" {
  set_time_limit(5m)
  exhibit = Exhibit.all[each(0..6)]
  for number in 1..=10 {
    var rng = random.new(number), pressed = exhibit.carve(number)
    while pressed.clay_left() >= exhibit.longest {
      pressed.press(pressed.parade[rng.below(pressed.parade.size)], rng.between(3, exhibit.longest))
      for limit in [20, 1] {
        truth = count_by_jigsaw(exhibit.cast(), pressed.strips(), limit)
        for patience in [0, 1, 3, 10, 30, 100] {
          count = possibilities(exhibit.cast(), pressed.strips(), limit, patience: patience)
          if count is :many | :exactly(_) { expect count == truth }
        }
      }
    }
  }
}

test "the search finishes on real seals, even if the clay goes on the shortest strips" {
  set_time_limit(120s)
  exhibit = Exhibit.all[each(0..6)]
  for number in 1..=12 {
    var rng = random.new(number), pressed = exhibit.carve(number)
    longest = min(2 + number % 4, exhibit.longest)
    while pressed.clay_left() >= longest {
      pressed.press(pressed.parade[rng.below(pressed.parade.size)], rng.between(2, longest))
      expect searched(pressed.cast(), pressed.strips(), 20, max_drafts).visited.size <= max_drafts
    }
  }
}
