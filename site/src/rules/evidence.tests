import random
import ./exhibits { Exhibit }
import ./seal { Seal }
import ./spelling { spelled }

fn strip(letters: Str, round: Int = 0) -> Strip { Strip { figures: spelled(letters), round } }

test "with no strips, every order fits, and rotations count once" {
  expect possibilities(spelled("kdgc"), [], 50) == :exactly(6)
  expect possibilities(spelled("ddgg"), [], 50) == :exactly(2)
}

test "the count stops at its limit" {
  expect possibilities(spelled("kdgc"), [], 6) == :exactly(6)
  expect possibilities(spelled("kdgc"), [], 5) == :many
}

test "the cast settles a figure that no strip shows" {
  expect possibilities(spelled("kdgc"), [strip("gck")], 50) == :exactly(1)
}

test "twin strips of one round come from different places" {
  expect possibilities(spelled("kddgg"), [strip("gd"), strip("gd")], 50) == :exactly(1)
  expect possibilities(spelled("kddgg"), [strip("gd"), strip("gd", round: 1)], 50) == :exactly(5)
}

// The plain model tries every order of the cast, and every start for every strip.
fn orders(cast: [Figure]) -> List<List<Figure>> {
  if cast.is_empty() { return [[]] }
  kinds(cast).flat_map(first => {
    at = cast.find(first) else panic("it's one of the cast")
    orders(cast[..at] + cast[at + 1..]).map(rest => [first] + rest)
  })
}

fn could_make(parade: [Figure], strips: [Strip], used: [(Int, Int)]) -> Bool {
  next = strips.first() else return true
  twice_round = parade + parade
  for start in 0..parade.size {
    if twice_round[start..].starts_with(next.figures) and not used.has((start, next.round)) {
      if could_make(parade, strips[1..], used + [(start, next.round)]) { return true }
    }
  }

  false
}

test "the search agrees with trying every order" (seed: u16, presses: u8) {
  var rng = random.new(seed), parade = spelled("kkddggg")
  rng.shuffle(edit parade)
  var pressed = Seal(parade, List.filled_by(7, _ => rng.below(100)), 100, 4)
  for _ in 0..presses % 9 { pressed.press(parade[rng.below(7)], rng.between(2, 4)) }

  var fitting = List<List<Figure>>()
  for order in orders(parade).filter(order => could_make(order, pressed.strips(), [])) {
    if not fitting.any(other => ring.is_rotation(other, order)) { fitting.push(order) }
  }

  expect fitting.any(other => ring.is_rotation(other, parade))
  expect possibilities(pressed.cast(), pressed.strips(), 50) == :exactly(fitting.size)
}

test "the search finishes on real seals, even if the clay goes on the shortest strips" {
  set_time_limit(120s)
  exhibit = Exhibit.all[each(0..6)]
  for number in 1..=12 {
    var rng = random.new(number), pressed = exhibit.carve(number)
    longest = min(2 + number % 4, exhibit.longest)
    while pressed.clay_left() >= longest {
      pressed.press(pressed.parade[rng.below(pressed.parade.size)], rng.between(2, longest))
      expect searched(pressed.cast(), pressed.strips(), 20).visited.size <= max_drafts
    }
  }
}
