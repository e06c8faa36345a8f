import random
import ./exhibits { Exhibit }
import ./ring
import ./spelling { spelled }

// The highest count that a press could leave. This tries each run of each fitting parade as the
// next strip, and has the jigsaw count again from the start.
fn worst_count(pressed: Seal, fitting: [List<Figure>], first: Figure, length: Size) -> Int {
  round = pressed.next_round(first, length) else panic("the press is allowed")
  runs =
    fitting.flat_map(parade => ring.places(parade.size).map(at => ring.run(parade, at, length)))
  var worst = 0
  for run in Set.of(runs.filter(run => run[0] == first)) {
    strips = pressed.strips() + [Strip { figures: run, round }]
    worst = max(worst, evidence.solve_by_jigsaw(pressed.cast(), strips, 20).size)
  }

  worst
}

// The lower this is, the more the curator prefers a figure.
fn rank(pressed: Seal, kind: Figure) -> (Int, Int, Int, Int) {
  carved = how_many(pressed.parade, kind)
  started = pressed.strips().count(strip => strip.figures[0] == kind)
  followed = pressed.strips().sum(strip => how_many(strip.figures[..strip.figures.size - 1], kind))
  (started / carved, 100 * followed / carved, carved, Int(kind))
}

test "on every seal, the suggested press leaves the lowest count at worst" {
  set_time_limit(5m)
  exhibit = Exhibit.all[each(0..6)]
  var departures = 0
  for number in 1..=40 {
    var rng = random.new(number), pressed = exhibit.carve(number)
    while pressed.clay_left() >= 2 {
      (cast, strips) = (pressed.cast(), pressed.strips())
      length = min(exhibit.longest, pressed.clay_left())
      fitting = evidence.solve_by_jigsaw(cast, strips, 20)
      best = if evidence.possibilities(cast, strips, 20) is :exactly(2..=20) {
        kinds(cast)
          .min_by(kind => (worst_count(pressed, fitting, kind, length), rank(pressed, kind)))
      } else {
        next_start(cast, strips)
      }

      expect suggestion(cast, strips, exhibit.longest, pressed.clay_left())
        == best.map(first => Press { first, length })
      if best != next_start(cast, strips) { departures += 1 }
      pressed.press(cast[rng.below(cast.size)], min(rng.between(2, exhibit.longest), length))
    }

    expect suggestion(pressed.cast(), pressed.strips(), exhibit.longest, pressed.clay_left())
      is none
  }

  expect departures > 0
}

test "when the count is stopped, the suggestion goes by the curator's preference" {
  var pressed = Exhibit.carnelian.carve(1743)
  for first in spelled("cldlcdlkgkcl") { pressed.press(first, 2) }
  (cast, strips) = (pressed.cast(), pressed.strips())
  expect evidence.possibilities(cast, strips, 20) == :uncounted
  expect suggestion(cast, strips, 5, 3)
    == next_start(cast, strips).map(first => Press { first, length: 3 })
}
