import random
import ./exhibits { Exhibit }
import ./figures { how_many, kinds }
import ./samples { tangled_seal }
import ./spelling { spelled }

// The first seal, with a strip of two from each of these figures, laid at these places.
fn with_pairs(firsts: Str, starts: [Int]) -> Game {
  var played = Game(Exhibit.limestone.carve(1))
  for index, first in spelled(firsts) {
    for move in [Move.press(first, 2), :lay(index, starts[index])] { played.play(move) }
  }

  played
}

test "the odd strip out is moved, even if it's the first" {
  expect with_pairs("kdc", [0, 5, 0]).hint() == :slide(Slide { index: 0, start: 3 })
}

test "twins in each other's places need no hint" {
  expect with_pairs("kdd", [0, 5, 2]).hint() == :has_gaps
}

test "a strip that reads rightly is moved to where it was pressed, unless that uncovers a wrong mark" {
  // The drummer's strip was pressed at place 2, and reads just as well at 5.
  (mark, said) =
    each((Figure.goat, Hint.slide(Slide { index: 2, start: 2 })), (Figure.king, Hint.has_gaps))
  var played = with_pairs("kcd", [0, 4, 5])
  played.play(:pencil(6, mark))
  expect played.hint() == said
}

test "a hint doesn't lay two strips of one round at the same place" {
  // Both drummers are followed by a goat. The strips start from places 4, 0 and then 4 again.
  var muddle = Game(Exhibit.limestone.carve(1))
  for _ in 0..3 { muddle.play(:press(:drummer, 2)) }
  for move in [Move.lay(0, 4), :lay(2, 0), :take_hint] { muddle.play(move) }
  expect muddle.start_of(1) == 0 and wheel.false_twins(muddle.laid()) is none
}

test "one hint for each strip sorts out any muddle" (exhibit: Exhibit, seed: u16) {
  var rng = random.new(seed), muddle = Game(exhibit.carve(seed))
  for index in 0..6 {
    muddle.play(:press(exhibit.cast()[rng.below(muddle.size())], rng.between(2, exhibit.longest)))
    if rng.chance(0.7) { muddle.play(:lay(index, rng.below(muddle.size()))) }
  }

  for _ in 0..6 { muddle.play(:take_hint) }

  expect muddle.hint() is not :slide(_)
  if not ring.is_rotation(muddle.placed(), muddle.seal.parade) {
    expect muddle.laid().size == muddle.seal.impressions.size
    expect wheel.false_twins(muddle.laid()) is none
  }

  expect ring.places(muddle.size()).any(turn => {
    muddle.laid().all(piece => {
      piece.strip.figures
        == ring.run(muddle.seal.parade, piece.start + turn, piece.strip.figures.size)
    })
  })
}

test "a hint doesn't spoil a ring that would win" {
  // The first strip came from one drummer, but reads just as well over the other.
  var solved = Game(Exhibit.limestone.carve(1))
  for move in [Move.press(:drummer, 2), :press(:king, 3), :lay(0, each(2, 5))] { solved.play(move) }
  for place, figure in spelled("kgdgcdg") { solved.play(:pencil(place, figure)) }
  for move in [Move.take_hint, :roll_out] { solved.play(move) }
  expect solved.outcome == :won(spelled("kgdgcdg"))
}

test "hints put no wrong figure on a wheel that had none" (exhibit: Exhibit, seed: u16) {
  var rng = random.new(seed), sound = Game(exhibit.carve(seed))
  size = sound.size()
  rotations = ring.places(size).map(turn => ring.run(sound.seal.parade, turn, size))
  intended = rotations[rng.below(size)]
  for index in 0..rng.between(1, 4) {
    sound.play(:press(intended[rng.below(size)], rng.between(2, exhibit.longest)))
    run = sound.seal.strips()[index].figures
    starts = ring.places(size).filter(start => ring.run(intended, start, run.size) == run)
    sound.play(
      if rng.chance(0.7) { :lay(index, starts[rng.below(starts.size)]) } else { :lift(index) }
    )
  }

  for place, figure in intended {
    if seed % 2 == 0 or rng.chance(0.4) { sound.play(:pencil(place, figure)) }
  }

  // Anything at all may have been penciled where a strip now lies.
  if each(false, true) {
    for place, reading in sound.readings() {
      if reading is :shown(_) { sound.play(:pencil(place, intended[rng.below(size)])) }
    }
  }

  for _ in 0..4 {
    sound.play(:take_hint)
    readings = sound.readings()
    expect rotations.any(right => {
      ring.places(size).all(at => readings[at] == :blank or readings[at].figure() == right[at])
    })
  }

  // The hints don't stay safe by doing nothing.
  expect sound.hint() == :ring_wins or sound.laid().size == sound.seal.strips().size
}

// Once the strips agree with the pencil marks, the hints may change to that rotation, but only
// once.
test "hints come to an end, whatever has been penciled in" (exhibit: Exhibit, seed: u16) {
  var rng = random.new(seed), muddle = Game(exhibit.carve(seed))
  size = muddle.size()
  for index in 0..4 {
    muddle.play(:press(exhibit.cast()[rng.below(size)], rng.between(2, 3)))
    if rng.chance(0.7) { muddle.play(:lay(index, rng.below(size))) }
    if rng.chance(0.5) {
      muddle.play(:pencil(rng.below(size), exhibit.cast()[rng.below(size)]))
    }
  }

  for _ in 0..8 { muddle.play(:take_hint) }

  expect muddle.hint() is not :slide(_) and not muddle.readings().has(:clash)
}

// The highest count that a press could leave. This tries each run of each fitting parade as the
// next strip, and has the jigsaw count again from the start.
fn worst_count(pressed: Seal, fitting: [List<Figure>], first: Figure, length: Size) -> Int {
  round = pressed.next_round(first, length) else panic("the press is allowed")
  runs =
    fitting.flat_map(parade => ring.places(parade.size).map(at => ring.run(parade, at, length)))
  var worst = 0
  for run in Set.of(runs.filter(run => run[0] == first)) {
    strips = pressed.strips() + [Strip { figures: run, round }]
    worst = max(worst, evidence.solve_by_jigsaw(pressed.cast(), strips, 20).size)
  }

  worst
}

// The lower this is, the more the curator prefers a figure.
fn rank(pressed: Seal, kind: Figure) -> (Int, Int, Int, Int) {
  carved = how_many(pressed.parade, kind)
  started = pressed.strips().count(strip => strip.figures[0] == kind)
  followed = pressed.strips().sum(strip => how_many(strip.figures[..strip.figures.size - 1], kind))
  (started / carved, 100 * followed / carved, carved, Int(kind))
}

test "on every seal, the suggested press leaves the lowest count at worst" {
  set_time_limit(5m)
  exhibit = Exhibit.all[each(0..6)]
  var departures = 0
  for number in 1..=40 {
    var rng = random.new(number), pressed = exhibit.carve(number)
    while pressed.clay_left() >= 2 {
      (cast, strips) = (pressed.cast(), pressed.strips())
      length = min(exhibit.longest, pressed.clay_left())
      fitting = evidence.solve_by_jigsaw(cast, strips, 20)
      best = if evidence.possibilities(cast, strips, 20) is :exactly(2..=20) {
        kinds(cast)
          .min_by(kind => (worst_count(pressed, fitting, kind, length), rank(pressed, kind)))
      } else {
        curator.next_start(cast, strips)
      }

      expect best_press(cast, strips, exhibit.longest, pressed.clay_left())
        == best.map(first => Press { first, length })
      if best != curator.next_start(cast, strips) { departures += 1 }
      pressed.press(cast[rng.below(cast.size)], min(rng.between(2, exhibit.longest), length))
    }

    expect best_press(pressed.cast(), pressed.strips(), exhibit.longest, pressed.clay_left())
      is none
  }

  expect departures > 0
}

test "when the count is stopped, the suggestion goes by the curator's preference" {
  pressed = tangled_seal()
  (cast, strips) = (pressed.cast(), pressed.strips())
  expect evidence.possibilities(cast, strips, 20) == :uncounted
  expect best_press(cast, strips, 5, 3)
    == curator.next_start(cast, strips).map(first => Press { first, length: 3 })
}
