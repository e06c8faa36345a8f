import random
import ./exhibits { Exhibit }
import ./game { Game, Move }
import ./spelling { spelled }
import ./wheel

// The first seal, with a strip of two from each of these figures, laid at these places.
fn with_pairs(firsts: Str, starts: [Int]) -> Game {
  var played = Game(Exhibit.limestone.carve(1))
  for index, first in spelled(firsts) {
    for move in [Move.press(first, 2), :lay(index, starts[index])] { played.play(move) }
  }

  played
}

test "the odd strip out is moved, even if it's the first" {
  expect with_pairs("kdc", [0, 5, 0]).hint() == :slide(Slide { index: 0, start: 3 })
}

test "twins in each other's places need no hint" {
  expect with_pairs("kdd", [0, 5, 2]).hint() == :has_gaps
}

test "a strip that reads rightly is moved to where it was pressed, unless that uncovers a wrong mark" {
  // The drummer's strip was pressed at place 2, and reads just as well at 5.
  (mark, said) =
    each((Figure.goat, Hint.slide(Slide { index: 2, start: 2 })), (Figure.king, Hint.has_gaps))
  var played = with_pairs("kcd", [0, 4, 5])
  played.play(:pencil(6, mark))
  expect played.hint() == said
}

test "a hint doesn't lay two strips of one round at the same place" {
  // Both drummers are followed by a goat. The strips start from places 4, 0 and then 4 again.
  var muddle = Game(Exhibit.limestone.carve(1))
  for _ in 0..3 { muddle.play(:press(:drummer, 2)) }
  for move in [Move.lay(0, 4), :lay(2, 0), :take_hint] { muddle.play(move) }
  expect muddle.start_of(1) == 0 and wheel.false_twins(muddle.laid()) is none
}

test "one hint for each strip sorts out any muddle" (exhibit: Exhibit, seed: u16) {
  var rng = random.new(seed), muddle = Game(exhibit.carve(seed))
  for index in 0..6 {
    muddle.play(:press(exhibit.cast()[rng.below(muddle.size())], rng.between(2, exhibit.longest)))
    if rng.chance(0.7) { muddle.play(:lay(index, rng.below(muddle.size()))) }
  }

  for _ in 0..6 { muddle.play(:take_hint) }

  expect muddle.hint() is not :slide(_)
  if not ring.is_rotation(muddle.placed(), muddle.seal.parade) {
    expect muddle.laid().size == muddle.seal.impressions.size
    expect wheel.false_twins(muddle.laid()) is none
  }

  expect ring.places(muddle.size()).any(turn => {
    muddle.laid().all(piece => {
      piece.strip.figures
        == ring.run(muddle.seal.parade, piece.start + turn, piece.strip.figures.size)
    })
  })
}

test "a hint doesn't spoil a ring that would win" {
  // The first strip came from one drummer, but reads just as well over the other.
  var solved = Game(Exhibit.limestone.carve(1))
  for move in [Move.press(:drummer, 2), :press(:king, 3), :lay(0, each(2, 5))] { solved.play(move) }
  for place, figure in spelled("kgdgcdg") { solved.play(:pencil(place, figure)) }
  for move in [Move.take_hint, :roll_out] { solved.play(move) }
  expect solved.outcome == :won(spelled("kgdgcdg"))
}

test "hints put no wrong figure on a wheel that had none" (exhibit: Exhibit, seed: u16) {
  var rng = random.new(seed), sound = Game(exhibit.carve(seed))
  size = sound.size()
  rotations = ring.places(size).map(turn => ring.run(sound.seal.parade, turn, size))
  intended = rotations[rng.below(size)]
  for index in 0..rng.between(1, 4) {
    sound.play(:press(intended[rng.below(size)], rng.between(2, exhibit.longest)))
    run = sound.seal.strips()[index].figures
    starts = ring.places(size).filter(start => ring.run(intended, start, run.size) == run)
    sound.play(
      if rng.chance(0.7) { :lay(index, starts[rng.below(starts.size)]) } else { :lift(index) }
    )
  }

  for place, figure in intended {
    if seed % 2 == 0 or rng.chance(0.4) { sound.play(:pencil(place, figure)) }
  }

  // Anything at all may have been penciled where a strip now lies.
  if each(false, true) {
    for place, reading in sound.readings() {
      if reading is :shown(_) { sound.play(:pencil(place, intended[rng.below(size)])) }
    }
  }

  for _ in 0..4 {
    sound.play(:take_hint)
    readings = sound.readings()
    expect rotations.any(right => {
      ring.places(size).all(at => readings[at] == :blank or readings[at].figure() == right[at])
    })
  }

  // The hints don't stay safe by doing nothing.
  expect sound.hint() == :ring_wins or sound.laid().size == sound.seal.strips().size
}

// Once the strips agree with the pencil marks, the hints may change to that rotation, but only
// once.
test "hints come to an end, whatever has been penciled in" (exhibit: Exhibit, seed: u16) {
  var rng = random.new(seed), muddle = Game(exhibit.carve(seed))
  size = muddle.size()
  for index in 0..4 {
    muddle.play(:press(exhibit.cast()[rng.below(size)], rng.between(2, 3)))
    if rng.chance(0.7) { muddle.play(:lay(index, rng.below(size))) }
    if rng.chance(0.5) {
      muddle.play(:pencil(rng.below(size), exhibit.cast()[rng.below(size)]))
    }
  }

  for _ in 0..8 { muddle.play(:take_hint) }

  expect muddle.hint() is not :slide(_) and not muddle.readings().has(:clash)
}
