import json
import random
import ./exhibits { Exhibit }
import ./game { Game, Move }
import ./spelling { initials, spelled }

// The first seal after these presses. The first strip lies on places 6, 0 and 1 if it has three
// figures.
fn pressed(presses: [(Figure, Int)]) -> Game {
  var played = Game(Exhibit.limestone.carve(1))
  for (first, length) in presses { played.play(:press(first, length)) }
  played
}

// Pencils in a ring clockwise from the first strip's start, and sketches it.
fn sketch(edit played: Game, letters: Str) {
  start = played.start_of(0) else 0
  for step, figure in spelled(letters) {
    played.play(:pencil((start + step) % played.size(), figure))
  }

  played.play(:sketch)
}

fn kept(played: Game) -> List<Text> {
  [1, 2, 3, 4].map(number => initials(played.sketches.get(number) else []))
}

test "a ring with a gap, a clash or the wrong cast isn't sketched" {
  var played = pressed([(:king, 3), (:goat, 3)])
  sketch(edit played, "kgdgcd")
  expect played.admission() == :not_full
  sketch(edit played, "kgdgggg")
  expect played.admission() == :wrong_cast
  played.play(:lay(1, 6))
  sketch(edit played, "kgdgcdg")
  expect played.admission() == :not_full and played.sketches.size == 0
}

test "no rotation of a sketch is sketched again" {
  var played = pressed([(:king, 3)])
  sketch(edit played, "kgdgcdg")
  played.play(:lay(0, each(0..7)))
  sketch(edit played, "kgdgcdg")
  expect played.admission() == :same_as(1) and kept(played) == ["gdgcdgk", "", "", ""]
}

test "a fifth sketch is refused, and a new one takes the lowest free number" {
  var played = pressed([(:king, 3)])
  for letters in ["kgdgcdg", "kgdcdgg", "kgdcgdg", "kgdcggd", "kgddcgg"] {
    sketch(edit played, letters)
  }

  expect played.admission() == :no_room
  expect kept(played) == ["gdgcdgk", "gdcdggk", "gdcgdgk", "gdcggdk"]
  for move in [Move.rub_out(4), :rub_out(2), :sketch] { played.play(move) }
  expect kept(played) == ["gdgcdgk", "gddcggk", "gdcgdgk", ""]
}

test "a game's sketches read back as they were saved, unless one has the wrong cast" {
  var played = pressed([(:king, 3)])
  sketch(edit played, "kgdgcdg")
  saved = json.encode(played)
  expect json.try_decode<Game>(saved) == played
  expect json.try_decode<Game>(saved.replace(`"goat","king"]]]`, `"goat","goat"]]]`)) is none
}

test "a wrong try strikes out each of its rotations, but a strip is the first reason" {
  var played = pressed([(:king, 3)])
  sketch(edit played, "kgdgcgd")
  played.play(:roll_out)
  expect played.verdict(ring.run(spelled("kgdgcgd"), each(0..7), 7)) == :tried
  expect played.verdict(spelled("kgdgcdg")) == :stands
  played.play(:press(:crane, 2))
  expect played.verdict(spelled("kgdgcgd")) == :misfit(1)
}

test "no turn of a sketch agrees with the model in more places" (exhibit: Exhibit, seed: u16) {
  var rng = random.new(seed), model = exhibit.cast(), rival = exhibit.cast()
  rng.shuffle(edit model)
  rng.shuffle(edit rival)
  turned = best_turn(rival, model)
  size = model.size
  agreements = ring.places(size)
    .map(turn => ring.places(size).count(at => (rival + rival)[turn + at] == model[at]))
  expect ring.is_rotation(turned, rival)
  expect size - differences(turned, model).size == agreements.max()
}

test "a sketch that's struck out or missing isn't put on the wheel" {
  var played = pressed([(:king, 3), (:goat, 3)])
  sketch(edit played, "kgdcggd")
  played.play(:erase(3))
  before = copy played
  played.play(:put_back(each(0, 1, 2)))
  expect played == before
}

test "putting a sketch back lifts just the strips that disagree" (exhibit: Exhibit, seed: u16) {
  var rng = random.new(seed), played = Game(exhibit.carve(seed))
  size = played.size()
  right = ring.run(played.seal.parade, rng.below(size), size)
  for place, figure in right { played.play(:pencil(place, figure)) }
  played.play(:sketch)
  for index in 0..5 {
    played.play(:press(right[rng.below(size)], rng.between(2, 3)))
    played.play(if rng.chance(0.8) { :lay(index, rng.below(size)) } else { :lift(index) })
    played.play(:pencil(rng.below(size), right[rng.below(size)]))
  }

  staying =
    played.laid().filter(piece => (right + right)[piece.start..].starts_with(piece.strip.figures))
  played.play(:put_back(1))
  expect played.laid() == staying and played.answer() == right
}
