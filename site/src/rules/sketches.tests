import json
import random
import ./evidence { could_make }
import ./exhibits { Exhibit }
import ./game { Game, Move }
import ./samples { add_sketch, first_seal_after }
import ./spelling { initials, spelled }

fn kept(played: Game) -> List<Text> {
  [1, 2, 3, 4].map(number => initials(played.sketches.get(number) else []))
}

test "a ring with a gap, a clash or the wrong cast isn't sketched" {
  var played = first_seal_after([(:king, 3), (:goat, 3)])
  add_sketch(edit played, "kgdgcd")
  expect played.admission() == :not_full
  add_sketch(edit played, "kgdgggg")
  expect played.admission() == :wrong_cast
  played.play(:lay(1, 6))
  add_sketch(edit played, "kgdgcdg")
  expect played.admission() == :not_full and played.sketches.size == 0
}

test "no rotation of a sketch is sketched again" {
  var played = first_seal_after([(:king, 3)])
  add_sketch(edit played, "kgdgcdg")
  played.play(:lay(0, each(0..7)))
  add_sketch(edit played, "kgdgcdg")
  expect played.admission() == :same_as(1) and kept(played) == ["gdgcdgk", "", "", ""]
}

test "a fifth sketch is refused, and a new one takes the lowest free number" {
  var played = first_seal_after([(:king, 3)])
  for letters in ["kgdgcdg", "kgdcdgg", "kgdcgdg", "kgdcggd", "kgddcgg"] {
    add_sketch(edit played, letters)
  }

  expect played.admission() == :no_room
  expect kept(played) == ["gdgcdgk", "gdcdggk", "gdcgdgk", "gdcggdk"]
  for move in [Move.rub_out(4), :rub_out(2), :sketch] { played.play(move) }
  expect kept(played) == ["gdgcdgk", "gddcggk", "gdcgdgk", ""]
}

test "a game's sketches read back as they were saved, unless one has the wrong cast" {
  var played = first_seal_after([(:king, 3)])
  add_sketch(edit played, "kgdgcdg")
  saved = json.encode(played)
  expect json.try_decode<Game>(saved) == played
  expect json.try_decode<Game>(saved.replace(`"goat","king"]]]`, `"goat","goat"]]]`)) is none
}

test "a wrong try strikes out each of its rotations, but a strip is the first reason" {
  var played = first_seal_after([(:king, 3)])
  add_sketch(edit played, "kgdgcgd")
  played.play(:roll_out)
  expect played.verdict(ring.run(spelled("kgdgcgd"), each(0..7), 7)) == :tried
  expect played.verdict(spelled("kgdgcdg")) == :stands
  played.play(:press(:crane, 2))
  expect played.verdict(spelled("kgdgcgd")) == :misfit(1)
}

test "no turn of a sketch agrees with the model in more places" (exhibit: Exhibit, seed: u16) {
  var rng = random.new(seed), model = exhibit.cast(), rival = exhibit.cast()
  rng.shuffle(edit model)
  rng.shuffle(edit rival)
  turned = best_turn(rival, model)
  size = model.size
  agreements = ring.places(size)
    .map(turn => ring.places(size).count(at => (rival + rival)[turn + at] == model[at]))
  expect ring.is_rotation(turned, rival)
  expect size - differences(turned, model).size == agreements.max()
}

test "a sketch that's struck out or missing isn't put on the wheel" {
  var played = first_seal_after([(:king, 3), (:goat, 3)])
  add_sketch(edit played, "kgdcggd")
  played.play(:erase(3))
  before = copy played
  played.play(:put_back(each(0, 1, 2)))
  expect played == before
}

test "putting a sketch back lifts just the strips that disagree" (exhibit: Exhibit, seed: u16) {
  var rng = random.new(seed), played = Game(exhibit.carve(seed))
  size = played.size()
  right = ring.run(played.seal.parade, rng.below(size), size)
  for place, figure in right { played.play(:pencil(place, figure)) }
  played.play(:sketch)
  for index in 0..5 {
    played.play(:press(right[rng.below(size)], rng.between(2, 3)))
    played.play(if rng.chance(0.8) { :lay(index, rng.below(size)) } else { :lift(index) })
    played.play(:pencil(rng.below(size), right[rng.below(size)]))
  }

  staying =
    played.laid().filter(piece => (right + right)[piece.start..].starts_with(piece.strip.figures))
  played.play(:put_back(1))
  expect played.laid() == staying and played.answer() == right
}

// A game with a few strips, whose sketches are the parade or near misses of it.
fn with_rivals(exhibit: Exhibit, seed: Int) -> Game {
  var rng = random.new(seed), played = Game(exhibit.carve(seed))
  size = played.size()
  for _ in 0..rng.between(2, 5) {
    var rival = copy played.seal.parade
    rival.swap(rng.below(size), rng.below(size))
    for place, figure in ring.run(rival, rng.below(size), size) {
      played.play(:pencil(place, figure))
    }

    played.play(:sketch)
  }

  for _ in 0..rng.below(6) {
    played.play(:press(played.seal.parade[rng.below(size)], rng.between(2, 3)))
  }

  played
}

// The plain model asks a real seal for the next strip's round, and tries every run of figures.
fn plain_forecast(rivals: [List<Figure>], strips: [Strip], next: Strip) -> Forecast {
  var runs: List<List<Figure>> = [[next.figures[0]]]
  for _ in 1..next.figures.size {
    runs = runs.flat_map(run => Figure.all.map(figure => run + [figure]))
  }

  givers = runs.map(figures => {
    rivals.count(rival => could_make(rival, strips + [Strip { figures, round: next.round }], []))
  })

  if givers.all(count => count <= 1) { return :will }
  if givers.all(count => count == 0 or count == rivals.size) { :cannot } else { :may }
}

test "the forecast agrees with trying every strip, and with what the press then does" {
  set_time_limit(5m)
  exhibit = Exhibit.all[each(0..6)]
  var seen = Set<Forecast?>()
  for seed in 1..=40 {
    played = with_rivals(exhibit, seed)
    strips = played.seal.strips()
    rivals = played.sketches.values().filter(rival => could_make(rival, strips, []))
    expect played.standing() == rivals
    for first in Figure.all {
      for length in 1..=4 {
        said = played.forecast(first, length)
        seen.add(said)
        now = played.after(:press(first, length))
        next = now.seal.strips().get(strips.size)
        if rivals.size >= 2 and next is some(made) {
          expect said == plain_forecast(rivals, strips, made)
        } else {
          expect said is none
        }

        if said == :will { expect now.standing().size <= 1 }
        if said == :cannot { expect now.standing() == rivals or now.standing().is_empty() }
      }
    }
  }

  expect seen.size == 4
}
