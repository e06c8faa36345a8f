import random
import ./collection { Collection }
import ./figures { Figure }
import ./ring
import ./spelling { spelled }

// A tab, as the page has it. Tabs share one collection.
fn play(edit tab: History, edit saved: Collection, label: Label, move: Move) {
  tab.record(label, Step { move, changed: saved.play(label, move) })
}

// Returns false if the button would be disabled.
fn undo(edit tab: History, edit saved: Collection, label: Label) -> Bool {
  step = tab.undoable(label, saved.game_of(label)) else return false
  play(edit tab, edit saved, label, :undo(step.changed))
  true
}

// A game's strips, pencil marks and sketches.
data Picture { starts: List<Int?>, pencil: List<Figure?>, sketches: List<List<Figure>?> }

fn picture(take played: Game) -> Picture {
  starts = ring.places(played.seal.strips().size).map(index => played.start_of(index))
  for index in 0..starts.size { played.play(:lift(index)) }
  Picture {
    starts,
    pencil: played.readings().map(reading => reading.figure()),
    sketches: [1, 2, 3, 4].map(number => played.sketches.get(number)),
  }
}

// Some moves on a first seal, which often fill the ring, so that there are sketches and tries.
fn some_moves(edit rng: random.Rng) -> List<Move> {
  var cast = spelled("kddgggc")
  rng.shuffle(edit cast)
  (index, place, number) = (rng.below(4), rng.below(7), 1 + rng.below(4))
  match rng.below(12) {
    0 => [:press(cast[0], 2)]
    1 | 2 => [:lay(index, place)]
    3 => [:lift(index)]
    4 => [:pencil(place, cast[0])]
    5 => [:erase(place)]
    6 | 7 => ring.places(4).map(at => Move.lift(at))
      + ring.places(7).map(at => Move.pencil(at, cast[at]))
      + [Move.sketch]
    8 => [:rub_out(number)]
    9 => [:put_back(number)]
    10 => [:take_hint]
    else => [:roll_out]
  }
}

test "Undo goes back through pictures of the game, and refunds nothing" (seed: u16) {
  var rng = random.new(seed), saved = Collection(), tab = History()
  labels = [Label { exhibit: :limestone }, Label { exhibit: :limestone, number: 2 }]
  for label in labels { saved.play(label, :erase(0)) }

  // The model keeps a whole picture from before each move, and draws a new strip into them all.
  var pictures: List<List<Picture>> = [[], []]
  for _ in 0..40 {
    at = rng.below(2)
    (label, other) = (labels[at], saved.game_of(labels[1 - at]))
    if saved.game_of(label).is_over() { return }
    for move in some_moves(edit rng) {
      was = picture(saved.game_of(label))
      play(edit tab, edit saved, label, move)
      if saved.game_of(label).is_over() { return }
      now = picture(saved.game_of(label))
      if move is :press(_, _) {
        for edit earlier in pictures[at] { earlier.starts.extend(now.starts[was.starts.size..]) }
      } else if now != was {
        pictures[at].push(was)
      }
    }

    while rng.below(2) == 0 {
      (was, wanted) = (saved.game_of(label), pictures[at].pop())
      expect undo(edit tab, edit saved, label) == (wanted is not none)
      now = saved.game_of(label)
      expect picture(now) == (wanted else picture(was))
      expect now.seal == was.seal and now.wrong_answers == was.wrong_answers
      expect now.was_hinted == was.was_hinted and not now.is_over()
    }

    expect saved.game_of(labels[1 - at]) == other
  }
}

test "two tabs each take back their own moves, and wait for one that's in the way" {
  var saved = Collection(), one = History(), other = History()
  label = Label { exhibit: :limestone }
  start = picture(saved.game_of(label))
  play(edit one, edit saved, label, :pencil(0, :goat))
  play(edit other, edit saved, label, :pencil(0, :crane))
  play(edit one, edit saved, label, :pencil(1, :king))

  expect undo(edit one, edit saved, label) and not undo(edit one, edit saved, label)
  expect saved.game_of(label).placed() == spelled("c")
  expect undo(edit other, edit saved, label) and undo(edit one, edit saved, label)
  expect picture(saved.game_of(label)) == start
}

test "a thousand moves can all be taken back" {
  var saved = Collection(), tab = History()
  label = Label { exhibit: :limestone }
  saved.play(label, :press(:king, 3))
  for start in 0..1000 { play(edit tab, edit saved, label, :lay(0, start)) }
  var undone = 0
  while undo(edit tab, edit saved, label) { undone += 1 }
  expect undone == 1000 and saved.game_of(label).start_of(0) == 6
}
