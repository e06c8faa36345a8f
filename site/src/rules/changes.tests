import ./game { Game, Move }
import ./samples { add_sketch, first_seal_after }
import ./spelling { initials }

// Makes a move, and returns what it changed.
fn make(edit played: Game, move: Move) -> ignorable Changes {
  was = copy played
  played.play(move)
  played.changes_since(was)
}

// Strip A lies across the top, and strip B is in the tray.
const king_and_goat: List<(Figure, Int)> = [(:king, 3), (:goat, 3)]

test "each kind of move is taken back exactly" {
  var played = first_seal_after(king_and_goat)
  add_sketch(edit played, "...gcdg")
  played.play(:lay(1, 3))
  played.play(:pencil(2, :crane))
  was = copy played
  moves: List<Move> = [
    :lay(0, 2), :lift(1), :pencil(2, :king), :erase(3), :sketch, :rub_out(1), :put_back(1),
  ]
  changed = make(edit played, moves[each(0..7)])
  expect played != was and not changed.is_empty()
  played.play(:undo(changed))
  expect played == was
}

test "a move that's refused, or leaves things as they were, changes nothing" {
  var played = first_seal_after(king_and_goat)
  played.play(:pencil(2, :crane))
  moves: List<Move> = [
    :lay(0, 13), :lift(1), :pencil(2, :crane), :erase(3), :sketch, :rub_out(1), :put_back(1),
  ]
  expect make(edit played, moves[each(0..7)]).is_empty()
}

test "undoing a move from before the first press leaves its strip, and the clay spent" {
  var played = first_seal_after([])
  penciled = make(edit played, :pencil(3, :goat))
  expect make(edit played, :press(:king, 3)).is_empty()
  played.play(:undo(penciled))
  expect initials(played.placed()) == "gdk" and played.seal.clay_left() == 11
}

test "a hint's slide is taken back, and the hint still counts" {
  var played = first_seal_after(king_and_goat)
  slid = make(edit played, :take_hint)
  expect played.start_of(1) is not none
  played.play(:undo(slid))
  expect played.start_of(1) is none and played.was_hinted
}

test "a move isn't taken back once something that it changed has changed again" {
  var played = first_seal_after(king_and_goat)
  add_sketch(edit played, "...gcdg")
  pairs: List<(Move, Move)> = [
    (:lay(1, 2), :lay(1, 3)),
    (:pencil(2, :king), :erase(2)),
    (:put_back(1), :pencil(0, :king)),
    (:lay(1, 2), :give_up),
  ]

  (mine, theirs) = pairs[each(0..4)]
  changed = make(edit played, mine)
  expect played.can_undo(changed)
  played.play(theirs)
  expect not played.can_undo(changed) and make(edit played, :undo(changed)).is_empty()
}

test "a sketch doesn't come back over a newer one, or beside its own copy" {
  var played = first_seal_after(king_and_goat)
  for letters in ["...gcdg", "...cdgg"] { add_sketch(edit played, letters) }
  (first, second) = (make(edit played, :rub_out(1)), make(edit played, :rub_out(2)))
  expect played.can_undo(first) and played.can_undo(second)
  add_sketch(edit played, "...cdgg")
  expect not played.can_undo(first) and not played.can_undo(second)
}

test "a strip that hasn't been made can't be brought back" {
  var played = first_seal_after(king_and_goat)
  lifted = make(edit played, :lift(0))
  expect not first_seal_after([]).can_undo(lifted)
}
