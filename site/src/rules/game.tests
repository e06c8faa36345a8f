import ./spelling { spelled }

fn after(moves: [Move]) -> Game {
  var game = Game(Seal(spelled("kgdgc"), [0, 1, 2, 3, 4], 9, 3))
  for move in moves { game.play(move) }
  game
}

fn penciled(letters: Str) -> List<Move> {
  ring.places(letters.size).map(place => Move.pencil(place, spelled(letters)[place]))
}

test "the first strip is laid across the top, and the next waits in the tray" {
  game = after([:press(:king, 3), :press(:drummer, 3)])
  expect game.start_of(0) == 4 and game.start_of(1) is none
}

test "overlapping strips win wherever on the wheel they lie" {
  turn = each(-5..10)
  game = after([:press(:king, 3), :press(:drummer, 3), :lay(0, turn), :lay(1, turn + 2), :roll_out])
  expect game.outcome is :won(_)
}

test "a wheel with a gap or a clash isn't judged" {
  game =
    after([:press(:king, 3), :press(:drummer, 3), each(Move.lift(1), Move.lay(1, 2)), :roll_out])
  expect game.outcome == :playing and game.wrong_answers.is_empty()
}

test "a wrong parade is counted once, and the right one still wins" {
  tries = ["cgdgk", "gdgkc", "gckgd"].flat_map(letters => penciled(letters) + [Move.roll_out])
  game = after(tries)
  expect game.wrong_answers == [spelled("cgdgk")]
  expect game.outcome == :won(spelled("gckgd"))
}

test "a strip that hasn't been made can't be laid ahead of time" {
  expect after([:lay(1, 2), :press(:king, 2), :press(:king, 2)]).start_of(1) is none
}

test "any game reads back as it was saved" (moves: List<Move>) {
  game = after(moves)
  expect json.try_decode<Game>(json.encode(game)) == game
}
