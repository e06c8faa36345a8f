import test_tabs { css, wait }
import ../player { open_with }
import ../rules/collection { Collection, Label }
import ../rules/game { Move }

with test_tabs

test "whichever game is open, its seal's other unfinished games are each a click away" {
  set_time_limit(120s)

  // Each of three carvings is untouched, unfinished or over.
  fates: List<Move?> = [none, Move.press(:king, 2), Move.give_up]
  chosen = [each(0..3), each(0..3), each(0..3)]
  var saved = Collection()
  saved.play(Label { exhibit: :serpentine, number: 4 }, :press(:king, 2))
  for at, fate in chosen {
    if fates[fate] is some(move) {
      saved.play(Label { exhibit: :limestone, number: at + 1 }, move)
    }
  }

  tab = open_with(saved, address: "/?seal=limestone-2")
  tab.set_frame_rate(4)
  waiting = [1, 3].filter(number => chosen[number - 1] == 1)
  expect tab.texts(css(".unfinished button")) == waiting.map(number => "Resume no. {number}")
  for number in waiting {
    tab.click("Resume no. {number}")
    expect tab.texts(css(".placard .caption")) == ["limestone · no. {number} · 7 figures"]
    expect tab.texts(css("#clay")) == ["12 of 14 left"]
    wait(1s)
  }
}
