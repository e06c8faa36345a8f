// Games that several files of tests begin from.
import ./collection { Collection, Label }
import ./exhibits { Exhibit }
import ./figures { Figure }
import ./game { Game }
import ./seal { Seal }
import ./spelling { spelled }

// Limestone no. 1 after these presses. The first strip lies on places 6, 0 and 1 if it has three
// figures, and the others are in the tray.
pub fn first_seal_after(presses: [(Figure, Int)]) -> Game {
  var played = Game(Exhibit.limestone.carve(1))
  for (first, length) in presses { played.play(:press(first, length)) }
  played
}

// Pencils in a ring clockwise from the first strip's start, and sketches it. A dot skips a place.
pub fn add_sketch(edit played: Game, letters: Str) {
  start = played.start_of(0) else 0
  for step in 0..letters.size {
    if letters[step] == '.' { continue }
    played.play(:pencil((start + step) % played.size(), spelled(letters[step..step + 1])[0]))
  }

  played.play(:sketch)
}

// A rare game in which the count is "?". Each letter is the first figure of a strip of two. Strips
// that short overlap in so many ways that the search is stopped, though just 15 parades fit them.
// There are 3 units of clay left.
pub fn tangled_save() -> Collection {
  var saved = Collection()
  for first in spelled("cldlcdlkgkcl") {
    saved.play(Label { exhibit: :carnelian, number: 1743 }, :press(first, 2))
  }

  saved
}

pub fn tangled_seal() -> Seal {
  saved = tangled_save()
  saved.game_of(saved.latest()).seal
}
