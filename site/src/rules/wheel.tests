import ./spelling { spelled }

fn piece(start: Int, letters: Str, round: Int = 0) -> Laid {
  Laid { index: 0, start, strip: Strip { figures: spelled(letters), round } }
}

test "strips agree, clash, wrap round and cover pencil marks" {
  laid = [piece(4, "kdg"), piece(0, "gc"), piece(1, "lb")]
  expect places(6).map(place => reading(laid, place, 6, some(Figure.lion)))
    == [:shown(:goat), :clash, :shown(:bearer), :penciled(:lion), :shown(:king), :shown(:drummer)]
  expect reading(laid, 3, 6, none) == :blank
}

test "only strips of one round and one first figure are false twins" {
  expect false_twins([piece(2, "gd"), piece(2, "gdk")]) is not none
  expect false_twins([piece(2, "gd"), piece(3, "gd")]) is none
  expect false_twins([piece(2, "gd"), piece(2, "kd")]) is none
  expect false_twins([piece(2, "gd"), piece(2, "gd", round: 1)]) is none
}

test "a strip drops into the innermost lane that has room" {
  expect lanes([piece(0, "kdg"), piece(2, "gg"), piece(3, "gc"), piece(5, "lkdg")], 6)
    == [0, 1, 0, 2]
}

test "no strip ever hides another" (choices: List<(u8, u8)>) {
  laid = choices.map(((start, length)) => piece(start % 9, "g".repeat(2 + length % 4)))
  var cells = Set<(Int, Int)>()
  for at, lane in lanes(laid, 9) {
    for step in 0..laid[at].strip.figures.size {
      cell = (lane, (laid[at].start + step) % 9)
      expect not cells.has(cell)
      cells.add(cell)
    }
  }
}

test "a new strip goes where there's most room" {
  expect roomiest_start([piece(6, "kdg"), piece(3, "gd")], piece(0, "gg").strip, 8) == 1
}
