test "a label reads back from its code" (label: Label) { expect parse_label(label.code()) == label }

test "the seals keep the names that links give them" {
  expect Exhibit.all.map(exhibit => Label { exhibit, number: 12 }.code())
    == ["limestone-12", "serpentine-12", "hematite-12", "carnelian-12", "chalcedony-12", "lapis-12"]
}

test "a damaged code names no seal" {
  expect parse_label(each("", "lapis", "lapis-", "lapis-0", "lapis--1", "lapis-10000", "jade-1"))
    is none
}

test "each game is kept once, in the order that they were last played" {
  var collection = Collection()
  collection.play(Label { exhibit: :lapis }, :press(:king, 2))
  for number in [1, 2, 3, 4, 5, 6, 7, 8, 1, 9] {
    collection.play(Label { exhibit: :limestone, number }, :press(:king, 2))
  }

  expect collection.entries.map(entry => Int(entry.label.number)) == [1, 2, 3, 4, 5, 6, 7, 8, 1, 9]
  expect collection.find(Label { exhibit: :limestone })?.seal.clay_used() == 4
}

test "the next carving skips those that were played, and wraps after the last" {
  var collection = Collection()
  collection.play(Label { exhibit: :lapis }, :give_up)
  expect collection.unplayed_after(Label { exhibit: :lapis, number: 9999 }).code() == "lapis-2"
}

test "a game is as it was left after eight more of its seal, whether unfinished or given up" {
  var collection = Collection()
  first = Label { exhibit: :limestone }
  collection.play(first, each(Move.press(:king, 3), Move.give_up))
  left = collection.game_of(first)
  for number in 2..=9 {
    collection.play(Label { exhibit: :limestone, number }, :give_up)
  }

  expect collection.game_of(first) == left
}
