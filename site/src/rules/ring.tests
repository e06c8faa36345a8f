import ./spelling { spelled }

test "a run carries on past the end of the list" {
  expect run(spelled("kdggc"), 3, 4) == spelled("gckd")
}

test "every rotation is the same ring" {
  expect is_rotation(spelled(each("kdgg", "dggk", "ggkd", "gkdg")), spelled("kdgg"))
}

test "a mirror image, a reshuffle, a part or a second lap is another ring" {
  expect not is_rotation(spelled(each("ggdk", "kgdg", "kdg", "kdggkdgg", "")), spelled("kdgg"))
}
