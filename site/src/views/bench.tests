import test_tabs { css, open_tab, wait }
import ../player { drawn, make_strip }

with test_tabs

test "an impression costs a unit of clay for each figure that it shows" {
  tab = open_tab("/")
  expect tab.texts(css("#clay")) == ["14 of 14 left"]
  make_strip(tab, "king", 2)
  expect tab.count(css(".pellet.wanted")) == 2
  make_strip(tab, "crane", 3)
  expect tab.texts(css("#clay")) == ["9 of 14 left"]
  expect tab.count(css(".pellet:not(.spent)")) == 9
  expect tab.is_visible("Strip B: crane, drummer, goat")
  expect drawn(tab, "#tray .flat") == "cdg"
}

test "the seal leaves its figures behind as it rolls" {
  tab = open_tab("/")
  tab.click("Press for 3 clay")
  expect drawn(tab, ".impression") == ""
  wait(1100ms)
  expect drawn(tab, ".impression") == "kgd"
}

test "a double click pays once" {
  tab = open_tab("/")
  tab.double_click("Press for 3 clay")
  wait(3s)
  expect tab.texts(css("#clay")) == ["11 of 14 left"]
}

test "the length shrinks to fit the last of the clay" {
  tab = open_tab("/")
  for _ in 0..4 { make_strip(tab, "goat", 3) }
  expect tab.is_disabled("3 figures")
  tab.click("Press for 2 clay")
  expect tab.texts(css("#clay")) == ["0 of 14 left"]
  expect tab.is_disabled("Out of clay")
}

test "the seal uses each goat before it goes back to one, as the bench says" {
  tab = open_tab("/")
  expect tab.is_visible("The seal will start from the only king.")
  tab.click("Start from a goat")
  for choice in [
    "pick one of the 3 goats",
    "pick one of the 2 unused goats",
    "pick the last unused goat",
    "go back to a goat that it has used",
  ] {
    expect tab.texts(css("#next-occurrence")) == ["The seal will {choice}."]
    make_strip(tab, "goat", 2)
  }

  expect [3, 2, 1].map(n => drawn(tab, ".loose:nth-child({n}) .flat")) == ["gk", "gc", "gd"]
}

test "one unit of clay is too little for a strip" {
  tab = open_tab("/")
  for length in [3, 3, 3, 2, 2] { make_strip(tab, "goat", length) }
  expect tab.texts(css("#clay")) == ["1 of 14 left"] and tab.is_disabled("Too little clay")
}

test "each figure's button and each length's make the press that they name" {
  tab = open_tab("/?seal=chalcedony-1")
  for (first, length) in [
    ("king", 2), ("drummer", 3), ("goat", 4), ("crane", 5), ("bearer", 2), ("lion", 3),
  ] {
    make_strip(tab, first, length)
  }

  expect drawn(tab, "#strip-0") == "kc"
  expect [5, 4, 3, 2, 1].map(n => drawn(tab, ".loose:nth-child({n}) .flat"))
    == ["dcb", "glcg", "cgdkb", "bd", "lcg"]
  expect tab.texts(css("#clay")) == ["13 of 32 left"]
}
