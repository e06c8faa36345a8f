import test_tabs { css, open_tab, role, wait }
import ./player { drawn, make_strip, pencil_and_roll_out }

with test_tabs

test "each seal keeps its own game, even if it's left in the middle of a press" {
  tab = open_tab("/")
  tab.click("Start from a crane")
  tab.click("Press for 3 clay")
  tab.click("The Seal of Four Kings, 0 of 3 stars")
  expect tab.texts(css(".placard .caption")) == ["lapis · no. 1 · 18 figures"]
  expect tab.texts(css(".figure-tile")) == ["×4", "×6", "×8"]
  tab.click("Press for 6 clay")
  expect tab.texts(css("#clay")) == ["35 of 41 left"]
  tab.back()
  expect tab.texts(css("#clay")) == ["11 of 14 left"] and drawn(tab, "#ring") == "dg....c"
}

test "the cabinet keeps the best stars through a worse game" {
  tab = open_tab("/")
  pencil_and_roll_out(tab, "kgdgcdg")
  wait(1s)
  tab.click("New carving of this seal")
  expect tab.address() == "/?seal=limestone-2" and drawn(tab, "#ring") == "......."
  tab.click("Give up")
  tab.click("Show me")
  wait(1s)
  tab.click("Next: The Drummer's Seal")
  expect tab.texts(css("#clay")) == ["18 of 18 left"] and tab.count(css(".won")) == 3
  tab.click("The Goatherd's Seal, 3 of 3 stars")
  expect tab.is_visible("This was the parade")
}

test "a friend who follows the link gets the same carving, and all of the clay" {
  tab = open_tab("/?seal=carnelian-42")
  make_strip(tab, "lion", 5)
  tab.click("Copy a link to this seal")
  (_, query) = (tab.copied() else "").cut('?')
  friend = open_tab("/?{query else ""}", browser: "friend")
  expect friend.texts(css("#clay")) == ["27 of 27 left"]
  make_strip(friend, "lion", 5)
  expect drawn(friend, "#ring") == drawn(tab, "#ring")
}

test "the largest seals fit a phone, a tablet and a laptop" {
  set_time_limit(120s)
  tab = open_tab("/?seal={each("chalcedony", "lapis")}-1")
  for _ in 0..2 { make_strip(tab, "goat", 5) }
  for width in [320, 390, 800, 1280] {
    tab.resize(width, 800)
    expect not tab.overflows_horizontally(css("html"))
  }
}

test "clicking at random breaks nothing" {
  set_time_limit(120s)
  open_tab("/").run_random_steps(80)
}

test "the arrow keys go through the cabinet, past a seal that's finished" {
  tab = open_tab("/")
  pencil_and_roll_out(tab, "kgdgcdg")
  expect tab.is_focused(css("#finale"))
  tab.press_in("The Goatherd's Seal, 3 of 3 stars", "right")
  for _ in 0..2 { tab.press("left") }
  expect tab.texts(css("h2")) == ["The Seal of Four Kings"]
}

test "the guide opens, and closes again" {
  tab = open_tab("/")
  tab.click("How to play")
  expect tab.is_visible("How to read a seal")
  tab.click("Back to the clay")
  expect not tab.is_visible("How to read a seal")
}
