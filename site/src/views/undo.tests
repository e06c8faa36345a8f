import test_tabs { BrowserTab, css, open_tab }
import ../player { drawn, make_strip, pencil_from, pencil_in, rows, sketch, with_strips }

with test_tabs

const strip_b = "Strip B: goat, drummer, goat"

fn line(tab: BrowserTab) -> Text { tab.texts(css("#undone[role=status]")).join("") }

// Clicks Undo, and returns the line that says what was undone.
fn undo(tab: BrowserTab) -> Text {
  tab.click("Undo")
  line(tab)
}

// The place that a strip starts from, counted from 1. It's none if the strip is in the tray.
fn start(tab: BrowserTab, index: Int) -> Int? {
  if tab.count(css("#loose-{index}")) == 1 { return none }
  (tab.attribute(css("#strip-{index}"), "aria-valuenow") else "").to_int() else panic("no strip")
}

test "penciling and erasing are taken back one at a time" {
  tab = open_tab("/")
  expect tab.is_disabled("Undo")
  for figure in ["goat", "crane"] { pencil_in(tab, 3, figure) }
  tab.press_in("Place 3: crane, penciled in", "enter")
  tab.click("Erase")
  expect line(tab) == ""

  expect undo(tab) == "Undid erasing place 3" and drawn(tab, "#ring") == "..c...."
  expect undo(tab) == "Undid penciling a crane into place 3" and drawn(tab, "#ring") == "..g...."
  expect undo(tab) == "Undid penciling a goat into place 3" and drawn(tab, "#ring") == "......."
  expect tab.is_disabled("Undo")
  pencil_in(tab, 1, "king")
  expect line(tab) == ""
}

test "putting a sketch on the wheel is one move, and it stays undone after a reload" {
  tab = with_strips([("king", 3), ("goat", 3)])
  sketch(tab, "kgdgcdg")
  tab.press_in(strip_b, "enter")
  tab.press("right")
  pencil_in(tab, 3, "crane")
  tab.click("Put on the wheel: sketch 1")
  expect start(tab, 1) is none and drawn(tab, "#ring") == "gdgcdgk"

  expect undo(tab) == "Undid putting sketch 1 on the wheel"
  for _ in 0..2 {
    expect start(tab, 0) == 7 and start(tab, 1) == 4 and drawn(tab, "#ring") == "gdcgdgk"
    expect rows(tab) == ["gdgcdgk", "", "", ""]
    tab.reload()
  }

  // The marks that the sketch had put under strip A have gone too.
  tab.press_in(css("#strip-0"), "delete")
  expect drawn(tab, "#ring") == "..cgdg."
}

test "sketches come back under their old numbers, and one that was just made goes" {
  tab = with_strips([("king", 3)])
  for letters in ["kgdgcdg", "kgdcdgg", "kgdcgdg"] { sketch(tab, letters) }
  for number in [2, 1] { tab.click("Rub out sketch {number}") }

  expect undo(tab) == "Undid rubbing out sketch 1" and rows(tab) == ["gdgcdgk", "", "gdcgdgk", ""]
  expect undo(tab) == "Undid rubbing out sketch 2"
  expect rows(tab) == ["gdgcdgk", "gdcdggk", "gdcgdgk", ""]
  expect undo(tab) == "Undid making sketch 3" and rows(tab) == ["gdgcdgk", "gdcdggk", "", ""]
  expect drawn(tab, "#ring") == "gdcgdgk"
}

test "a sketch comes back turned as it was, though the ring has turned and a lower number is free" {
  tab = with_strips([("king", 3)])
  for letters in ["kgdgcdg", "kgdcdgg"] { sketch(tab, letters) }
  tab.press_in(css("#strip-0"), "right")
  for number in [1, 2] { tab.click("Rub out sketch {number}") }
  expect undo(tab) == "Undid rubbing out sketch 2" and rows(tab) == ["", "gdcdggk", "", ""]
}

test "Undo passes over a press and a wrong try, and gives back no clay or star" {
  tab = open_tab("/")
  tab.set_frame_rate(10)
  pencil_in(tab, 3, "goat")
  make_strip(tab, "king", 3)
  pencil_from(tab, 4, "cgd")
  tab.click("Roll out the parade")
  make_strip(tab, "goat", 3)

  expect undo(tab) == "Undid penciling a drummer into place 6"
  pencil_in(tab, 6, "drummer")
  expect tab.is_disabled("Roll out the parade")
  for _ in 0..4 { tab.click("Undo") }
  expect tab.is_disabled("Undo") and drawn(tab, "#ring") == "gd....k" and start(tab, 1) is none
  expect tab.texts(css("#clay")) == ["8 of 14 left"] and tab.count(css(".missed")) == 1
}

test "a hint's slide is taken back, and the hint still costs its star" {
  tab = with_strips([("king", 3), ("goat", 3)])
  expect tab.is_disabled("Undo")
  for _ in 0..2 { tab.click("Hint") }
  expect start(tab, 1) is not none
  expect undo(tab) == "Undid moving strip B, but the hint still counts"
  expect start(tab, 1) is none and tab.is_disabled("Undo") and tab.count(css(".missed")) == 1
}

test "a second tab's moves are left alone, in this game and in another" {
  (one, other, elsewhere) = (open_tab("/"), open_tab("/"), open_tab("/?seal=limestone-2"))
  for place in [3, 4] { pencil_in(one, place, "goat") }
  pencil_in(elsewhere, 4, "goat")
  pencil_in(other, 3, "crane")
  expect undo(one) == "Undid penciling a goat into place 4" and one.is_disabled("Undo")
  expect drawn(other, "#ring") == "..c...." and drawn(elsewhere, "#ring") == "...g..."

  other.click("Undo")
  expect undo(one) == "Undid penciling a goat into place 3" and drawn(other, "#ring") == "......."
}

test "Undo works when nothing can be saved" {
  tab = open_tab("/")
  tab.set_storage_full(true)
  for place in [3, 4] { pencil_in(tab, place, "goat") }
  expect undo(tab) == "Undid penciling a goat into place 4" and drawn(tab, "#ring") == "..g...."
}
