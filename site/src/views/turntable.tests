import math { tau }
import test_tabs { BrowserTab, css, open_tab, wait }
import ../player { drawn, king_and_crane, make_strip, pencil_from, pencil_in, with_strips }

with test_tabs

const strip_b = "Strip B: crane, drummer, goat"

test "the first strip lies across the top, and a click lays the next beside it" {
  tab = with_strips(king_and_crane)
  expect drawn(tab, "#ring") == "gd....k" and drawn(tab, "#strip-0") == "kgd"
  expect tab.is_disabled("Slide clockwise")
  tab.click(strip_b)
  expect drawn(tab, "#ring") == "gdcdg.k"
  expect tab.texts(css("#placed")) == ["6/7"]
  expect tab.has_text(css("#advice"), "1 place to fill.")
}

test "strips that disagree are marked, on the ring and on both strips" {
  tab = with_strips(king_and_crane)
  tab.click(strip_b)
  tab.click("Slide counterclockwise")
  expect tab.name_of(css(".clash")) == "Place 2: the strips disagree"
  expect tab.count(css(".mismatch")) == 2
  expect tab.count(css("#strip-0 > g:nth-of-type(3) .mismatch")) == 1
  expect tab.has_text(css("#advice"), "The strips disagree in 1 place.")

  tab.click("Return to the tray")
  expect drawn(tab, "#ring") == "gd....k" and tab.count(css(".loose")) == 1
}

test "the keys lay a strip, take it right round the wheel and lift it" {
  tab = with_strips(king_and_crane)
  tab.press_in(strip_b, "enter")
  for _ in 0..8 { tab.press("right") }
  expect drawn(tab, "#ring") == "gd.cdgk"
  tab.press("left")
  expect drawn(tab, "#ring") == "gdcdg.k"
  tab.press("delete")
  expect tab.is_focused(css(".loose"))
}

test "Up, Down, Backspace and Space work too, and an arrow with Ctrl does nothing" {
  tab = with_strips([("king", 3)])
  tab.press_in(css("#strip-0"), "up")
  expect drawn(tab, "#ring") == "kgd...."
  for _ in 0..2 { tab.press("down") }
  expect drawn(tab, "#ring") == "d....kg"
  tab.press("ctrl+right")
  expect drawn(tab, "#ring") == "d....kg"
  tab.press("backspace")
  expect drawn(tab, "#ring") == "......." and tab.is_focused(css("#loose-0"))
  tab.press_in("Place 3: empty", "space")
  expect tab.is_visible("Who walks here?")
}

test "the advice leads the way through the first two presses" {
  tab = open_tab("/")
  expect tab.texts(css("#advice"))
    == ["7 figures walk round this seal. Press it into the clay to see a few of them."]
  make_strip(tab, "king", 3)
  expect tab.texts(css("#advice"))
    == ["4 places to fill. Press another strip, or pick a gap to pencil in a figure."]
  make_strip(tab, "crane", 3)
  expect tab.texts(css("#advice"))
    == ["Bring a strip from the tray, and overlap it where the figures match."]
  expect tab.texts(css(".sr-only[role=status]")).has("Made Strip B: crane, drummer, goat")
}

test "the advice points out one figure too many" {
  tab = open_tab("/")
  for _ in 0..2 { make_strip(tab, "king", 2) }
  tab.click("Strip B: king, goat")
  expect tab.texts(css("#advice")) == ["The ring has 2 kings, but the seal has only 1."]
  expect tab.texts(css("#tally .surplus")) == ["King: 2 of 1"]
  tab.click("Return to the tray")
  expect tab.count(css("#tally .surplus")) == 0
  expect tab.texts(css("#tally .complete")) == ["King: 1 of 1"]
}

test "the advice points out twins that can't be the same run" {
  tab = open_tab("/")
  for _ in 0..2 { make_strip(tab, "drummer", 2) }
  tab.click("Strip B: drummer, goat")
  for _ in 0..2 { tab.click("Slide counterclockwise") }
  expect tab.has_text(css("#advice"), "Strips A and B began at different drummers")
}

test "a full ring is called a gamble until the strips leave one parade" {
  tab = with_strips(king_and_crane)
  tab.press_in(strip_b, "enter")
  pencil_in(tab, 6, "goat")
  expect tab.has_text(css("#advice"), "Rolling it out is a gamble.")
  make_strip(tab, "goat", 3)
  expect tab.texts(css("#advice.problem")) == ["The ring is full, but strip C rules it out."]
  tab.click("Slide clockwise")
  pencil_in(tab, 3, "goat")
  expect tab.texts(css("#advice")) == ["The ring is full. Roll it out when you're sure."]
}

test "a full ring that a strip in the tray rules out gets a warning, and can still be rolled out" {
  tab = open_tab("/")
  for first in ["king", "goat", "crane"] { make_strip(tab, first, 3) }
  pencil_from(tab, 3, "cggd")
  expect tab.texts(css("#advice.problem")) == ["The ring is full, but strip B rules it out."]
  tab.click("Roll out the parade")
  expect tab.texts(css("#advice")) == ["That isn't the parade on the seal. Try another order."]
  pencil_from(tab, 3, "gggg")
  expect tab.texts(css("#advice")) == ["The ring has 5 goats, but the seal has only 3."]
}

// Measures the place that each figure is over on the screen, and its band, counted from the ring.
fn measured(tab: BrowserTab, parent: Str) -> List<(Int, Int)> {
  whole = tab.bounding_box(css("#wheel"))
  radius = whole.width / 2.0
  tab.bounding_boxes(css("{parent} .carving")).map(box => {
    x = (box.x + box.width / 2.0 - whole.x) / radius - 1.0
    y = (box.y + box.height / 2.0 - whole.y) / radius - 1.0
    place = (x.atan2(-y) / tau * 7.0).round().to_int_clamped(-7, 7).floor_mod(7)
    (place, [0.5, 0.74].count(boundary => x.hypot(y) > boundary))
  })
}

test "each figure is drawn over its own place, and a strip that overlaps goes a lane further out" {
  tab = with_strips(king_and_crane)
  tab.click(strip_b)
  for _ in 0..2 { tab.click("Slide clockwise") }
  wait(1s)
  expect measured(tab, "#ring") == [(0, 0), (1, 0), (4, 0), (5, 0)]
  expect measured(tab, "#strip-0") == [(6, 1), (0, 1), (1, 1)]
  expect measured(tab, "#strip-1") == [(4, 2), (5, 2), (6, 2)]
}
