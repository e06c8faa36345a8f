import test_tabs { BrowserTab, css, open_tab, wait }
import ../player {
  drawn, is_in_view, lapis_with_sketches, make_strip, open_on_touch_screen, open_with, pencil_from,
  pencil_in, read_save, rows, sketch, with_strips,
}

with test_tabs

const strip_b = "Strip B: goat, drummer, goat"

fn line(tab: BrowserTab) -> Text { tab.texts(css("#undone[role=status]")).join("") }

// Clicks Undo, and returns the line that says what was undone.
fn undo(tab: BrowserTab) -> Text {
  tab.click("Undo")
  line(tab)
}

// The place that a strip starts from, counted from 1. It's none if the strip is in the tray.
fn start(tab: BrowserTab, index: Int) -> Int? {
  if tab.count(css("#loose-{index}")) == 1 { return none }
  (tab.attribute(css("#strip-{index}"), "aria-valuenow") else "").to_int() else panic("no strip")
}

test "penciling and erasing are taken back one at a time" {
  tab = open_tab("/")
  expect tab.is_disabled("Undo")
  for figure in ["goat", "crane"] { pencil_in(tab, 3, figure) }
  tab.press_in("Place 3: crane, penciled in", "enter")
  tab.click("Erase")
  expect line(tab) == ""

  expect undo(tab) == "Undid erasing place 3" and drawn(tab, "#ring") == "..c...."
  expect undo(tab) == "Undid penciling a crane into place 3" and drawn(tab, "#ring") == "..g...."
  expect undo(tab) == "Undid penciling a goat into place 3" and drawn(tab, "#ring") == "......."
  expect tab.is_disabled("Undo")
  pencil_in(tab, 1, "king")
  expect line(tab) == ""
}

test "putting a sketch on the wheel is one move, and it stays undone after a reload" {
  tab = with_strips([("king", 3), ("goat", 3)])
  sketch(tab, "kgdgcdg")
  tab.press_in(strip_b, "enter")
  tab.press("right")
  pencil_in(tab, 3, "crane")
  tab.click("Put on the wheel: sketch 1")
  expect start(tab, 1) is none and drawn(tab, "#ring") == "gdgcdgk"

  expect undo(tab) == "Undid putting sketch 1 on the wheel"
  for _ in 0..2 {
    expect start(tab, 0) == 7 and start(tab, 1) == 4 and drawn(tab, "#ring") == "gdcgdgk"
    expect rows(tab) == ["gdgcdgk", "", "", ""]
    tab.reload()
  }

  // The marks that the sketch had put under strip A have gone too.
  tab.press_in(css("#strip-0"), "delete")
  expect drawn(tab, "#ring") == "..cgdg."
}

test "sketches come back under their old numbers, and one that was just made goes" {
  tab = with_strips([("king", 3)])
  for letters in ["kgdgcdg", "kgdcdgg", "kgdcgdg"] { sketch(tab, letters) }
  for number in [2, 1] { tab.click("Rub out sketch {number}") }

  expect undo(tab) == "Undid rubbing out sketch 1" and rows(tab) == ["gdgcdgk", "", "gdcgdgk", ""]
  expect undo(tab) == "Undid rubbing out sketch 2"
  expect rows(tab) == ["gdgcdgk", "gdcdggk", "gdcgdgk", ""]
  expect undo(tab) == "Undid making sketch 3" and rows(tab) == ["gdgcdgk", "gdcdggk", "", ""]
  expect drawn(tab, "#ring") == "gdcgdgk"
}

test "a sketch comes back turned as it was, though the ring has turned and a lower number is free" {
  tab = with_strips([("king", 3)])
  for letters in ["kgdgcdg", "kgdcdgg"] { sketch(tab, letters) }
  tab.press_in(css("#strip-0"), "right")
  for number in [1, 2] { tab.click("Rub out sketch {number}") }
  expect undo(tab) == "Undid rubbing out sketch 2" and rows(tab) == ["", "gdcdggk", "", ""]
}

test "Undo passes over a press and a wrong try, and gives back no clay or star" {
  tab = open_tab("/")
  tab.set_frame_rate(10)
  pencil_in(tab, 3, "goat")
  make_strip(tab, "king", 3)
  pencil_from(tab, 4, "cgd")
  tab.click("Roll out the parade")
  make_strip(tab, "goat", 3)

  expect undo(tab) == "Undid penciling a drummer into place 6"
  pencil_in(tab, 6, "drummer")
  expect tab.is_disabled("Roll out the parade")
  for _ in 0..4 { tab.click("Undo") }
  expect tab.is_disabled("Undo") and drawn(tab, "#ring") == "gd....k" and start(tab, 1) is none
  expect tab.texts(css("#clay")) == ["8 of 14 left"] and tab.count(css(".missed")) == 1
}

test "a hint's slide is taken back, and the hint still costs its star" {
  tab = with_strips([("king", 3), ("goat", 3)])
  expect tab.is_disabled("Undo")
  for _ in 0..2 { tab.click("Hint") }
  expect start(tab, 1) is not none
  expect undo(tab) == "Undid moving strip B, but the hint still counts"
  expect start(tab, 1) is none and tab.is_disabled("Undo") and tab.count(css(".missed")) == 1
}

test "a second tab's moves are left alone, in this game and in another" {
  (one, other, elsewhere) = (open_tab("/"), open_tab("/"), open_tab("/?seal=limestone-2"))
  for place in [3, 4] { pencil_in(one, place, "goat") }
  pencil_in(elsewhere, 4, "goat")
  pencil_in(other, 3, "crane")
  expect undo(one) == "Undid penciling a goat into place 4" and one.is_disabled("Undo")
  expect drawn(other, "#ring") == "..c...." and drawn(elsewhere, "#ring") == "...g..."

  other.click("Undo")
  expect undo(one) == "Undid penciling a goat into place 3" and drawn(other, "#ring") == "......."
}

test "Undo works when nothing can be saved" {
  tab = open_tab("/")
  tab.set_storage_full(true)
  for place in [3, 4] { pencil_in(tab, place, "goat") }
  expect undo(tab) == "Undid penciling a goat into place 4" and drawn(tab, "#ring") == "..g...."
}

test "Ctrl+Z and Cmd+Z undo, with the focus anywhere or nowhere, and the keys for Redo don't" {
  key = each("ctrl+z", "meta+z")
  tab = open_tab("/")
  for place in 1..=4 { pencil_in(tab, place, "goat") }
  for other in ["z", "ctrl+shift+z", "meta+shift+z", "ctrl+y"] { tab.press(other) }
  expect drawn(tab, "#ring") == "gggg..."

  tab.press(key)
  tab.press_in("How to play", key)
  tab.click(css("h1"))
  tab.press(key)
  expect drawn(tab, "#ring") == "g......" and line(tab) == "Undid penciling a goat into place 2"
}

test "twenty slides are taken back, but not while the guide is open" {
  tab = with_strips([("king", 3)])
  tab.focus(css("#strip-0"))
  for _ in 0..20 { tab.click("Slide clockwise") }
  tab.click("How to play")
  tab.press("ctrl+z")
  tab.click("Back to the clay")
  expect start(tab, 0) == 6 and line(tab) == ""

  for left in reverse 0..20 {
    expect undo(tab) == "Undid moving strip A" and start(tab, 0) == (6 + left) % 7 + 1
  }

  expect drawn(tab, "#ring") == "gd....k" and tab.is_disabled("Undo")
}

test "Ctrl+Z does nothing in any dialog, even from a toast that's over it or has just gone" {
  opener = each("How to play", "Give up", "Place 1: empty")
  tab = open_tab("/")
  pencil_in(tab, 3, "goat")
  tab.click("Sketch this ring")
  tab.press_in(opener, "enter")
  tab.press("ctrl+z")
  tab.press_in("Dismiss", "ctrl+z")
  tab.click("Dismiss")
  wait(1s)
  tab.press("ctrl+z")
  expect tab.count(css("dialog[open]")) == 1 and tab.count(css(".penciled")) == 1
  tab.press("escape")
  tab.press("ctrl+z")
  expect tab.count(css(".penciled")) == 0
}

test "another game has nothing to undo, and the first keeps its marks" {
  tab = open_tab("/")
  for place in [3, 4] { pencil_in(tab, place, "goat") }
  tab.click("Undo")
  tab.click("The Drummer's Seal, 0 of 3 stars")
  saved = read_save(tab)
  tab.press("ctrl+z")
  expect tab.is_disabled("Undo") and line(tab) == ""
  expect read_save(tab) == saved

  pencil_in(tab, 3, "goat")
  for _ in 0..2 { tab.press("ctrl+z") }
  expect drawn(tab, "#ring") == ".........."
  tab.click("The Goatherd's Seal, 0 of 3 stars")
  expect drawn(tab, "#ring") == "..g...."
  expect undo(tab) == "Undid penciling a goat into place 3"
}

test "Ctrl+Z doesn't reopen a game that's over" {
  tab = open_tab("/")
  pencil_from(tab, 1, "kgdgcdg")
  tab.click("Roll out the parade")
  saved = read_save(tab)
  tab.press("ctrl+z")
  expect tab.is_visible("The parade walks again") and not tab.is_visible("Undo")
  expect read_save(tab) == saved
}

test "the focus follows a strip that Ctrl+Z moves, and otherwise stays where it was" {
  tab = with_strips([("king", 3), ("goat", 3)])
  tab.press_in(strip_b, "enter")
  tab.press("delete")
  tab.press("ctrl+z")
  expect tab.is_focused(css("#strip-1"))
  tab.press("ctrl+z")
  expect tab.is_focused(css("#loose-1"))

  for key in ["enter", "right", "delete"] { tab.press(key) }
  tab.press_in("Undo", "enter")
  tab.press("ctrl+z")
  expect tab.is_focused("Undo") and start(tab, 1) == 3
}

test "Undo and its line overlap nothing on the largest seal, and a laptop shows them with the wheel" {
  set_time_limit(120s)
  (width, height) = each((1366, 650), (1280, 800), (390, 800))
  tab = open_with(lapis_with_sketches("kkkkg"))
  tab.resize(width, height)
  tab.press_in(css("#strip-0"), "right")
  tab.click("Hint")
  wait(10s)

  // This is the longest line, and the button stays under the pointer when it appears. On a phone
  // the tray grows above it, and steady.stet scrolls the page to make up for that.
  tab.hover("Undo")
  button = tab.bounding_box("Undo")
  expect undo(tab).ends_with("but the hint still counts")
  expect tab.bounding_box("Undo").x == button.x
  expect (tab.bounding_box("Undo").y - button.y).abs() < 1.0
  expect not tab.overflows_horizontally(css("html"))
  parts = tab.bounding_boxes(css(".panel, .placard, #wheel, #advice, .tools button, #undone"))
  for at, part in parts { expect not parts[..at].any(other => other.overlaps(part)) }

  if width > 390 {
    tab.focus("How to play")
    for part in ["#wheel", "#undo", "#undone"] { expect is_in_view(tab, css(part), width, height) }
  }
}

// Scrolls until Undo's top is this far down the window, or as near to that as the page allows.
fn scroll_undo_to(tab: BrowserTab, y: F64) {
  tab.scroll_by(css("#advice"), 0.0, 1.0)
  tab.scroll_by(css("#advice"), 0.0, tab.bounding_box("Undo").y - y)
  wait(1s)
}

// Taps the spot where Undo's middle is now, again and again, whatever comes to be there.
fn keep_tapping(tab: BrowserTab, times: Int) {
  button = tab.bounding_box("Undo")
  (x, y) = (button.x + button.width / 2.0, button.y + button.height / 2.0)
  for _ in 0..times {
    whole = tab.bounding_box(css("body"))
    tab.finger_down(css("body"), x - whole.x, y - whole.y)
    tab.finger_up()
    wait(600ms)
  }
}

test "a second tap on Undo doesn't roll out the parade when the tray shrinks" {
  set_time_limit(120s)
  tab = open_on_touch_screen(390, 800)
  for first in ["king", "goat", "goat", "goat"] { make_strip(tab, first, 3) }
  tab.tap(css("#loose-1"))
  pencil_in(tab, 6, "crane")
  expect drawn(tab, "#ring") == "gdgdgck"
  tab.tap("Return to the tray")

  scroll_undo_to(tab, 740.0)
  keep_tapping(tab, 2)
  expect tab.texts(css(".missed")) == ["Use 9 clay or less (missed)"]
  expect drawn(tab, "#ring") == "gdgdg.k"
}

test "a third tap on Undo doesn't miss when the tray grows" {
  set_time_limit(120s)
  tab = open_on_touch_screen(390, 800, address: "/?seal=lapis-5")
  for first in ["king", "goat", "drummer", "goat"] { make_strip(tab, first, 6) }
  for index in 1..=3 {
    wait(1s)
    tab.tap(css("#loose-{index}"))
  }

  scroll_undo_to(tab, 740.0)
  keep_tapping(tab, 3)
  expect [1, 2, 3].all(index => start(tab, index) is none)
}

// How many pixels there are between the bottom of the tray and the top of the wheel.
fn room_above_the_wheel(tab: BrowserTab) -> F64 {
  tray = tab.bounding_box(css("#tray"))
  tab.bounding_box(css("#wheel")).y - (tray.y + tray.height)
}

test "the blank room that keeps Undo in place goes at the next move" {
  set_time_limit(120s)
  tab = open_on_touch_screen(390, 1400)
  for first in ["king", "goat", "goat", "goat"] { make_strip(tab, first, 3) }
  tab.tap(css("#loose-1"))
  tab.tap("Return to the tray")
  scroll_undo_to(tab, 1400.0)
  button = tab.bounding_box("Undo")
  expect tab.bounding_box(css("body")).y == 0.0 and room_above_the_wheel(tab).round() == 12.0

  keep_tapping(tab, 1)
  now = tab.bounding_box("Undo")
  expect drawn(tab, "#ring") == "gdgdg.k" and now.x == button.x and (now.y - button.y).abs() < 1.0
  expect (room_above_the_wheel(tab) - 72.0).abs() < 1.0
  pencil_in(tab, 6, "crane")
  expect room_above_the_wheel(tab).round() == 12.0
}

test "Undo stays under the finger through every kind of move, in each layout, however it's scrolled" {
  set_time_limit(5m)
  (width, height) = each((320, 640), (390, 800), (800, 1100), (1280, 800), (1700, 1300))
  tab = open_on_touch_screen(width, height, saved: lapis_with_sketches("kkkkg"))

  // Between them, these resize the tray, the advice, the forecast, the notebook and the wheel.
  pencil_in(tab, 8, "king")
  for index in 1..=4 { tab.press_in(css("#loose-{index}"), "enter") }
  tab.press("right")
  tab.press_in("Hint", "enter")
  tab.press_in(css("#strip-0"), "delete")
  tab.press_in("Put on the wheel: sketch 1", "enter")
  for number in 1..=4 { tab.press_in("Rub out sketch {number}", "enter") }
  tab.press_in("Sketch this ring", "enter")
  wait(10s)

  // Where the page is too short for these, it's at one end, and can't scroll any further.
  scroll_undo_to(tab, each(5.0, F64(height) - 45.0))
  button = tab.bounding_box("Undo")
  for _ in 0..14 {
    expect tab.is_enabled("Undo")
    keep_tapping(tab, 1)
    now = tab.bounding_box("Undo")
    expect (now.x - button.x).abs() < 1.0 and (now.y - button.y).abs() < 1.0
  }

  expect tab.is_disabled("Undo") and not tab.overflows_horizontally(css("html"))
}
