import math { tau }
import test_tabs { BrowserTab, css, wait }
import ./player {
  drawn, king_and_crane, make_strip, make_strips, open_on_touch_screen, pencil_in, read_save,
  with_strips,
}

with test_tabs

// The window is a laptop's, and takes both the mouse and a finger.
fn ready_to_drag() -> BrowserTab {
  tab = open_on_touch_screen(1280, 800)
  make_strips(tab, king_and_crane)
  tab
}

// Where a place's first lane is, in the wheel's own units, of which it's 1000 across.
fn first_lane(place: Int) -> (F64, F64) {
  angle = F64(place) / 7.0 * tau
  (315.0 * angle.sin(), -315.0 * angle.cos())
}

fn move_to(tab: BrowserTab, place: Int) {
  (x, y) = first_lane(place)
  tab.point_at(css("#wheel"), x, y)
  wait(100ms)
}

test "a strip that's dragged from the tray lands with its middle under the pointer" {
  tab = ready_to_drag()
  tab.hover(css(".loose"))
  tab.pointer_down()
  move_to(tab, 4)
  expect drawn(tab, "#ring") == "gd.cdgk"
  tab.pointer_up()
  expect drawn(tab, "#ring") == "gd.cdgk" and tab.count(css(".loose")) == 0
}

test "a strip slides round by the figure that it's held by" {
  tab = ready_to_drag()
  move_to(tab, 1)
  tab.pointer_down()
  for place in 2..=5 { move_to(tab, place) }
  tab.pointer_up()
  expect drawn(tab, "#ring") == "...kgd."

  wait(1s)
  king = tab.bounding_box(css("#strip-0 [data-figure=king]"))
  (wheel_box, (x, y)) = (tab.bounding_box(css("#wheel")), first_lane(3))
  expect king.x < wheel_box.x + wheel_box.width * (0.5 + x / 1000.0) < king.x + king.width
  expect king.y < wheel_box.y + wheel_box.height * (0.5 + y / 1000.0) < king.y + king.height
}

test "a strip that's dragged off the wheel goes back to the tray" {
  tab = ready_to_drag()
  move_to(tab, 0)
  tab.pointer_down()
  tab.point_at(css("#tray"), 20.0, 20.0)
  wait(100ms)
  expect drawn(tab, ".carried .flat") == "kgd"
  tab.pointer_up()
  expect drawn(tab, "#ring") == "......." and tab.count(css(".loose")) == 2
}

test "a strip that's dragged out of the tray and back stays there, and Enter then lays it" {
  tab = ready_to_drag()
  tab.hover(css(".loose"))
  tab.pointer_down()
  move_to(tab, 4)
  tab.point_at(css(".loose"), 20.0, 20.0)
  wait(100ms)
  tab.pointer_up()
  expect drawn(tab, "#ring") == "gd....k"
  tab.press("enter")
  expect drawn(tab, "#ring") == "gdcdg.k"
}

test "Escape puts a strip back where it was" {
  tab = ready_to_drag()
  move_to(tab, 0)
  tab.pointer_down()
  move_to(tab, 2)
  expect drawn(tab, "#ring") == ".kgd..."
  tab.press("escape")
  tab.pointer_up()
  expect drawn(tab, "#ring") == "gd....k"
}

test "Escape leaves a strip in the tray, even if it's let go right over its place there" {
  tab = ready_to_drag()
  tab.point_at(css(".loose"), 20.0, 20.0)
  tab.pointer_down()
  tab.point_at(css(".loose"), 60.0, 30.0)
  wait(100ms)
  tab.press("escape")
  wait(500ms)
  tab.pointer_up()
  expect drawn(tab, "#ring") == "gd....k"
}

test "a canceled drag saves nothing, wherever it began and ends, and the next click works" {
  set_time_limit(120s)
  spots = [("#tray", 150.0, 20.0), (".loose", 20.0, 20.0), ("#wheel", 0.0, -315.0)]
  (from, to) = (spots[each(1..3)], spots[each(0..3)])
  tab = ready_to_drag()
  saved = read_save(tab)
  tab.point_at(css(from.0), from.1, from.2)
  tab.pointer_down()
  move_to(tab, 3)
  expect drawn(tab, "#ring") != "gd....k"
  tab.press("escape")
  tab.point_at(css(to.0), to.1, to.2)
  wait(500ms)
  tab.pointer_up()
  expect read_save(tab) == saved and drawn(tab, "#ring") == "gd....k"
  tab.click(css(".loose"))
  expect drawn(tab, "#ring") == "gdcdg.k"
}

test "a finger slides a strip, unless the touch is interrupted" {
  is_interrupted = each(false, true)
  tab = ready_to_drag()
  (from, to) = (first_lane(0), first_lane(2))
  tab.finger_down(css("#wheel"), from.0, from.1)
  tab.finger_move(css("#wheel"), to.0, to.1)
  wait(100ms)
  expect drawn(tab, "#ring") == ".kgd..."
  if is_interrupted { tab.cancel_touch() } else { tab.finger_up() }
  expect drawn(tab, "#ring") == if is_interrupted { "gd....k" } else { ".kgd..." }
}

test "a tap lays a strip, and another tap selects one without moving it" {
  tab = ready_to_drag()
  tab.tap(css(".loose"))
  expect drawn(tab, "#ring") == "gdcdg.k"
  tab.finger_down(css("#wheel"), 0.0, -315.0)
  tab.finger_up()
  expect drawn(tab, ".selected") == "kgd" and drawn(tab, "#ring") == "gdcdg.k"
}

test "going Back in the middle of a drag moves nothing on the other seal" {
  tab = ready_to_drag()
  tab.click("The Drummer's Seal, 0 of 3 stars")
  make_strip(tab, "king", 3)
  move_to(tab, 0)
  tab.pointer_down()
  move_to(tab, 2)
  tab.back()
  move_to(tab, 3)
  tab.pointer_up()
  expect drawn(tab, "#ring") == "gd....k"
}

test "a whole drag is one move to undo, and so is each slide after it" {
  tab = with_strips([("king", 3), ("goat", 3)])
  tab.hover(css(".loose"))
  tab.pointer_down()
  for place in [4, 5, 6, 0, 1] { move_to(tab, place) }
  tab.pointer_up()
  for _ in 0..2 { tab.press("right") }
  expect tab.attribute(css("#strip-1"), "aria-valuenow") == "3"

  for place in ["2", "1"] {
    tab.press("ctrl+z")
    expect tab.attribute(css("#strip-1"), "aria-valuenow") == place
    expect tab.texts(css("#undone")) == ["Undid moving strip B"]
  }

  tab.press("ctrl+z")
  expect drawn(tab, "#tray .flat") == "gdg" and drawn(tab, "#ring") == "gd....k"
  expect tab.texts(css("#undone")) == ["Undid moving strip B"] and tab.is_disabled("Undo")
}

test "a refused sketch, and a strip that's dropped where it was, aren't moves to undo" {
  tab = with_strips([("king", 3)])
  pencil_in(tab, 3, "crane")
  tab.click("Sketch this ring")
  expect tab.is_visible("A ring with a gap or a clash can't be sketched.")
  move_to(tab, 0)
  tab.pointer_down()
  move_to(tab, 4)
  expect drawn(tab, "#ring") == "..ckgd."
  move_to(tab, 0)
  tab.pointer_up()

  tab.click("Undo")
  expect drawn(tab, "#ring") == "gd....k" and tab.is_disabled("Undo")
}

test "Ctrl+Z in the middle of a drag lets go of the strip, and takes back the move before" {
  from = each(("#wheel", 0.0, -315.0), (".loose", 20.0, 20.0))
  tab = ready_to_drag()
  pencil_in(tab, 3, "crane")
  tab.point_at(css(from.0), from.1, from.2)
  tab.pointer_down()
  move_to(tab, 4)
  expect drawn(tab, "#ring") != "gdc...k"
  tab.press("ctrl+z")
  move_to(tab, 3)
  tab.pointer_up()
  expect drawn(tab, "#ring") == "gd....k" and tab.is_disabled("Undo")
}
