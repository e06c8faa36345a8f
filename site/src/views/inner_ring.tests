import test_tabs { css, open_tab, role }
import ../player { drawn, make_strip, pencil_in }

with test_tabs

test "a gap can be penciled in, changed and erased, for no clay" {
  tab = open_tab("/")
  pencil_in(tab, 3, "goat")
  expect drawn(tab, "#ring") == "..g...."
  pencil_in(tab, 3, "crane")
  expect drawn(tab, "#ring") == "..c...."
  tab.click("Place 3: crane, penciled in")
  tab.click("Erase")
  expect drawn(tab, "#ring") == "......."
  expect tab.texts(css("#clay")) == ["14 of 14 left"]
}

test "the choices say who is still to be placed, and Cancel changes nothing" {
  tab = open_tab("/")
  make_strip(tab, "king", 3)
  tab.click("Place 3: empty")
  expect tab.texts(css("dialog .figure-tile")) == ["0 left", "1 left", "2 left", "1 left"]
  tab.click("Cancel")
  expect drawn(tab, "#ring") == "gd....k"
}

test "a strip covers a guess, which comes back when the strip moves on" {
  tab = open_tab("/")
  pencil_in(tab, 1, "crane")
  make_strip(tab, "king", 3)
  expect drawn(tab, "#ring") == "gd....k"
  tab.click(role(:img, "Place 1: goat"))
  expect tab.count(css("dialog")) == 0
  tab.press_in(css("#strip-0"), "delete")
  expect drawn(tab, "#ring") == "c......"
}
