import test_tabs { becomes_true, css, open_tab, wait }
import ../player { drawn, make_strip, pencil_and_roll_out, pencil_in }

with test_tabs

test "two strips and one deduction win the first seal" {
  tab = open_tab("/")
  make_strip(tab, "king", 3)
  make_strip(tab, "crane", 3)
  tab.press_in(css(".loose"), "enter")
  tab.press("right")
  expect tab.is_disabled("Roll out the parade")
  pencil_in(tab, 3, "goat")
  tab.click("Roll out the parade")
  expect tab.texts(css("#summary")) == ["You read all 7 figures with 6 clay."]
  expect drawn(tab, "#whole-parade .flat") == "gdgcdgk"
}

test "every rotation wins" {
  turn = each(0..7)
  tab = open_tab("/")
  pencil_and_roll_out(tab, "kgdgcdgkgdgcdg"[turn..turn + 7])
  expect tab.is_visible("The parade walks again")
}

test "the parade backward is refused, and can't be offered twice" {
  tab = open_tab("/")
  pencil_and_roll_out(tab, "gdcgdgk")
  expect tab.texts(css("#advice")) == ["That isn't the parade on the seal. Try another order."]
  expect tab.is_disabled("Roll out the parade")
  pencil_and_roll_out(tab, "gdgcdgk")
  expect tab.is_visible("The parade walks again")
}

test "the seal rolls the parade out, and it marches in order until it's paused" {
  tab = open_tab("/")
  tab.set_frame_rate(10)
  pencil_and_roll_out(tab, "kgdgcdg")
  expect becomes_true(5s, () => drawn(tab, ".impression").starts_with("kgdgcdgk"))
  expect becomes_true(5s, () => drawn(tab, "#marchers") == "kgdgcdgkgdgcdg")
  wait(2s)
  expect drawn(tab, "#marchers") == "gkgdgcdgkgdgcd"
  tab.click("Pause")
  wait(3s)
  expect drawn(tab, "#marchers") == "gkgdgcdgkgdgcd"
}

test "someone who asks for less motion gets a parade that stands still" {
  tab = open_tab("/")
  tab.set_reduced_motion(true)
  pencil_and_roll_out(tab, "kgdgcdg")
  wait(200ms)
  expect tab.count(css(".marching")) == 0
  tab.click("March on")
  expect tab.count(css(".marching")) == 1
}

test "the second half of a double click can't skip the parade" {
  tab = open_tab("/")
  pencil_and_roll_out(tab, "kgdgcdg")
  wait(500ms)
  expect tab.is_disabled("Next: The Drummer's Seal") and tab.is_disabled("New carving of this seal")
}
