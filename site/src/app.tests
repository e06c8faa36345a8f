import test_tabs { css, open_tab, wait }
import ./player { drawn, is_in_view, make_strip, pencil_and_roll_out, pencil_in }
import ./rules/ring { places }
import ./rules/spelling { spelled }

with test_tabs

// README.md walks a newcomer through this game, so change the two together.
test "the first game in README.md goes as it says" {
  tab = open_tab("/?seal=limestone-1")
  tab.click("Press for 3 clay")
  wait(2s)
  expect drawn(tab, "#strip-0") == "kgd" and tab.texts(css("#fitting")) == ["12"]
  for (first, strip, count) in [
    ("crane", "Strip B: crane, drummer, goat", "2"),
    ("drummer", "Strip C: drummer, goat, crane", "1"),
  ] {
    tab.click("Start from a {first}")
    tab.click("Press for 3 clay")
    wait(2s)
    expect tab.is_visible(strip) and tab.texts(css("#fitting")) == [count]
  }

  for strip in ["Strip B: crane, drummer, goat", "Strip C: drummer, goat, crane"] {
    tab.click(strip)
    tab.click("Slide clockwise")
  }

  expect drawn(tab, "#ring") == "gdgcdgk"
  tab.click("Roll out the parade")
  expect tab.texts(css("#summary")) == ["You read all 7 figures with 9 clay."]
  expect tab.count(css(".earned")) == 3
}

test "each seal keeps its own game, even if it's left in the middle of a press" {
  tab = open_tab("/")
  tab.click("Start from a crane")
  tab.click("Press for 3 clay")
  tab.click("The Seal of Four Kings, 0 of 3 stars")
  expect tab.texts(css(".placard .caption")) == ["lapis · no. 1 · 18 figures"]
  expect tab.texts(css(".figure-tile")) == ["×4", "×6", "×8"]
  tab.click("Press for 6 clay")
  expect tab.texts(css("#clay")) == ["35 of 41 left"]
  tab.back()
  expect tab.texts(css("#clay")) == ["11 of 14 left"] and drawn(tab, "#ring") == "dg....c"
}

test "the cabinet keeps the best stars through a worse game" {
  tab = open_tab("/")
  pencil_and_roll_out(tab, "kgdgcdg")
  wait(1s)
  tab.click("New carving of this seal")
  expect tab.address() == "/?seal=limestone-2" and drawn(tab, "#ring") == "......."
  tab.click("Give up")
  tab.click("Show me")
  wait(1s)
  tab.click("Next: The Drummer's Seal")
  expect tab.texts(css("#clay")) == ["18 of 18 left"] and tab.count(css(".won")) == 3
  tab.click("The Goatherd's Seal, 3 of 3 stars")
  expect tab.is_visible("This was the parade")
}

test "a friend who follows the link gets the same carving, and all of the clay" {
  tab = open_tab("/?seal=carnelian-42")
  make_strip(tab, "lion", 5)
  tab.click("Copy a link to this seal")
  (_, query) = (tab.copied() else "").cut('?')
  friend = open_tab("/?{query else ""}", browser: "friend")
  expect friend.texts(css("#clay")) == ["27 of 27 left"]
  make_strip(friend, "lion", 5)
  expect drawn(friend, "#ring") == drawn(tab, "#ring")
}

test "a friend's link to the same seal doesn't cut a player off from their own game" {
  tab = open_tab("/")
  make_strip(tab, "king", 3)
  tab.visit("/?seal=limestone-50")
  make_strip(tab, "king", 2)
  tab.visit("/")
  expect tab.texts(css("#clay")) == ["12 of 14 left"]
  tab.click("Resume no. 1")
  expect tab.texts(css("#clay")) == ["11 of 14 left"] and drawn(tab, "#ring") == "gd....k"
}

test "the largest seals fit a phone, a tablet and a laptop" {
  set_time_limit(120s)
  tab = open_tab("/?seal={each("chalcedony", "lapis")}-1")
  for _ in 0..2 { make_strip(tab, "goat", 5) }
  for width in [320, 390, 800, 1280] {
    tab.resize(width, 800)
    expect not tab.overflows_horizontally(css("html"))
  }
}

test "a laptop shows each new strip with the Press button and the wheel" {
  set_time_limit(120s)
  (width, height) = each((1366, 650), (1280, 800))

  // Each unfinished game adds a button to the placard.
  tab = open_tab("/")
  tab.set_frame_rate(10)
  tab.resize(width, height)
  for number in 1..=4 {
    tab.visit("/?seal=lapis-{number}")
    tab.click("Press for 6 clay")
  }

  tab.visit("/?seal=lapis-5")
  for index, first in ["king", "king", "king", "king", "goat", "drummer"] {
    make_strip(tab, first, 6)
    newest = if index == 0 { "#strip-0" } else { "#loose-{index}" }
    for part in [newest, ".order .primary", "#wheel"] {
      expect is_in_view(tab, css(part), width, height)
    }
  }
}

test "clicking at random breaks nothing" {
  set_time_limit(120s)
  open_tab("/").run_random_steps(80)
}

test "the arrow keys go through the cabinet, past a seal that's finished" {
  tab = open_tab("/")
  pencil_and_roll_out(tab, "kgdgcdg")
  expect tab.is_focused(css("#finale"))
  tab.press_in("The Goatherd's Seal, 3 of 3 stars", "right")
  for _ in 0..2 { tab.press("left") }
  expect tab.texts(css("h2")) == ["The Seal of Four Kings"]
}

test "the guide opens, and closes again" {
  tab = open_tab("/")
  tab.click("How to play")
  expect tab.is_visible("How to read a seal") and tab.has_text(css("dialog"), "Sketch the rivals.")
  expect tab.has_text(css("dialog"), "Undo a slip.")
  tab.click("Back to the clay")
  expect not tab.is_visible("How to read a seal")
}

test "the guide names the keys on a laptop that's zoomed to 200%" {
  tab = open_tab("/")
  tab.resize(640, 400)
  tab.click("How to play")
  expect tab.has_text(css("dialog"), "lifts it")
}

test "a narrow window loses none of the game's words, or the guide's" {
  set_time_limit(120s)
  tab = open_tab("/")
  tab.click("How to play")
  wide = tab.texts(css("main, dialog"))
  for width in [320, 640, 1000] {
    tab.resize(width, 800)
    expect tab.texts(css("main, dialog")) == wide
  }
}

test "the largest seal can be played to the end on the curator's advice" {
  tab = open_tab("/?seal=lapis-1")
  tab.set_frame_rate(10)
  for _ in 0..4 {
    tab.click("Hint")
    advised = ["king", "drummer", "goat"].first_where(
      name => tab.screen().contains("press 6 figures from a {name}.")
    )
    make_strip(tab, advised else "nobody", 6)
    if tab.count(css(".loose")) > 0 { tab.click("Hint") }
    wait(10s)
  }

  // The hints have made the ring right already, but it takes a fifth strip to rule out the rest.
  tab.click("Hint")
  expect tab.is_visible("The curator nods. Roll it out.")
  make_strip(tab, "king", 6)
  expect tab.texts(css("#fitting")) == ["1"]
  for place, figure in spelled(turned_to_match(drawn(tab, "#ring"), "kdkgdggkdgdgdggkdg")) {
    if tab.count(css(".blank:nth-of-type({place + 1})")) > 0 {
      pencil_in(tab, place + 1, figure.name)
    }
  }

  tab.click("Roll out the parade")
  expect tab.texts(css("#summary")) == ["You read all 18 figures with 30 clay."]
  expect tab.texts(css(".onward button")) == ["New carving of this seal"]
}

// The rotation of a parade that agrees with a ring, in which dots are gaps.
fn turned_to_match(partial: Str, parade: Str) -> Text {
  for turn in 0..parade.size {
    turned = parade[turn..] + parade[..turn]
    if places(parade.size).all(at => partial[at] == '.' or partial[at] == turned[at]) {
      return turned
    }
  }

  panic("the ring isn't part of the parade")
}
