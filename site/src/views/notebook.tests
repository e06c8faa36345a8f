import test_tabs { BrowserTab, css, open_tab, wait }
import ../player {
  drawn, make_strip, make_strips, open_with, pencil_and_roll_out, pencil_from, pencil_in,
  with_strips,
}
import ../rules/collection { Collection, Label }
import ../rules/ring
import ../rules/samples { tangled_save }
import ../rules/spelling { spelled }

with test_tabs

test "the notebook counts the parades that fit, and the figures on the ring" {
  tab = open_tab("/")
  expect tab.texts(css("#fitting")) == ["Many"]

  // Two goats, a drummer and a crane are left, and they have 4! / 2 orders.
  make_strip(tab, "king", 3)
  expect tab.texts(css("#fitting")) == ["12"]

  // The last goat can go on either side of the second strip.
  make_strip(tab, "crane", 3)
  expect tab.texts(css("#fitting")) == ["2"]
  make_strip(tab, "goat", 3)
  make_strip(tab, "goat", 3)
  expect tab.texts(css("#fitting")) == ["1"]
  expect tab.texts(css("#tally li"))
    == ["King: 1 of 1", "Drummer: 1 of 2", "Goat: 1 of 3", "Crane: 0 of 1"]
}

test "the notebook says so when it can't finish counting" {
  expect open_with(tangled_save()).texts(css("#fitting")) == ["?"]
}

test "strips can be too tangled to count, and still be known to fit more than one parade" {
  tab = open_with(tangled_save())
  make_strip(tab, "king", 2)
  expect tab.texts(css("#clay, #fitting")) == ["1 of 27 left", "?"]
  expect tab.texts(css("#next-occurrence, .evidence .aside")) == [
    "More than one parade fits, so you'll have to guess.",
    "These strips are too tangled to count.",
  ]
}

test "with no clay left and twelve parades that fit, the page says to guess" {
  tab = open_tab("/")
  for _ in 0..4 { make_strip(tab, "king", 3) }
  expect tab.texts(css(".evidence .aside")) == ["Only one is on the seal."]
  expect not tab.screen().contains("guess")
  make_strip(tab, "king", 2)
  expect tab.texts(css("#clay")) == ["0 of 14 left"] and tab.texts(css("#fitting")) == ["12"]
  expect tab.texts(css("#next-occurrence, .evidence .aside"))
    == ["More than one parade fits, so you'll have to guess.", "You'll have to guess."]
}

test "with too little clay, the page says to guess unless the strips leave one parade" {
  guess: List<Text> = [
    "More than one parade fits, so you'll have to guess.",
    "You'll have to guess.",
  ]
  reason: List<Text> = ["The rest is up to your reasoning.", "You have all that you need."]
  (firsts, lengths, count, said) = each(
    ("kkkkkkk", [2, 2, 2, 2, 2, 2, 2].list(), "Many", guess),
    ("kkkkk", [3, 3, 3, 2, 2].list(), "12", guess),
    ("kcggg", [3, 3, 3, 3, 2].list(), "1", reason),
  )

  var saved = Collection()
  for at, first in spelled(firsts) {
    saved.play(Label { exhibit: :limestone }, :press(first, lengths[at]))
  }

  tab = open_with(saved)
  expect tab.texts(css("#fitting")) == [count]
  expect tab.texts(css("#next-occurrence, .evidence .aside")) == said
}

test "a first try that uses exactly par earns three stars" {
  tab = open_tab("/")
  for _ in 0..3 { make_strip(tab, "goat", 3) }
  tab.press_in(css("#strip-0"), "delete")
  pencil_and_roll_out(tab, "kgdgcdg")
  expect tab.count(css(".earned")) == 3
}

test "going over par and a wrong try each lose a star" {
  tab = open_tab("/")
  for _ in 0..5 { make_strip(tab, "goat", 2) }
  expect tab.texts(css(".missed")) == ["Use 9 clay or less (missed)"]
  tab.press_in(css("#strip-0"), "delete")
  pencil_and_roll_out(tab, "kgdcdgg")
  pencil_and_roll_out(tab, "kgdgcdg")
  expect tab.texts(css(".earned")) == ["Find the parade"]
}

test "a hint lays a strip where it belongs, or else suggests a press" {
  tab = open_tab("/")
  make_strip(tab, "king", 3)
  make_strip(tab, "crane", 3)
  tab.click("Hint")
  expect drawn(tab, "#ring") == "gd.cdgk"
  expect tab.is_visible("The curator slides strip B into place.")
  expect tab.texts(css(".missed")) == ["First try, with no hint (missed)"]
  tab.click("Hint")
  expect tab.is_visible("The curator would press 3 figures from a drummer.")
}

// Waits for any earlier toasts to go, takes a hint, and returns what it says.
fn hint_given(tab: BrowserTab) -> Text {
  wait(10s)
  tab.click("Hint")
  tab.texts(css(".toast")).join("").replace(" ×", "")
}

// Takes the hints that lay each strip, and one more, and returns what that one says.
fn suggestion_after(tab: BrowserTab, presses: [(Str, Int)]) -> Text {
  make_strips(tab, presses)
  for _ in 1..presses.size { tab.click("Hint") }
  hint_given(tab)
}

test "with two parades left, the suggested press settles it" {
  tab = open_tab("/")
  said = suggestion_after(tab, [("crane", 2), ("drummer", 3), ("king", 2)])
  expect tab.texts(css("#fitting")) == ["2"]

  // A king, a drummer or a crane would do, and the strips say least about the drummers.
  expect said == "The curator would press 3 figures from a drummer."
  make_strip(tab, "drummer", 3)
  expect tab.texts(css("#fitting")) == ["1"]
}

test "a hint suggests the press that leaves the lowest count at worst" {
  (presses, count, first) = each(
    ([("king", 3), ("crane", 3)].list(), "2", "drummer"),
    ([("king", 2), ("crane", 3)].list(), "6", "king"),
    ([("king", 3)].list(), "12", "crane"),
    ([("king", 2)].list(), "Many", "crane"),
  )

  tab = open_tab("/")
  expect suggestion_after(tab, presses) == "The curator would press 3 figures from a {first}."
  expect tab.texts(css("#fitting")) == [count]
}

test "a hint suggests no more figures than there's clay for" {
  tab = open_tab("/")
  said = suggestion_after(tab, [("king", 3), ("king", 3), ("king", 3), ("king", 3)])
  expect said == "The curator would press 2 figures from a crane."
}

test "a count of 1 gets no suggested press, though there's clay left" {
  tab = with_strips([("drummer", 3), ("drummer", 3), ("crane", 2)])
  expect tab.texts(css("#clay, #fitting")) == ["6 of 14 left", "1"]
  for letter in ["B", "C"] {
    expect hint_given(tab) == "The curator slides strip {letter} into place."
  }

  expect drawn(tab, "#ring") == "gcdgk.d"
  expect hint_given(tab) == "Your strips are all in place. Pencil in the gaps."
}

test "an empty lump gets no suggested press, though twelve parades fit" {
  tab = with_strips([("king", 3), ("king", 3), ("king", 3), ("king", 3), ("king", 2)])
  expect tab.texts(css("#clay, #fitting")) == ["0 of 14 left", "12"]
  for _ in 0..4 { tab.click("Hint") }
  expect drawn(tab, "#ring") == "gd....k"
  expect tab.texts(css("#advice")) == ["4 places to fill. Pick a gap to pencil in a figure."]
  expect hint_given(tab) == "Your strips are all in place. Pencil in the gaps."
}

test "a wrong pencil mark under a strip doesn't make a hint spoil the ring" {
  tab = open_tab("/")
  pencil_in(tab, 1, "crane")
  make_strip(tab, "drummer", 2)
  make_strip(tab, "king", 3)
  pencil_from(tab, 2, "kgd")
  expect drawn(tab, "#ring") == "gkgd..d"
  for _ in 0..4 {
    tab.click("Hint")
    expect drawn(tab, "#ring") == "gkgd..d" and tab.count(css(".clash, .loose")) == 0
  }

  // The mark is still there.
  tab.press_in(css("#strip-0"), "delete")
  expect drawn(tab, "#ring") == "ckgd..."
}

test "a hint doesn't say to roll out the ring that has just been refused" {
  tab = open_tab("/")
  for _ in 0..7 { make_strip(tab, "king", 2) }
  for _ in 0..6 { tab.click("Hint") }
  for at, figure in ["goat", "goat", "crane", "drummer", "drummer"] {
    pencil_in(tab, at + 2, figure)
  }

  tab.click("Roll out the parade")
  wait(1m)
  tab.click("Hint")
  expect not tab.screen().lower_ascii().contains("roll it out")
  expect tab.is_visible("Your strips are all in place, but a pencil mark is wrong.")
}

test "a hint says to roll out a ring just when it would win, whatever the clay and the count" {
  set_time_limit(120s)

  // These leave many parades and clay, one parade and clay, and many parades and no clay.
  (firsts, length) = each(("k", 2), ("kcgg", 3), ("kkkkkkk", 2))
  penciled = each("", "kgd", "kgdgcdg", "kggdcdg")
  (label, right) = (Label { exhibit: :limestone }, spelled("kgdgcdg"))
  var saved = Collection()
  for index, first in spelled(firsts) {
    saved.play(label, :press(first, length))
    run = saved.game_of(label).seal.strips()[index].figures
    start = ring.places(7).find_where(place => ring.run(right, place, length) == run)
    saved.play(label, :lay(index, start else panic("it's a run of the parade")))
  }

  for place, figure in spelled(penciled) { saved.play(label, :pencil(place, figure)) }

  tab = open_with(saved)
  shown = drawn(tab, "#ring")
  tab.click("Hint")
  said = tab.texts(css(".toast")).join("").lower_ascii()
  expect said.contains("roll it out") == (shown == "kgdgcdg")
  expect said.contains("is wrong") == (shown != "kgdgcdg" and not shown.has('.'))
}

test "on a laptop, the hint to roll out doesn't cover the button" {
  set_time_limit(120s)
  (width, height) = each((1366, 650), (1280, 800))
  tab = open_tab("/")
  tab.resize(width, height)
  pencil_from(tab, 1, "kgdgcdg")
  tab.click("Hint")
  wait(1s)
  expect not tab.bounding_box(css(".toast")).overlaps(tab.bounding_box("Roll out the parade"))
}

test "giving up asks first, and then shows the parade with no stars" {
  tab = open_tab("/")
  tab.click("Give up")
  tab.click("Keep trying")
  tab.click("Give up")
  tab.click("Show me")
  expect tab.is_visible("This was the parade") and tab.count(css(".missed")) == 3
  expect drawn(tab, "#whole-parade .flat") == "dgkgdgc"
}

test "going Back while the question is open doesn't give up on another seal" {
  tab = open_tab("/")
  tab.click("The Drummer's Seal, 0 of 3 stars")
  tab.click("Give up")
  tab.back()
  expect not tab.is_visible("Show me")
  expect tab.texts(css("#clay")) == ["14 of 14 left"]
}
