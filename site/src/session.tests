import test_tabs { BrowserTab, css, open_tab, wait }
import ./player { drawn, make_strip, pencil_in, write_save }
import ./rules/spelling { initials }
import ./words

with test_tabs

test "a reload keeps the wheel, and doesn't refund a strip that was still rolling" {
  tab = open_tab("/")
  make_strip(tab, "king", 3)
  pencil_in(tab, 4, "crane")
  tab.click("Press for 3 clay")
  tab.reload()
  expect drawn(tab, "#ring") == "gd.c..k" and drawn(tab, "#tray .flat") == "kgd"
  expect tab.texts(css("#clay")) == ["8 of 14 left"]
}

// The carving that the page says is open in place of the link's, if it says so.
fn opened_instead(tab: BrowserTab) -> Text? {
  (_, some(rest)) = tab.screen().cut_text("This link names no carving, so ") else return none
  rest.cut_text(" is open instead.").0
}

test "a mistyped link says that it names no carving, and which is open" {
  (address, open, said) = each(
    ("/?seal=Lapis-3", "hematite · no. 4", some("hematite no. 4")),
    ("/?seal=lapis-3.", "hematite · no. 4", some("hematite no. 4")),
    ("/?seal=lapis-10000", "hematite · no. 4", some("hematite no. 4")),
    ("/?seal=jade-1", "hematite · no. 4", some("hematite no. 4")),
    ("/?seal=lapis-3", "lapis · no. 3", none),
    ("/", "hematite · no. 4", none),
  )

  tab = open_tab("/?seal=hematite-4")
  make_strip(tab, "king", 3)
  tab.visit(address)
  expect tab.has_text(css(".placard .caption"), open) and opened_instead(tab) == said
  is_resumed = open.starts_with("hematite")
  expect tab.count(css(".strip")) == Int(is_resumed)
  expect tab.texts(css("#clay")) == [if is_resumed { "20 of 23 left" } else { "41 of 41 left" }]
}

test "after any slip in a link, the page opens just what it spells, or says that it hasn't" {
  set_time_limit(120s)
  (code, at) = ("limestone-12", each(0..12))
  (start, key, rest) = (code[..at], code[at..at + 1], code[at + 1..])
  typed = each(
    start,
    start + rest,
    start + key + key + rest,
    start + key.upper_ascii() + rest,
    start + "%" + rest,
  )
  number = (typed.strip_prefix("limestone-") else "").parse_digits(10)

  tab = open_tab("/?from=friend&seal={typed}")
  expect tab.has_text(css(".placard .caption"), "limestone · no. {number else 1} ·")
  expect opened_instead(tab) == if number is none { some("limestone no. 1") } else { none }
}

test "a leading zero isn't a slip" {
  tab = open_tab("/?seal=lapis-03")
  expect tab.has_text(css(".placard .caption"), "lapis · no. 3 ·") and opened_instead(tab) is none
}

test "a link that's copied at a mistyped address names the carving that's open" {
  tab = open_tab("/?seal=hematite-4")
  make_strip(tab, "king", 3)
  tab.visit("/?seal=Lapis-3")
  tab.click("Copy a link to this seal")
  expect (tab.copied() else "").ends_with("?seal=hematite-4")
  expect tab.is_visible("Link copied. It opens this same carving, without your strips.")
  expect opened_instead(tab) == "hematite no. 4"
}

test "an address that asks for no seal stays quiet" {
  expect opened_instead(open_tab(each("/?", "/?from=friend", "/?sealed=lapis", "/#seal=lapis")))
    is none
}

test "the word about a link stays until it's dismissed, a move is made or another carving opens" {
  ending = each("OK", "Dismiss", "Press for 3 clay", "Hint", "The Drummer's Seal, 0 of 3 stars")
  (tab, other) = (open_tab("/?seal=jade-1"), open_tab("/"))

  // None of these is a move in this tab, though some show toasts of their own.
  for _ in 0..4 { tab.click("Sketch this ring") }
  for label in [
    "Start from a goat",
    "The Goatherd's Seal, 0 of 3 stars",
    "Give up",
    "Keep trying",
  ] {
    tab.click(label)
  }

  pencil_in(other, 1, "goat")
  wait(1h)
  expect opened_instead(tab) == "limestone no. 1"
  tab.click(ending)
  wait(1s)
  expect opened_instead(tab) is none
}

test "going Back to a mistyped link says so again, even if its game is over" {
  tab = open_tab("/?seal=jade-1")
  for label in ["Give up", "Show me", "The Drummer's Seal, 0 of 3 stars"] { tab.click(label) }
  wait(1s)
  expect opened_instead(tab) is none
  tab.back()
  expect tab.is_visible("This was the parade") and opened_instead(tab) == "limestone no. 1"
}

test "two tabs that press at the same time spend from one lump" {
  (one, other) = (open_tab("/"), open_tab("/"))
  one.click("Press for 3 clay")
  other.click("Press for 3 clay")
  expect one.texts(css("#clay")) == ["8 of 14 left"]
    and other.texts(css("#clay")) == ["8 of 14 left"]
}

test "playing another seal in a second tab leaves the first tab alone" {
  (one, other) = (open_tab("/"), open_tab("/?seal=lapis-1"))
  make_strip(other, "king", 4)
  expect one.texts(css("#clay")) == ["14 of 14 left"]
}

test "the game goes on when nothing can be saved" {
  tab = open_tab("/")
  tab.set_storage_full(true)
  for _ in 0..2 { make_strip(tab, "king", 3) }
  expect tab.texts(css("#clay")) == ["8 of 14 left"]
}

test "a save that can't be read gives a new game" {
  tab = open_tab("/")
  write_save(tab, "[[[")
  tab.reload()
  make_strip(tab, "king", 3)
  expect tab.texts(css("#clay")) == ["11 of 14 left"]
}

// The rules' tests run as native code. This shows that the page's JavaScript carves the same seals.
test "a link gives the page the parade and the strips that the rules' tests pin" {
  set_time_limit(120s)
  (kind, number) = (Exhibit.all[each(0..6)], each(1, 9999))
  var expected = Label { exhibit: kind, number }.new_game()
  tab = open_tab("/?seal={kind.name}-{number}")
  for index in 0..3 {
    expected.play(:press(:goat, kind.longest))
    make_strip(tab, "goat", kind.longest)
    expect tab.is_visible(words.describe(index, expected.seal.strips()[index]))
  }

  expected.play(:give_up)
  tab.click("Give up")
  tab.click("Show me")
  expect drawn(tab, "#whole-parade .flat") == expected.revealed().map(parade => initials(parade))
}
