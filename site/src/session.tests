import test_tabs { BrowserTab, css, open_tab }
import ./player { drawn, make_strip, pencil_in }
import ./rules/spelling { initials }
import ./words

with test_tabs

test "a reload keeps the wheel, and doesn't refund a strip that was still rolling" {
  tab = open_tab("/")
  make_strip(tab, "king", 3)
  pencil_in(tab, 4, "crane")
  tab.click("Press for 3 clay")
  tab.reload()
  expect drawn(tab, "#ring") == "gd.c..k" and drawn(tab, "#tray .flat") == "kgd"
  expect tab.texts(css("#clay")) == ["8 of 14 left"]
}

test "an address opens its seal, and a damaged one resumes the last game" {
  tab = open_tab("/?seal=lapis-7")
  make_strip(tab, "goat", 6)
  tab.visit("/?seal=jade-1")
  expect tab.texts(css("#clay")) == ["35 of 41 left"]
}

// The carving that the page says is open in place of the link's, if it says so.
fn opened_instead(tab: BrowserTab) -> Text? {
  (_, some(rest)) = tab.screen().cut_text("This link names no carving, so ") else return none
  rest.cut_text(" is open instead.").0
}

test "a mistyped link says that it names no carving, and which is open" {
  (address, open, said) = each(
    ("/?seal=Lapis-3", "hematite · no. 4", some("hematite no. 4")),
    ("/?seal=lapis-3.", "hematite · no. 4", some("hematite no. 4")),
    ("/?seal=lapis-10000", "hematite · no. 4", some("hematite no. 4")),
    ("/?seal=lapis-3", "lapis · no. 3", none),
    ("/", "hematite · no. 4", none),
  )

  tab = open_tab("/?seal=hematite-4")
  make_strip(tab, "king", 3)
  tab.visit(address)
  expect tab.has_text(css(".placard .caption"), open) and opened_instead(tab) == said
  expect tab.count(css(".strip")) == Int(open.starts_with("hematite"))
}

test "two tabs that press at the same time spend from one lump" {
  (one, other) = (open_tab("/"), open_tab("/"))
  one.click("Press for 3 clay")
  other.click("Press for 3 clay")
  expect one.texts(css("#clay")) == ["8 of 14 left"]
    and other.texts(css("#clay")) == ["8 of 14 left"]
}

test "playing another seal in a second tab leaves the first tab alone" {
  (one, other) = (open_tab("/"), open_tab("/?seal=lapis-1"))
  make_strip(other, "king", 4)
  expect one.texts(css("#clay")) == ["14 of 14 left"]
}

test "the game goes on when nothing can be saved" {
  tab = open_tab("/")
  tab.set_storage_full(true)
  for _ in 0..2 { make_strip(tab, "king", 3) }
  expect tab.texts(css("#clay")) == ["8 of 14 left"]
}

test "a save that can't be read gives a new game" {
  tab = open_tab("/")
  tab.store(:local, "parade-on-the-seal", "[[[")
  tab.reload()
  make_strip(tab, "king", 3)
  expect tab.texts(css("#clay")) == ["11 of 14 left"]
}

// The rules' tests run as native code. This shows that the page's JavaScript carves the same seals.
test "a link gives the page the parade and the strips that the rules' tests pin" {
  set_time_limit(120s)
  (kind, number) = (Exhibit.all[each(0..6)], each(1, 9999))
  var twin = Label { exhibit: kind, number }.new_game()
  tab = open_tab("/?seal={kind.name}-{number}")
  for index in 0..3 {
    twin.play(:press(:goat, kind.longest))
    make_strip(tab, "goat", kind.longest)
    expect tab.is_visible(words.describe(index, twin.seal.strips()[index]))
  }

  twin.play(:give_up)
  tab.click("Give up")
  tab.click("Show me")
  expect drawn(tab, "#whole-parade .flat") == twin.revealed().map(parade => initials(parade))
}
