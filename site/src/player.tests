// What page tests do as a player. The first seal's parade is: king, goat, drummer, goat, crane,
// drummer, goat.
import json
import test_tabs { BrowserTab, css, open_blank_tab, open_tab, wait }
import ./rules/collection { Collection, Label }
import ./rules/spelling { spelled }

const save_key = "parade-on-the-seal"

// The text that the browser keeps the games in.
pub fn read_save(tab: BrowserTab) -> Text? { tab.stored(:local, save_key) }

pub fn write_save(tab: BrowserTab, text: Str) { tab.store(:local, save_key, text) }

// Tabs share their save if they name the same browser, and `open_tab`'s is called "tab".
pub fn open_with_json(save: Str, address: Str = "/", browser: Str = "tab") -> BrowserTab {
  tab = open_blank_tab(browser: browser)
  write_save(tab, save)
  tab.visit(address)
  tab
}

pub fn open_with(saved: Collection, address: Str = "/") -> BrowserTab {
  open_with_json(json.encode(saved), address: address)
}

pub fn open_on_touch_screen(
  width: Int,
  height: Int,
  address: Str = "/",
  saved: Collection? = none,
) -> BrowserTab {
  tab = open_blank_tab()
  tab.add_touch_screen()
  tab.resize(width, height)
  tab.set_frame_rate(10)
  if saved is some(games) { write_save(tab, json.encode(games)) }
  tab.visit(address)
  tab
}

// Lapis no. 5, with these presses of six figures, and four sketches.
pub fn lapis_with_sketches(firsts: Str) -> Collection {
  label = Label { exhibit: :lapis, number: 5 }
  var saved = Collection()
  for letters in [
    "kdgkkkdggggdgdgddg", "ggggdgddgdgkdgkkkd", "kdkgkkdggggdgdgddg", "kdgkkkdggggdggdddg",
  ] {
    for place, figure in spelled(letters) { saved.play(label, :pencil(place, figure)) }
    saved.play(label, :sketch)
  }

  for first in spelled(firsts) { saved.play(label, :press(first, 6)) }
  saved
}

// On the first seal, strip A is king, goat, drummer, and lies across the top. Strip B is crane,
// drummer, goat, and waits in the tray.
pub const king_and_crane: List<(Str, Int)> = [("king", 3), ("crane", 3)]

// Opens the first seal, and makes these presses.
pub fn with_strips(presses: [(Str, Int)]) -> BrowserTab {
  tab = open_tab("/")
  tab.set_frame_rate(10)
  make_strips(tab, presses)
  tab
}

pub fn make_strips(tab: BrowserTab, presses: [(Str, Int)]) {
  for (first, length) in presses { make_strip(tab, first, length) }
}

pub fn make_strip(tab: BrowserTab, first: Str, length: Int) {
  tab.click("Start from a {first}")
  tab.click("{length} figures")
  tab.click("Press for {length} clay")
  wait(2s)
}

// Places are numbered from 1, as the page numbers them.
pub fn pencil_in(tab: BrowserTab, place: Int, figure: Str) {
  tab.press_in(css(".place:nth-of-type({place})"), "enter")
  tab.click("Pencil in a {figure}")
}

// Pencils figures into one place after another.
pub fn pencil_from(tab: BrowserTab, place: Int, letters: Str) {
  for step, figure in spelled(letters) { pencil_in(tab, place + step, figure.name) }
}

pub fn pencil_and_roll_out(tab: BrowserTab, letters: Str) {
  pencil_from(tab, 1, letters)
  tab.click("Roll out the parade")
}

// Sketches a ring on the first seal, which is written from the king. Strip A has to be the king's,
// with three figures, and lie where it landed.
pub fn sketch(tab: BrowserTab, letters: Str) {
  pencil_from(tab, 3, letters[3..])
  tab.click("Sketch this ring")
}

// Whether all of an element is in a window of this size, which hasn't been scrolled.
pub fn is_in_view(tab: BrowserTab, target: Str, width: Int, height: Int) -> Bool {
  box = tab.bounding_box(target)
  tab.bounding_box(css("#masthead")).y > 0.0
    and 0.0 <= box.x <= F64(width) - box.width
    and 0.0 <= box.y <= F64(height) - box.height
}

// The figures that are drawn in the `<g>` children of an element, by their first letters. A child
// that has no figure gives a dot.
pub fn drawn(tab: BrowserTab, parent: Str) -> Text {
  var letters = ""
  for child in 1..=tab.count(css("{parent} > g")) {
    carving = css("{parent} > g:nth-of-type({child}) .carving")
    name = if tab.count(carving) > 0 { tab.attribute(carving, "data-figure") } else { none }
    letters.add((name else ".").first_bytes(1))
  }

  letters
}

// The figures that are drawn for each sketch, by their first letters. Place 1 comes first, so a
// ring that's written from the king ends with him.
pub fn rows(tab: BrowserTab) -> List<Text> {
  [1, 2, 3, 4].map(number => {
    var letters = ""
    for column in 1..=tab.count(css("#sketch-{number} .cell")) {
      name =
        tab.attribute(css("#sketch-{number} .cell:nth-child({column}) .carving"), "data-figure")
      letters.add((name else ".").first_bytes(1))
    }

    letters
  })
}
