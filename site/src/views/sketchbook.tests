import test_tabs { BrowserTab, css, open_tab }
import ../player {
  drawn, is_in_view, lapis_with_sketches, make_strip, open_on_touch_screen, open_with,
  open_with_json, pencil_from, pencil_in, rows, sketch, with_strips,
}

with test_tabs

// The columns that are marked in a sketch, counted from 1.
fn marks(tab: BrowserTab, number: Int) -> List<Int> {
  [1, 2, 3, 4, 5, 6, 7].filter(at => tab.count(css("#sketch-{number} .marked:nth-child({at})")) > 0)
}

fn verdicts(tab: BrowserTab) -> List<Text> { tab.texts(css("#sketchbook .verdict")) }

test "a ring is sketched or refused with the reason, and costs no clay or stars" {
  set_time_limit(120s)
  tab = with_strips([("king", 3)])
  tab.click("Sketch this ring")
  expect tab.is_visible("A ring with a gap or a clash can't be sketched.")
  sketch(tab, "kgdgggg")
  expect tab.is_visible("This ring doesn't have the seal's exact cast, so it can't be sketched.")
  expect rows(tab) == ["", "", "", ""]

  sketch(tab, "kgdgcdg")
  tab.press_in(css("#strip-0"), "right")
  pencil_from(tab, 4, "gcdg")
  tab.click("Sketch this ring")
  expect drawn(tab, "#ring") == "kgdgcdg" and rows(tab) == ["gdgcdgk", "", "", ""]
  expect tab.is_visible("You already have this parade, as sketch 1.")
  tab.press_in(css("#strip-0"), "left")

  for letters in ["kgdcdgg", "kgdcgdg", "kgdcggd", "kgddcgg"] { sketch(tab, letters) }
  expect tab.is_visible("The notebook holds only four sketches. Rub one out first.")
  expect rows(tab) == ["gdgcdgk", "gdcdggk", "gdcgdgk", "gdcggdk"]
  tab.click("Rub out sketch 2")
  tab.click("Sketch this ring")
  expect rows(tab) == ["gdgcdgk", "gddcggk", "gdcgdgk", "gdcggdk"]
  expect tab.texts(css("#clay")) == ["11 of 14 left"] and tab.count(css(".missed")) == 0
}

test "the keys sketch a ring and rub it out, and a screen reader gets its figures" {
  tab = with_strips([("king", 3)])
  pencil_from(tab, 3, "gcdg")
  tab.press_in("Sketch this ring", "enter")
  expect tab.name_of(css("#sketch-1 .figures")) == "goat, drummer, goat, crane, drummer, goat, king"
  tab.press_in("Rub out sketch 1", "enter")
  expect rows(tab) == ["", "", "", ""] and tab.is_focused("Sketch this ring")
}

test "a double click rubs out one sketch" {
  tab = with_strips([("king", 3)])
  for letters in ["kgdgcdg", "kgdcdgg"] { sketch(tab, letters) }
  tab.double_click("Rub out sketch 1")
  expect rows(tab) == ["", "gdcdggk", "", ""]
}

test "two tabs sketch in one notebook" {
  one = with_strips([("king", 3)])
  other = open_tab("/")
  pencil_from(one, 3, "gcdg")
  for tab in [one, other] { tab.click("Sketch this ring") }
  expect other.is_visible("You already have this parade, as sketch 1.")
  sketch(other, "kgdcdgg")
  expect rows(one) == ["gdgcdgk", "gdcdggk", "", ""] and rows(other) == rows(one)
}

test "a game that was saved before there were sketches opens with none" {
  saved = `{"entries":[{"label":{"exhibit":"limestone","number":1},"played":{"seal":{"parade":`
    + `["drummer","goat","king","goat","drummer","goat","crane"],"tie_breaks":[4,5,3,1,2,6,0],`
    + `"lump":14,"longest":3,"impressions":[{"start":2,"strip":{"figures":["king","goat",`
    + `"drummer"],"round":0}}]},"starts":[[0,6]],"pencil":[[2,"crane"]],"wrong_answers":[],`
    + `"was_hinted":false,"outcome":"playing"}}],"best_stars":[["limestone",0]]}`
  tab = open_with_json(saved)
  expect drawn(tab, "#ring") == "gdc...k" and rows(tab) == ["", "", "", ""]
  sketch(tab, "kgdcdgg")
  tab.reload()
  expect rows(tab) == ["gdcdggk", "", "", ""]
}

test "twin strips of one round strike out a sketch that has their run once" {
  tab = with_strips([("king", 3), ("drummer", 2)])
  for letters in ["kgdcdgg", "kgdgdgc"] { sketch(tab, letters) }
  expect verdicts(tab) == ["Sketch 1 stands", "Sketch 2 stands"]

  // The third drummer strip begins a new round, so it needs no third drummer.
  for _ in 0..2 {
    make_strip(tab, "drummer", 2)
    expect verdicts(tab) == ["Sketch 1 struck out by strip C", "Sketch 2 stands"]
    expect tab.count(css("#sketch-1.struck")) == 1 and tab.count(css(".struck")) == 1
  }
}

test "a sketch that's rolled out in vain is struck out as tried" {
  tab = with_strips([("king", 3), ("goat", 3)])
  sketch(tab, "kgdgcgd")
  expect tab.is_visible("Put on the wheel: sketch 1")
  tab.click("Roll out the parade")
  expect not tab.is_visible("Put on the wheel: sketch 1")
  expect verdicts(tab) == ["Sketch 1 struck out, as you've tried it"]
  expect rows(tab) == ["gdgcgdk", "", "", ""] and tab.texts(css("#fitting")) == ["7"]
}

test "a ring that a strip in the tray rules out is struck out at once" {
  tab = with_strips([("king", 3), ("goat", 3), ("crane", 3)])
  sketch(tab, "kgdcggd")
  expect verdicts(tab) == ["Sketch 1 struck out by strip B"]
}

test "standing sketches are turned to the first of them, and marked where they differ" {
  tab = with_strips([("king", 3)])
  sketch(tab, "kgdcgdg")
  expect tab.count(css(".marked, #legend")) == 0
  for letters in ["gcdg", "gcgd"] {
    tab.press_in(css("#strip-0"), "right")
    pencil_from(tab, 4, letters)
    tab.click("Sketch this ring")
    tab.press_in(css("#strip-0"), "left")
  }

  // The third agrees best when its king isn't under the others'.
  expect rows(tab) == ["gdcgdgk", "gdgcdgk", "gdkgdgc", ""]
  expect marks(tab, 1) == [] and marks(tab, 2) == [3, 4] and marks(tab, 3) == [3, 7]
  expect tab.name_of(css("#sketch-2 .figures"))
    == "goat, drummer, goat (differs), crane (differs), drummer, goat, king"

  // Once the first has been tried, the second is drawn as it was sketched.
  pencil_from(tab, 3, "cgdg")
  tab.click("Roll out the parade")
  expect rows(tab) == ["gdcgdgk", "kgdgcdg", "kgdgcgd", ""]
  expect marks(tab, 1) == [] and marks(tab, 2) == [] and marks(tab, 3) == [6, 7]
  expect tab.texts(css("#legend")) == ["A boxed figure differs from sketch 2."]
}

test "a sketch goes back on the wheel, sends a strip that disagrees to the tray, and can win" {
  tab = with_strips([("king", 3), ("goat", 3)])
  sketch(tab, "kgdgcdg")
  tab.press_in("Strip B: goat, drummer, goat", "enter")
  tab.press("right")
  pencil_in(tab, 3, "crane")
  tab.click("Sketch this ring")
  expect drawn(tab, "#ring") == "gdcgdgk" and rows(tab) == ["gdgcdgk", "gdcgdgk", "", ""]

  tab.press_in("Put on the wheel: sketch 1", "enter")
  expect drawn(tab, "#ring") == "gdgcdgk"
  expect drawn(tab, "#strip-0") == "kgd" and drawn(tab, "#tray .flat") == "gdg"
  tab.click("Roll out the parade")
  expect tab.count(css(".earned")) == 3
}

test "a sketch goes back as it was sketched, and not as it's turned in the notebook" {
  tab = with_strips([("king", 3)])
  sketch(tab, "kgdgcdg")
  tab.press_in(css("#strip-0"), "right")
  pencil_from(tab, 4, "gcgd")
  tab.click("Sketch this ring")
  tab.click("Put on the wheel: sketch 1")
  expect drawn(tab, "#ring") == "gdgcdgk" and drawn(tab, "#tray .flat") == "kgd"
  tab.click("Put on the wheel: sketch 2")
  expect drawn(tab, "#ring") == "kgdgcgd" and rows(tab) == ["gdgcdgk", "gdgcgdk", "", ""]
}

fn forecast_for(tab: BrowserTab, first: Str, length: Int) -> Text {
  tab.click("Start from a {first}")
  tab.click("{length} figures")
  tab.texts(css("#sketch-forecast")).join("")
}

test "the forecast says which press tells two sketches apart, until one is left" {
  tab = with_strips([("king", 3), ("goat", 3)])
  sketch(tab, "kgdgcdg")
  expect forecast_for(tab, "crane", 2) == ""
  sketch(tab, "kgdgcgd")
  expect verdicts(tab) == ["Sketch 1 stands", "Sketch 2 stands"]
  expect marks(tab, 1) == [] and marks(tab, 2) == [5, 6]
  for (first, length, word) in [
    ("king", 3, "can't"), ("goat", 2, "may"), ("goat", 3, "will"), ("crane", 2, "will"),
  ] {
    expect forecast_for(tab, first, length) == "This press {word} tell your sketches apart."
  }

  make_strip(tab, "crane", 2)
  for _ in 0..2 {
    expect verdicts(tab) == ["Sketch 1 stands", "Sketch 2 struck out by strip C"]
    expect rows(tab) == ["gdgcdgk", "gdgcgdk", "", ""] and forecast_for(tab, "goat", 3) == ""
    expect tab.texts(css("#clay, #fitting")) == ["6 of 14 left", "2"]
    tab.reload()
  }

  tab.visit("/?seal=limestone-2")
  expect rows(tab) == ["", "", "", ""]
}

test "the forecast is for the length that's left, and ends with the clay" {
  tab = with_strips([("king", 3), ("king", 3), ("king", 3)])

  // After the crane, these agree for one figure and differ at the next.
  for letters in ["kgdcgdg", "kgdcggd"] { sketch(tab, letters) }
  make_strip(tab, "king", 3)
  tab.click("Start from a crane")
  expect tab.texts(css("#sketch-forecast")) == ["This press can't tell your sketches apart."]
  make_strip(tab, "king", 2)
  expect verdicts(tab) == ["Sketch 1 stands", "Sketch 2 stands"]
  expect tab.texts(css("#sketch-forecast")).join("") == ""
}

test "four sketches of the largest seal are legible and in line, on a laptop and a phone" {
  set_time_limit(120s)
  (width, height) = each((1366, 650), (1280, 800), (390, 800))
  tab = open_with(lapis_with_sketches("kkkkg"))
  tab.resize(width, height)
  expect not tab.overflows_horizontally(css("html"))

  figures = tab.bounding_boxes(css("#sketchbook .portrait"))
  expect figures.size == 4 * 18
  for at, figure in figures {
    expect figure.width >= 19.0 and figure.x == figures[at % 18].x
    if at % 18 > 0 {
      expect figure.x + 0.1 >= figures[at - 1].x + figures[at - 1].width
    }
  }

  for selector in [
    "#sketchbook :is(h3, button, p, .figures), #tally, .evidence",
    ".panel, .placard, #wheel, .tools",
  ] {
    parts = tab.bounding_boxes(css(selector))
    for at, part in parts { expect not parts[..at].any(other => other.overlaps(part)) }
  }
}

test "a laptop still shows a new strip when there are sketches and a forecast" {
  set_time_limit(120s)
  (width, height) = each((1366, 650), (1280, 800))
  tab = open_with(lapis_with_sketches("kk"))
  tab.set_frame_rate(10)
  tab.resize(width, height)
  make_strip(tab, "king", 6)
  expect tab.has_text(css("#sketch-forecast"), "This press")
  for part in ["#loose-2", ".order .primary", "#sketch-forecast", "#wheel"] {
    expect is_in_view(tab, css(part), width, height)
  }
}

test "a finger sketches a ring, puts it back and rubs it out" {
  tab = open_on_touch_screen(390, 800)
  make_strip(tab, "king", 3)
  pencil_from(tab, 3, "gcdg")
  tab.tap("Sketch this ring")
  pencil_in(tab, 3, "king")
  tab.tap("Put on the wheel: sketch 1")
  expect drawn(tab, "#ring") == "gdgcdgk"
  tab.tap("Rub out sketch 1")
  expect rows(tab) == ["", "", "", ""]
}
