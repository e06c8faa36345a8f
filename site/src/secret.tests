// Plays the same game on seals that hide different parades, and compares what the page draws.
import json
import test_tabs { BrowserTab, css, wait }
import ./player { drawn, make_strip, open_with_json, pencil_from }
import ./rules/figures { Figure }
import ./rules/seal { Seal }
import ./rules/spelling { spelled }

with test_tabs

// Opens the first seal, with this parade carved on it in place of its own.
fn open_carved_with(parade: Str, tie_breaks: [Int]) -> BrowserTab {
  carving = json.encode(Seal(spelled(parade), tie_breaks, 14, 3))
  saved = `{"entries":[{"label":{"exhibit":"limestone"},"played":{"seal":` + carving + `}}]}`
  open_with_json(saved, browser: parade)
}

const attributes: List<Text> = [
  "id", "class", "style", "title", "disabled", "tabindex", "role", "aria-label", "aria-pressed",
  "aria-valuenow", "aria-valuetext", "data-figure", "data-tip", "transform", "d", "x", "y",
]

// A line for each element and its attributes, whether or not it shows. It stops at a figure's
// drawing, which `data-figure` names.
fn outline(tab: BrowserTab, path: Str) -> List<Text> {
  values =
    attributes.filter_map(name => tab.attribute(css(path), name).map(value => "{name}={value}"))
  var lines: List<Text> = ["{path}: {values.join(" ")}"]
  if values.has("class=carving") { return lines }
  for child in 1..=tab.count(css("{path} > *")) {
    lines.append(outline(tab, "{path} > :nth-child({child})"))
  }

  lines
}

// Takes a step in both tabs, and compares their words and what they draw.
fn in_step(one: BrowserTab, other: BrowserTab, act: fn(BrowserTab)) {
  act(one)
  act(other)
  expect one.screen() == other.screen() and one.title() == other.title()
  for selector in ["*"] + Figure.all.map(figure => "[data-figure={figure.name}]") {
    expect one.count(css(selector)) == other.count(css(selector))
  }
}

test "two parades that give the same strips look the same until the game ends" {
  set_time_limit(10m)

  // These differ at every place, and no strip starts from the same place on both.
  one = open_carved_with("kgdgcdg", [0, 1, 2, 3, 4, 5, 6])
  other = open_carved_with("gdcdggk", [0, 6, 5, 4, 3, 2, 1])

  in_step(one, other, _ => {})
  in_step(one, other, tab => tab.click("Press for 3 clay"))
  in_step(one, other, _ => wait(250ms))
  wait(2s)
  in_step(one, other, tab => make_strip(tab, "crane", 3))
  in_step(one, other, tab => make_strip(tab, "goat", 2))
  in_step(one, other, tab => tab.press_in("Strip B: crane, drummer, goat", "enter"))
  in_step(one, other, tab => tab.click("Slide counterclockwise"))
  expect one.count(css(".clash")) == 1
  in_step(one, other, tab => tab.click("Return to the tray"))

  // This ring is right on just one of the seals, so it's where a page is likeliest to tell. An
  // outline takes too long to compare at every step.
  in_step(one, other, tab => pencil_from(tab, 3, "gcdg"))
  expect drawn(one, "#ring") == "gdgcdgk"

  // The first sketch is right on one seal, and the second on the other.
  in_step(one, other, tab => tab.click("Sketch this ring"))
  in_step(one, other, tab => pencil_from(tab, 3, "cdgg"))
  in_step(one, other, tab => tab.click("Sketch this ring"))
  for label in ["Put on the wheel: sketch 1", "Undo", "Put on the wheel: sketch 1"] {
    in_step(one, other, tab => tab.click(label))
  }

  expect drawn(one, "#ring") == "gdgcdgk" and one.has_text(css("#sketch-forecast"), "This press")
  expect outline(one, "main") == outline(other, "main")

  in_step(one, other, tab => pencil_from(tab, 3, "ggcd"))
  in_step(one, other, tab => tab.click("Sketch this ring"))
  in_step(one, other, tab => tab.click("Roll out the parade"))
  expect one.has_text(css("#advice"), "That isn't the parade")
  in_step(one, other, tab => tab.click("Place 3: goat, penciled in"))
  for label in ["Cancel", "Copy a link to this seal", "Give up"] {
    in_step(one, other, tab => tab.click(label))
  }

  for tab in [one, other] {
    expect (tab.copied() else "").cut('?').1 == "seal=limestone-1"
    tab.click("Show me")
  }

  expect [one, other].map(tab => drawn(tab, "#whole-parade .flat")) == ["kgdgcdg", "gdcdggk"]
}
