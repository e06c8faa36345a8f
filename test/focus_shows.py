#!/usr/bin/env python3
"""Checks that the keyboard's focus can be seen. A page test can't read the screen's pixels."""
import sys

from browser import SETTLE, open_page

# A ring round the smallest control has about 200 pixels.
LEAST_PIXELS = 100

COUNT_CHANGED_PIXELS = """(({ data: one }, { data: other }) => {
  let changed = 0;
  for (let at = 0; at < one.length; at += 4)
    changed += [0, 1, 2].some(color => Math.abs(one[at + color] - other[at + color]) > 60);
  return changed;
})"""


def focus_shows(tab, element):
    box = tab.run(f"{element}.getBoundingClientRect().toJSON()")
    clip = dict(x=box["x"] - 8, y=box["y"] - 8, width=box["width"] + 16, height=box["height"] + 16)
    pictures = []
    for step in ["focus({ focusVisible: true })", "blur()"]:
        tab.run(f"{element}.{step}; {SETTLE}")
        pictures.append(tab.call("Page.captureScreenshot", clip={**clip, "scale": 1})["data"])
    return tab.run_on_pixels(COUNT_CHANGED_PIXELS, pictures) >= LEAST_PIXELS


with open_page() as tab:
    # The first strip goes on the wheel, and the second in the tray.
    for made in [".strip", ".loose"]:
        tab.press_strip(made)

    # A sketch brings two more buttons.
    tab.pencil_from(3, ["goat", "crane", "drummer", "goat"])
    tab.click("#sketch-ring")
    tab.wait_for("#sketch-1")

    selector = "button:enabled:not([tabindex='-1']), [tabindex='0']"
    controls = f"[...document.querySelectorAll({selector!r})]"
    names = tab.run(f"{controls}.map(control => control.ariaLabel ?? control.textContent)")
    assert len(names) >= 24, names
    hidden = [name for at, name in enumerate(names) if not focus_shows(tab, f"{controls}[{at}]")]
    if hidden:
        sys.exit(f"The focus doesn't show on: {'; '.join(hidden)}")
