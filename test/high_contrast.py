#!/usr/bin/env python3
"""Checks what can be seen with forced colors. A page test can't turn them on, or read pixels."""
import sys

from browser import SETTLE, open_page

# Compares pictures with and without some elements. For each, `clear` is the share of its pixels
# that have a contrast of 3 to 1 with what's behind them, and `solid` says if its middle one has.
MEASURE = """((shown, hidden, selector) => {
  const light = ({ data, width }, x, y) => [0.2126, 0.7152, 0.0722].reduce(
    (sum, weight, color) => sum + weight * (data[4 * (y * width + x) + color] / 255) ** 2.2, 0.05);
  const contrast = (x, y) => Math.exp(Math.abs(Math.log(light(shown, x, y) / light(hidden, x, y))));
  return [...document.querySelectorAll(selector)].map(element => {
    const box = element.getBoundingClientRect(), zoom = devicePixelRatio, ink = [];
    for (let y = Math.ceil(box.top * zoom); y < box.bottom * zoom; y++)
      for (let x = Math.ceil(box.left * zoom); x < box.right * zoom; x++)
        if (contrast(x, y) > 1.1) ink.push([x, y]);
    const middle = [0, 1].map(axis => Math.round(ink.reduce((sum, at) => sum + at[axis], 0) / ink.length));
    return {
      name: element.dataset.figure ?? element.textContent,
      clear: ink.filter(at => contrast(...at) >= 3).length / (ink.length || 1),
      solid: contrast(...middle) >= 3,
    };
  });
})"""

# The rest are soft edges, and a figure's pale trimmings.
LEAST_CLEAR = 0.4

# Every figure that's drawn, but for those on the stone itself, which only repeat others.
FIGURES = ".carving:not(.engraving *)"

faults = []


def look_at(tab, selector):
    """Measures each match in both themes, and yields the theme with its measures."""
    for theme in ["light", "dark"]:
        media = {"forced-colors": "active", "prefers-color-scheme": theme}
        tab.call("Emulation.setEmulatedMedia", features=[dict(name=n, value=v) for n, v in media.items()])
        pictures = []
        for visibility in ["hidden", ""]:
            tab.run(f"document.querySelectorAll({selector!r}).forEach(e => e.style.visibility = {visibility!r})")
            tab.run(SETTLE)
            pictures.insert(0, tab.call("Page.captureScreenshot", optimizeForSpeed=True)["data"])
        measures = tab.run_on_pixels(MEASURE, pictures, selector)
        assert measures, f"nothing matches {selector}"
        yield theme, measures


def expect_clear(tab, selector, solid=None):
    """Each match stands out. `solid` has an x for each that's filled in, and an o for each that's hollow."""
    for theme, measures in look_at(tab, selector):
        faint = sorted({each["name"] for each in measures if each["clear"] < LEAST_CLEAR})
        if faint:
            faults.append(f"{theme}: hard to see in {selector}: {faint}")
        seen = "".join("x" if each["solid"] else "o" for each in measures)
        if solid not in [None, seen]:
            faults.append(f"{theme}: {selector} looks like {seen}, and not {solid}")


with open_page() as tab:
    tab.call("Emulation.setDeviceMetricsOverride", width=1280, height=1000, deviceScaleFactor=2, mobile=False)
    tab.press_strip(".strip")
    tab.pencil_from(3, ["goat", "crane", "drummer", "goat"])
    tab.click("#sketch-ring")
    tab.wait_for("#sketch-1")
    expect_clear(tab, ".pellet", solid="x" * 11 + "o" * 3)
    expect_clear(tab, f"{FIGURES}, .stone-name")
    tab.click(".place:nth-of-type(4)")
    tab.wait_for(".choices")
    expect_clear(tab, f"dialog {FIGURES}")
    tab.click("dialog footer > :last-child")

    # With a hint, the win earns two stars.
    tab.click(".help > :first-child")
    tab.click(".tools .primary")
    tab.wait_for("#finale")
    expect_clear(tab, ".stars > *", solid="xxo" + "ooo" * 5)

    # Each other seal is opened in turn, and gets one strip.
    for number, (left, spent) in enumerate([(14, 4), (19, 4), (22, 5), (27, 5), (35, 6)], 2):
        tab.click(f"[role=tab]:nth-child({number})")
        tab.wait_for(".inscription")
        tab.press_strip(".strip")
        expect_clear(tab, f"{FIGURES}, .stone-name")
        expect_clear(tab, ".stars > *, .pellet", solid="xxo" + "ooo" * 5 + "x" * left + "o" * spent)

if faults:
    sys.exit("\n".join(faults))
