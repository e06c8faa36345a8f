@import "stet/look";

@palette { color: #e9b44c; gray: warm }

/* The page is a dim gallery, with a lamp over the wheel. */
:root {
  --font-heading: "Iowan Old Style", "Palatino Linotype", Palatino, Georgia, "Liberation Serif", serif;
  --radius: 10px;
  --clay: #e2b183;
  --clay-edge: #9d6238;
  --shell: #f7eedb;
  --gold: #f0be55;
  --alarm: #ff8570;
  --focus-blue: #8fd3ff;
  --night: #17120f;
  --panel: #241c17;
  --rule: #45362b;
  --faint: #bba891;
}

body {
  min-height: 100dvh;
  background: radial-gradient(ellipse 65% 70% at 54% 52%, #382a1f, var(--night)) var(--night);
}

h1, h2, h3 { margin: 0; font-family: var(--font-heading); font-weight: 500; letter-spacing: 0; color: var(--shell); }
p { margin: 0; }

[data-stone="limestone"] { --stone: #a69d88; }
[data-stone="serpentine"] { --stone: #47805a; }
[data-stone="hematite"] { --stone: #5b5d6b; }
[data-stone="carnelian"] { --stone: #c4482a; }
[data-stone="chalcedony"] { --stone: #7c9cba; }
[data-stone="lapis"] { --stone: #2f4fb5; }

.panel {
  display: grid;
  gap: 0.75rem;
  align-content: start;
  padding: 0.9rem 1rem 1rem;
  border: 1px solid var(--rule);
  border-radius: 14px;
  background: var(--panel);
}

.caption {
  font: 600 0.72rem/1.3 var(--font-sans);
  letter-spacing: 0.1em;
  text-transform: uppercase;
  color: var(--faint);
}

.aside { font-size: 0.85rem; line-height: 1.4; color: var(--faint); }

/* A button that shows a figure. */
.figure-tile {
  flex: 1;
  display: grid;
  justify-items: center;
  gap: 0;
  min-width: 0;
  padding: 0.3rem 0.15rem 0.15rem;
  border-radius: 9px;
  background: #cfac86;
  color: #2a1d17;
  font-size: 0.8rem;
  font-weight: 600;
  text-align: center;
  transition: background 0.15s;
}
.figure-tile svg { height: 2.9rem; }
.figure-tile:hover:enabled { background: var(--clay); }
.figure-tile[aria-pressed="true"]:enabled { background: var(--shell); box-shadow: 0 0 0 2px var(--panel), 0 0 0 4px var(--gold); }
.figure-tile:focus-visible { outline-color: var(--focus-blue); }
