# Reviews

## 2027-01-08, after Undo (1f5ce88)

One small bug, in hints. None in the spec's own rules, in sketches or in Undo.

### The bug: a hint spoils a ring that was right as far as it went

It takes a wrong pencil mark that a strip has since covered. On a fresh limestone-1, with K for king, G goat, D drummer and C crane:

1. Pencil a crane into place 1.
2. Press drummer 2. Strip A, DG, lands on places 7 and 1, and covers the crane.
3. Press king 3. Strip B, KGD, goes to the tray.
4. Pencil K, G and D into places 2 to 4. From place 1 the ring reads `GKGD··D`, which is right: a goat and a crane in its gaps would win.
5. Click Hint.

**The right answer** is a ring that's still right, as with B on places 2 to 4. README.md says of a hint, "If the strips and pencil marks were all right as far as they went, they still are." The covered crane can't be seen, and isn't part of the answer: the pencil's dialog says that a strip "takes its place".

**What the page did.** It took the star, said "The curator slides strip B into place", and laid B on places 5 to 7. The ring became `GKGDKGD`, with the warning "The ring has 2 kings, but the seal has only 1." A second hint blamed a pencil mark. Without step 1, the same ring gets a hint that keeps it right.

### For the owner to decide

I saw each of these. README.md allows them, or doesn't say.

- **One damaged game empties the whole save, and the page says nothing.** With one strip of limestone-1 edited in storage, an intact lapis-1 opened as a new game. I found no way for the page to write such a save.
- **On a phone, Undo can move from under the finger.** At 390x800 on lapis-5, press king, goat, drummer and goat 6, and tap B, C and D onto the wheel. Scroll so that Undo is near the bottom of the screen. The second undo adds a row to the tray, Undo drops 60 pixels, and a third tap in the same spot misses it.
- **An undo can seem to do nothing.** Press king 3, pencil in the rest, sketch it, and at once click "Put on the wheel". Neither that nor its undo changes anything in view, since only the marks under strip A change.
- **A mistyped link opens another game without saying so.** `?seal=Lapis-3` and `?seal=lapis-10000` open the game that was played last.

### What I tried

All of it was on the built page in Chromium.

- **Random play against a separate model,** for 46 games and 3,200 steps with 3,000 undos, reloads and hints. It compared the presses, clay, ring, sketches, forecasts, stars and other saved games, and the count on the three smallest seals. They always agreed.
- **Undo:** after drags by mouse and touch, in the middle of a drag, with the key held, with Caps Lock, on Russian, Greek and German keyboards, from a button that had just been disabled, and in each dialog.
- **Twice, and elsewhere:** double clicks, two tabs on one game, giving up in one of them, Back while "Give up" was asking, full storage, and old and damaged saves.
- **The largest input:** 20 strips on lapis, a count of "?", 750 links to the larger seals, and windows from 320 to 1920 pixels wide. No click or link that I timed took 0.1 s, and nothing scrolled sideways.
