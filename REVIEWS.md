# Reviews

## 2027-01-08, after Undo (1f5ce88)

One small bug, in hints. None in the spec's own rules, in sketches or in Undo.

### The bug: a hint spoils a ring that was right as far as it went

It takes a wrong pencil mark that a strip has since covered. On a fresh limestone-1, with K for king, G goat, D drummer and C crane:

1. Pencil a crane into place 1.
2. Press drummer 2. Strip A, DG, lands on places 7 and 1, and covers the crane.
3. Press king 3. Strip B, KGD, goes to the tray.
4. Pencil K, G and D into places 2 to 4. From place 1 the ring reads `GKGD··D`, which is right: a goat and a crane in its gaps would win.
5. Click Hint.

**The right answer** is a ring that's still right, as with B on places 2 to 4. README.md says of a hint, "If the strips and pencil marks were all right as far as they went, they still are." The covered crane can't be seen, and isn't part of the answer: the pencil's dialog says that a strip "takes its place".

**What the page did.** It took the star, said "The curator slides strip B into place", and laid B on places 5 to 7. The ring became `GKGDKGD`, with the warning "The ring has 2 kings, but the seal has only 1." A second hint blamed a pencil mark. Without step 1, the same ring gets a hint that keeps it right.

### For the owner to decide

I saw each of these. README.md allows them, or doesn't say.

- **One damaged game empties the whole save, and the page says nothing.** With one strip of limestone-1 edited in storage, an intact lapis-1 opened as a new game. I found no way for the page to write such a save.
- **On a phone, Undo can move from under the finger.** At 390x800 on lapis-5, press king, goat, drummer and goat 6, and tap B, C and D onto the wheel. Scroll so that Undo is near the bottom of the screen. The second undo adds a row to the tray, Undo drops 60 pixels, and a third tap in the same spot misses it.
- **An undo can seem to do nothing.** Press king 3, pencil in the rest, sketch it, and at once click "Put on the wheel". Neither that nor its undo changes anything in view, since only the marks under strip A change.
- **A mistyped link opens another game without saying so.** `?seal=Lapis-3` and `?seal=lapis-10000` open the game that was played last.

### What I tried

All of it was on the built page in Chromium.

- **Random play against a separate model,** for 46 games and 3,200 steps with 3,000 undos, reloads and hints. It compared the presses, clay, ring, sketches, forecasts, stars and other saved games, and the count on the three smallest seals. They always agreed.
- **Undo:** after drags by mouse and touch, in the middle of a drag, with the key held, with Caps Lock, on Russian, Greek and German keyboards, from a button that had just been disabled, and in each dialog.
- **Twice, and elsewhere:** double clicks, two tabs on one game, giving up in one of them, Back while "Give up" was asking, full storage, and old and damaged saves.
- **The largest input:** 20 strips on lapis, a count of "?", 750 links to the larger seals, and windows from 320 to 1920 pixels wide. No click or link that I timed took 0.1 s, and nothing scrolled sideways.

## 2027-01-08, a second look at the same code (671c681)

One new small bug, which shows only with a high-contrast theme. None in the spec's own rules. The hint bug above is still there.

### The bug: in high contrast, the seals show stars that weren't earned

1. Turn on forced colors, as a Windows contrast theme does. I used Chromium's emulation of `forced-colors: active`, both light and dark.
2. On a fresh limestone-1, press king 3, and pencil goat, crane, drummer and goat into places 3 to 6. Click Hint, and roll it out, for two stars.
3. Open `?seal=serpentine-1`, and look at the six tabs.

**The right answer** is two stars on Limestone and none on the others. That's what is saved.

**What the page did.** Limestone and the four seals that had never been opened each showed ★★★, solid and all in one color. So every seal but the open one looks fully won, even on a first visit. With the dark theme, the open seal's name is also black on dark brown, and the goat is nearly black on black on the bench, in the tally and in sketches.

### For the owner to decide

I saw each of these. README.md allows them, or doesn't say.

- **A hint can cost a star and name the one press that doesn't help.** On limestone-1, press crane 2, drummer 3 and king 2, which leaves a count of 2. The third hint says to start from a goat. Goat 3 leaves the count at 2, and goes over par. King 3, drummer 3 and crane 3 each make it 1.
- **A "new carving" can be a parade that the player has already seen.** Limestone's first 1,000 links have 59 parades between them, and no. 7 is no. 1's again. Give up on no. 52 and click "New carving of this seal", and no. 53's answer is the parade that was just shown.
- **On a phone, a finger can move the strip next to the one that it's on.** At 390x800 on lapis-1, press goat, drummer, drummer, goat, king and goat 6, and take five hints. A touch 24 pixels wide, centered on C's second figure, drags F. On other crowded wheels, under 1 in 100 such touches took a neighbor. Undo puts it back.
- **A drop goes by where the wheel was before a scroll.** At 760x700, drag a strip out of the tray, scroll until the wheel is under the pointer, and let go without moving the mouse. The strip goes back to the tray.
- **The Hint button's tooltip can cover the hint.** At 1366x650 on chalcedony-1, press king 5, scroll just far enough to see Hint, hover and click. "Costs a star" lies over the curator's words.
- **Large text on a narrow window scrolls sideways.** At 390 pixels with a default font of 24, the "How to play" button is off the edge.

### What I tried

All of it was on the built page in Chromium, with touch and themes emulated.

- **The count on the three largest seals,** against a separate solver, after each press of 1,600 random games that were loaded as saves. It agreed on all 13,900 counts that the solver finished, and was never "?". The solver gave up on 58.
- **Links:** 9,000 carvings across the six seals, of which the slowest opened in a third of a second on a busy machine. Also broken escapes, huge and repeated numbers, and the carving after no. 9999.
- **Saving:** coming Back to a cached page, and waking a frozen tab, after play in another tab. Also storage that's blocked, that's cleared in mid-game, and that fills and then has room again. Nothing was lost but what was cleared or couldn't be saved.
- **Hands:** 240 drags round crowded wheels of every size, by mouse and touch. One took a neighbor, as above. Also two fingers at once, a double tap on a pencil choice that lies over "Roll out the parade", Enter held on "Give up", and a whole game by keys alone.
- **Looks:** the roll-out and the march, a phone on its side, large fonts, and the names that a screen reader is given.
