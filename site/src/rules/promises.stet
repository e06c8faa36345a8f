// All that's promised of each move, which takes a game that isn't over from `was` to `now`.
// `Game.play` is proved to keep these. Each begins with the only fields that the move may change.
part of game

spec fn keeps_promise(was: Game, now: Game, move: Move) -> Bool {
  match move {
    :press(first, length) => press_promise(was, now, first, length)
    :lay(index, start) => if 0 <= index < was.seal.impressions.size {
      sets_one_strip(was, now, index, start.floor_mod(was.seal.parade.size))
    } else {
      identical(now, was)
    }
    :lift(index) => sets_one_strip(was, now, index, none)
    :pencil(place, figure) => if 0 <= place < was.seal.parade.size {
      sets_one_mark(was, now, place, figure)
    } else {
      identical(now, was)
    }
    :erase(place) => sets_one_mark(was, now, place, none)
    :sketch => if was.admission() is :numbered(number) {
      sets_one_sketch(was, now, number, was.answer())
    } else {
      identical(now, was)
    }
    :rub_out(number) => sets_one_sketch(was, now, number, none)
    :put_back(number) => put_back_promise(was, now, number)
    :undo(changed) => undo_promise(was, now, changed)
    :take_hint => hint_promise(was, now)
    :roll_out => roll_out_promise(was, now)
    :give_up => identical(now, Game { ..was, outcome: :given_up })
  }
}

// In these three, none means that the strip is in the tray, or that the mark or sketch is gone.
spec fn sets_one_strip(was: Game, now: Game, index: Int, start: Int?) -> Bool {
  identical(now, Game { ..was, starts: now.starts })
    and now.starts.get(index) == start
    and every other: Int { other == index or same_strip(was, now, other) }
}

spec fn sets_one_mark(was: Game, now: Game, place: Int, figure: Figure?) -> Bool {
  identical(now, Game { ..was, pencil: now.pencil })
    and now.pencil.get(place) == figure
    and every other: Int { other == place or same_mark(was, now, other) }
}

spec fn sets_one_sketch(was: Game, now: Game, number: Int, sketch: List<Figure>?) -> Bool {
  identical(now, Game { ..was, sketches: now.sketches })
    and now.sketches.get(number) == sketch
    and every other: Int { other == number or same_sketch(was, now, other) }
}

// A game's first strip is laid for the player, and a press lays no other.
spec fn press_promise(was: Game, now: Game, first: Figure, length: Int) -> Bool {
  is_first = was.seal.impressions.size == 0 and now.seal.impressions.size == 1
  identical(now, Game { ..was, seal: now.seal, starts: now.starts })
    and is_fair_press(was.seal, now.seal, first, length)
    and every index: Int {
      if is_first and index == 0 { now.starts.has(index) } else { same_strip(was, now, index) }
    }
}

// A standing sketch is penciled into every place, and just the strips that disagree with it are
// lifted. The ring then reads as the sketch.
spec fn put_back_promise(was: Game, now: Game, number: Int) -> Bool {
  if not was.stands(number) { return identical(now, was) }
  sketch = was.sketches.get(number) else return false
  identical(now, Game { ..was, starts: now.starts, pencil: now.pencil })
    and (every place, figure in sketch { now.pencil.get(place) == figure })
    and (every index: Int {
      if is_displaced(was, index, sketch) {
        not now.starts.has(index)
      } else {
        same_strip(was, now, index)
      }
    })
    and now.spells(sketch)
}

// The strip at `index` disagrees with the sketch where it lies.
spec fn is_displaced(played: Game, index: Int, sketch: [Figure]) -> Bool {
  sketch.size > 0
    and played.seal.impressions.get(index) is some(made)
    and played.starts.get(index) is some(start)
    and any step, figure in made.strip.figures {
      sketch[(start + step).floor_mod(sketch.size)] != figure
    }
}

// undoing.stet goes on to prove what this does with the changes of a real move.
spec fn undo_promise(was: Game, now: Game, changed: Changes) -> Bool {
  if not was.can_undo(changed) { return identical(now, was) }
  identical(now, Game { ..was, starts: now.starts, pencil: now.pencil, sketches: now.sketches })
    and is_reverted(was.starts, now.starts, changed.starts)
    and is_reverted(was.pencil, now.pencil, changed.pencil)
    and is_reverted(was.sketches, now.sketches, changed.sketches)
}

spec fn is_reverted<T: Equal>(
  was: Map<Int, T>,
  now: Map<Int, T>,
  changed: Map<Int, Change<T>>,
) -> Bool {
  every key: Int {
    now.get(key) == if changed.get(key) is some(change) { change.was } else { was.get(key) }
  }
}

// A hint always counts, moves just the strip that it names, and never spoils a ring that would win.
// hints.stet goes on to prove that it spoils no ring that's right so far.
spec fn hint_promise(was: Game, now: Game) -> Bool {
  identical(now, Game { ..was, starts: now.starts, was_hinted: true })
    and (every index: Int {
      match was.hint() {
        :slide(slide) if slide.index == index => now.starts.get(index) == slide.start
        else => same_strip(was, now, index)
      }
    })
    and if was.answer() is some(answer) and ring.is_recut(answer, was.seal.parade) {
      now.spells(answer)
    }
}

// Rolling out wins with any rotation of the parade, and any other full ring is a wrong try.
spec fn roll_out_promise(was: Game, now: Game) -> Bool {
  parade = was.seal.parade
  identical(now, Game { ..was, outcome: now.outcome, wrong_answers: now.wrong_answers })
    // This goes by where the player laid each strip and what they penciled in, and not by `answer`.
    and (now.outcome is :won(_))
      == (any cut in 0..parade.size { was.spells(parade[cut..] + parade[..cut]) })
    and match was.answer() {
      none => identical(now, was)
      some(right) if ring.is_recut(right, parade) =>
        now.outcome == :won(right) and was.spells(right) and now.wrong_answers == was.wrong_answers
      some(tried) => now.outcome == :playing
        and (any wrong in now.wrong_answers { ring.is_recut(tried, wrong) })
        and every earlier in was.wrong_answers { now.wrong_answers.has(earlier) }
    }
}
