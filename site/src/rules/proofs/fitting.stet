// Why counting runs is enough to tell whether strips fit a parade. If the counts allow it, the
// strips can be given their places from the longest down, and none is ever left without one.
part of evidence

spec fn has_room(parade: [Figure], strips: [Strip]) -> Bool {
  every strip in strips {
    strips.count(other => other.round == strip.round and other.figures.starts_with(strip.figures))
      <= times_run(parade, strip.figures, parade.size)
  }
}

proof fn counting_is_enough(parade: [Figure], strips: [Strip]) {
  require parade.size > 0
  claim fits(parade, parade, strips) == has_room(parade, strips)

  prove every impressions: List<Impression> {
    every strip in strips {
      if impressions.map(made => made.strip) == strips and could_press(parade, impressions) {
        strips.count(
          other => other.round == strip.round and other.figures.starts_with(strip.figures)
        ) <= times_run(parade, strip.figures, parade.size)
      }
    }
  } by {
    twins_have_their_own_places(parade, impressions, strip.round, strip.figures, parade.size)
  }

  if has_room(parade, strips) {
    the_rest_find_places(parade, strips, strips.map(strip => Impression {
      start: parade.size,
      strip,
    }))
  }
}

// An impression that starts past the parade's end is still waiting. The others have places of their
// own, and none of them is shorter than one that's waiting.
spec fn is_partly_placed(parade: [Figure], impressions: [Impression]) -> Bool {
  every at, made in impressions {
    made.start >= parade.size
      or (has_run(parade, made.strip.figures, made.start)
        and every elsewhere, other in impressions {
          if other.start >= parade.size {
            other.strip.figures.size <= made.strip.figures.size
          } else {
            elsewhere == at or other.start != made.start or other.strip.round != made.strip.round
          }
        })
  }
}

spec fn is_free(impressions: [Impression], round: Int, place: Int) -> Bool {
  every made in impressions { made.start != place or made.strip.round != round }
}

// The index of a longest impression that's waiting, or -1 if none is.
spec fn longest_waiting(impressions: [Impression], size: Int) -> Int {
  claim -1 <= result < impressions.size and (result < 0 or impressions[result].start >= size)
  claim every made in impressions {
    made.start < size
      or (result >= 0 and made.strip.figures.size <= impressions[result].strip.figures.size)
  }

  last = impressions.last() else return -1
  earlier = longest_waiting(impressions[..impressions.size - 1], size)
  is_longer = earlier < 0 or last.strip.figures.size > impressions[earlier].strip.figures.size
  if last.start >= size and is_longer { impressions.size - 1 } else { earlier }
}

proof fn the_rest_find_places(parade: [Figure], strips: [Strip], impressions: List<Impression>) {
  require parade.size > 0, has_room(parade, strips)
  require impressions.map(made => made.strip) == strips, is_partly_placed(parade, impressions)
  decreases impressions.count(made => made.start >= parade.size)
  claim fits(parade, parade, strips)

  next = longest_waiting(impressions, parade.size)
  if next >= 0 {
    strip = impressions[next].strip
    a_waiting_twin_is_uncounted(impressions, next, parade.size)
    a_place_is_free(parade, impressions, strip.round, strip.figures, parade.size)
    prove every start in 0..parade.size {
      if has_run(parade, strip.figures, start) and is_free(impressions, strip.round, start) {
        fits(parade, parade, strips)
      }
    } by {
      placed = Impression { start, strip }
      count_with(impressions, next, placed, made => made.start >= parade.size)
      the_rest_find_places(parade, strips, impressions.with_item_at(next, placed))
    }
  } else {
    prove could_press(parade, impressions)
  }
}

proof fn a_waiting_twin_is_uncounted(impressions: [Impression], next: Int, end: Int) {
  require 0 <= next < impressions.size, impressions[next].start >= end

  spec strip = impressions[next].strip
  claim twins(impressions, strip.round, strip.figures, end)
    < impressions
      .map(made => made.strip)
      .count(other => other.round == strip.round and other.figures.starts_with(strip.figures))
}

// Each place of a run that isn't free holds a strip that's at least as long, and so begins with it.
proof fn a_place_is_free(
  parade: [Figure],
  impressions: [Impression],
  round: Int,
  run: [Figure],
  end: Int,
) {
  require 0 <= end <= parade.size
  require every made in impressions {
    made.start >= parade.size
      or (has_run(parade, made.strip.figures, made.start) and run.size <= made.strip.figures.size)
  }

  claim times_run(parade, run, end) <= twins(impressions, round, run, end) or any start in 0..end {
    has_run(parade, run, start) and is_free(impressions, round, start)
  }

  if end > 0 { a_place_is_free(parade, impressions, round, run, end - 1) }
}

// No strips always fit, and strips that fit still do without the later ones.
proof fn every_start_fits(parade: [Figure], strips: [Strip]) {
  require parade.size > 0
  claim every end in 0..=strips.size {
    if end == 0 or fits(parade, parade, strips) { fits(parade, parade, strips[..end]) }
  } by {
    counting_is_enough(parade, strips)
  }
}

// A seal's strips fit its own parade, however that's turned.
pub proof fn the_parade_fits(pressed: Seal, turned: [Figure]) {
  require ring.is_recut(turned, pressed.parade)

  spec strips = pressed.impressions.map(made => made.strip)
  claim fits(turned, turned, strips)

  counting_is_enough(pressed.parade, strips)
  prove every cut in 0..pressed.parade.size {
    every strip in strips {
      if turned == pressed.parade[cut..] + pressed.parade[..cut] {
        times_run(turned, strip.figures, turned.size)
          == times_run(pressed.parade, strip.figures, turned.size)
      }
    }
  } by {
    turning_keeps_the_runs(pressed.parade, cut, turned, strip.figures, turned.size)
  }
}
