// Which strip a hint slides, and why that never spoils a ring that's right as far as it goes.
part of game

// The ring as the player sees it has no clash, and no figure but the one that the parade has there
// when it's turned by `turn` places. A pencil mark that's under a strip plays no part.
spec fn Game.shows_only(self, turn: Int) -> Bool {
  every place in 0..@seal.parade.size {
    every figure: Figure {
      if @lies_over(place, figure) or @has_put(place, figure) {
        figure == @seal.parade[(place - turn).floor_mod(@seal.parade.size)]
      }
    }
  }
}

pub spec fn Game.is_right_so_far(self) -> Bool {
  any turn in 0..@seal.parade.size { @shows_only(turn) }
}

pub proof fn a_hint_keeps_the_ring_right(was: Game) {
  require was.is_right_so_far()
  claim if was.after(:take_hint) returns now { now.is_right_so_far() }

  if not was.is_over() and was.after(:take_hint) returns now and was.hint() returns hint {
    same_wheels_are_as_right(if hint is :slide(slide) { was.with_slide(slide) } else { was }, now)
  }
}

proof fn same_wheels_are_as_right(one: Game, other: Game) {
  require one.is_right_so_far() and identical(one.seal, other.seal)
  require every index: Int { same_strip(one, other, index) }
  require every place in 0..one.seal.parade.size { same_mark(one, other, place) }
  claim other.is_right_so_far()

  prove every place: Int {
    every figure: Figure {
      one.lies_over(place, figure) == other.lies_over(place, figure)
    }
  }
}

// Any rotation is right, so the hint goes by one that the ring agrees with, if there is one. A
// strip then stays put if moving it would uncover a wrong pencil mark.
fn Game.next_slide(self) -> Slide? {
  claim if result is some(slide) and @is_right_so_far() { @with_slide(slide).is_right_so_far() }

  is_wrong = not ring.places(@size()).any(turn => @agrees_with(turn))
  turns = ring.places(@size()).filter(turn => is_wrong or @agrees_with(turn))
  best = try hints.nearest_turn(turns, @seal.parade, @seal.impressions, @starts, @readings())
  hints.corrections(@seal.impressions, @starts, @size(), best)
    .first_where(slide => is_wrong or @with_slide(slide).agrees_with(best))
}

fn Game.agrees_with(self, turn: Int) -> Bool {
  claim result == @shows_only(turn)

  for place, reading in @readings() {
    right = @seal.parade[(place - turn).floor_mod(@size())]
    if reading != :blank and reading.figure() != right { return false }
  }

  true
}

fn Game.with_slide(self, slide: Slide) -> Game {
  var slid = copy self
  slid.starts[slide.index] = slide.start
  slid
}
