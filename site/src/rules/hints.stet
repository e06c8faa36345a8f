// What a hint says and does. It slides a strip that's out of place, which takes a look at the
// parade. If there's none, it may suggest a press, which goes only by what the player can see.
part of game

pub data Slide { index: Int, start: Int }

// The last two mean that every strip is on the wheel, and reads rightly where it lies. A ring that
// has gaps also gets the `suggested_press`, if there is one.
pub type Hint = ring_wins | slide(Slide) | wrong_pencil | has_gaps

pub fn Game.hint(self) -> Hint {
  claim (result == :ring_wins) == (@answer() is some(full) and ring.is_recut(full, @seal.parade))

  // This comes first, since a strip can read rightly away from where it was pressed, and moving it
  // would open a gap.
  answer = @answer()
  if answer is some(full) and ring.is_rotation(full, @seal.parade) { return :ring_wins }
  if @next_slide() is some(slide) { return :slide(slide) }
  if answer is none { :has_gaps } else { :wrong_pencil }
}

// Hearing that no strip is out of place is help too, so it counts.
fn Game.take_hint(edit self) {
  if @hint() is :slide(slide) { @starts[slide.index] = slide.start }
  @was_hinted = true
}

// Any rotation wins, so a hint first chooses a turn of the parade, and then slides a strip to where
// it belongs in that one.
fn Game.next_slide(self) -> Slide? {
  claim if result is some(slide) and @is_right_so_far() { @with_slide(slide).is_right_so_far() }

  turns = ring.places(@size())
  right_turns = turns.filter(turn => @is_right_for(turn))
  if right_turns.is_empty() {
    // The ring is wrong already, so any turn and any slide will do.
    @corrections(try @nearest_turn(turns)).first()
  } else {
    // The ring has to stay right, so a strip stays put if it covers a wrong pencil mark.
    best = try @nearest_turn(right_turns)
    @corrections(best).first_where(slide => @with_slide(slide).is_right_for(best))
  }
}

fn Game.is_right_for(self, turn: Int) -> Bool {
  claim result == @shows_only(turn)

  for place, reading in @readings() {
    right = @seal.parade[(place - turn).floor_mod(@size())]
    if reading != :blank and reading.figure() != right { return false }
  }

  true
}

fn Game.with_slide(self, slide: Slide) -> Game {
  var slid = copy self
  slid.starts[slide.index] = slide.start
  slid
}

// Of these turns of the parade, the one for which the fewest strips have to move.
fn Game.nearest_turn(self, turns: [Int]) -> Int? {
  claim if result is some(turn) { turns.has(turn) }

  (size, readings) = (@size(), @readings())
  turns.min_by(turn => {
    slips = @count_slips(ring.run(@seal.parade, size - turn, size), readings)
    (@corrections(turn).size, slips)
  })
}

// How many strips, and pencil marks that are in view, disagree with this ring.
fn Game.count_slips(self, right: [Figure], readings: [Reading]) -> Int {
  var slips = ring.places(right.size)
    .count(place => readings[place] is :penciled(figure) and figure != right[place])
  for index, made in @seal.impressions {
    start = @starts.get(index) else continue
    if made.strip.figures != ring.run(right, start, made.strip.figures.size) { slips += 1 }
  }

  slips
}

// The slides that would put every strip right, if the parade were turned by `turn` places. Strips
// that look the same may take each other's places, but only within a round, or two of one round
// could end up at the same place.
fn Game.corrections(self, turn: Int) -> List<Slide> {
  impressions = @seal.impressions
  var homes = impressions.map(made => (made.strip, (made.start + turn) % @size()))
  var strays = List<Int>()
  for index, made in impressions {
    home = homes.find_where(((strip, start)) => strip == made.strip and @starts.get(index) == start)
    if home is some(at) { _ = homes.remove(at) } else { strays.push(index) }
  }

  strays.map(index => {
    at = homes.find_where(((strip, _)) => strip == impressions[index].strip)
      else panic("each strip brought a home")
    Slide { index, start: homes.remove(at).1 }
  })
}

pub data Press { first: Figure, length: Size }

// A count of 1 gets no suggested press, since the player has all that they need. `count` is the one
// in the notebook, which is passed in because counting can be slow.
pub fn Game.suggested_press(self, count: Possibilities) -> Press? {
  spec length = min(@seal.longest, seal.unspent(@seal))
  claim (result is none) == (count == :exactly(1) or length < shortest)
  claim if result is some(press) { @seal.parade.has(press.first) and press.length == length }

  if count == :exactly(1) { return none }
  best_press(@seal.cast(), @seal.strips(), @seal.longest, @seal.clay_left())
}

// The longest press, or none if there's too little clay. Where the parades that fit have been
// counted, it starts from the figure that leaves the fewest at worst.
fn best_press(cast: [Figure], strips: [Strip], longest: Size, clay: Size) -> Press? {
  claim (result is none) == (cast.is_empty() or min(longest, clay) < shortest)
  claim if result is some(press) { cast.has(press.first) and press.length == min(longest, clay) }

  length = min(longest, clay)
  if length < shortest { return none }
  preferred = curator.by_preference(cast, strips)
  best = if evidence.counted_parades(cast, strips) is some(fitting) {
    preferred.min_by(first => {
      round = seal.round_after(cast, strips, first)
      most_left(Trial { strips: copy strips, first, length, round }, fitting)
    })
  } else {
    preferred.first()
  }

  Press { first: try best, length }
}

// The most of these parades that could still fit after the press, whichever strip it gives.
fn most_left(trial: Trial, parades: [List<Figure>]) -> Int {
  require every parade in parades { parade.size > 0 }

  possible = parades.map(parade => trial.results(parade))
  var most = 0
  for given in possible {
    for figures in given {
      most = max(most, possible.count(others => others.has(figures)))
    }
  }

  most
}

// The ring as the player sees it has no clash, and no figure but the one that the parade has there
// when it's turned by `turn` places. A pencil mark that's under a strip plays no part.
spec fn Game.shows_only(self, turn: Int) -> Bool {
  every place in 0..@seal.parade.size {
    every figure: Figure {
      if @lies_over(place, figure) or @has_put(place, figure) {
        figure == @seal.parade[(place - turn).floor_mod(@seal.parade.size)]
      }
    }
  }
}

pub spec fn Game.is_right_so_far(self) -> Bool {
  any turn in 0..@seal.parade.size { @shows_only(turn) }
}

pub proof fn a_hint_keeps_the_ring_right(was: Game) {
  require was.is_right_so_far()
  claim if was.after(:take_hint) returns now { now.is_right_so_far() }

  if not was.is_over() and was.after(:take_hint) returns now and was.hint() returns hint {
    same_wheels_are_as_right(if hint is :slide(slide) { was.with_slide(slide) } else { was }, now)
  }
}

proof fn same_wheels_are_as_right(one: Game, other: Game) {
  require one.is_right_so_far() and identical(one.seal, other.seal)
  require every index: Int { same_strip(one, other, index) }
  require every place in 0..one.seal.parade.size { same_mark(one, other, place) }
  claim other.is_right_so_far()

  prove every place: Int {
    every figure: Figure {
      one.lies_over(place, figure) == other.lies_over(place, figure)
    }
  }
}
