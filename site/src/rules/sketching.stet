// What a game does with its sketches.
part of game

// What sketching the ring would do.
pub fn Game.admission(self) -> Admission { sketches.admission(@sketches, @answer(), @seal.cast()) }

fn Game.sketch(edit self) {
  if @admission() is :numbered(number) and @answer() is some(full) { @sketches[number] = full }
}

// What the player's strips and wrong tries say of a ring.
pub fn Game.verdict(self, sketch: [Figure]) -> Verdict {
  require sketch.size > 0
  spec strips = @seal.impressions.map(made => made.strip)
  spec was_tried = any wrong in @wrong_answers { ring.is_recut(sketch, wrong) }
  claim match result {
    :stands => evidence.fits(sketch, sketch, strips) and not was_tried
    :tried => evidence.fits(sketch, sketch, strips) and was_tried
    :misfit(index) => 0 <= index < strips.size
      and not evidence.fits(sketch, sketch, strips)
      and not evidence.fits(sketch, sketch, strips[..index + 1])
      and every earlier in 0..index { evidence.fits(sketch, sketch, strips[..earlier + 1]) }
  }

  if evidence.first_misfit(sketch, @seal.strips()) is some(index) { return :misfit(index) }
  if @has_ruled_out(sketch) { :tried } else { :stands }
}

// No try rules out the parade of a new game, and `the_parade_is_never_ruled_out` keeps it so.
pub proof fn the_parade_is_never_struck_out(played: Game, sketch: [Figure]) {
  require ring.is_recut(sketch, played.seal.parade) and not played.has_ruled_out(sketch)
  claim if played.verdict(sketch) returns verdict { verdict == :stands }
}

pub fn Game.stands(self, number: Int) -> Bool {
  @sketches.get(number) is some(sketch) and @verdict(sketch) == :stands
}

// The sketches that stand, from the lowest number.
pub fn Game.standing(self) -> List<List<Figure>> {
  sketches.numbers.filter(number => @stands(number)).filter_map(number => @sketches.get(number))
}

// A sketch as it's drawn beside the others.
pub fn Game.row(self, number: Int) -> Row? {
  claim (result is none) == not @sketches.has(number)
  claim if result is some(row) and @sketches.get(number) is some(sketch) {
    row.number == number and row.verdict == @verdict(sketch) and ring.is_recut(row.figures, sketch)
  }

  sketch = try @sketches.get(number)
  verdict = @verdict(sketch)
  if verdict != :stands { return Row { number, verdict, figures: sketch } }

  model = @standing().first() else panic("this one stands")
  figures = sketches.best_turn(sketch, model)
  Row { number, verdict, figures, marked: sketches.differences(figures, model) }
}

// This sketch stands, and the strip at `index` disagrees with it where it lies.
spec fn Game.is_displaced(self, index: Int, number: Int) -> Bool {
  @stands(number)
    and @sketches.get(number) is some(sketch)
    and @seal.impressions.get(index) is some(made)
    and @starts.get(index) is some(start)
    and any step, figure in made.strip.figures {
      sketch[(start + step).floor_mod(sketch.size)] != figure
    }
}

fn Game.put_back(edit self, number: Int) {
  if not @stands(number) { return }
  sketch = @sketches[number]
  for place, figure in sketch { @pencil[place] = figure }
  for piece in @laid() {
    under = ring.run(sketch, piece.start.floor_mod(sketch.size), piece.strip.figures.size)
    if piece.strip.figures != under { _ = @starts.swap_remove(piece.index) }
  }
}

// This is none unless two or more sketches stand, and the press would be allowed.
pub fn Game.forecast(self, first: Figure, length: Int) -> Forecast? {
  round = try @seal.next_round(first, length)
  standing = @standing()
  if standing.size < 2 { return none }

  strips = @seal.strips()
  sketches.forecast(
    standing.map(sketch => sketches.could_give(sketch, strips, first, length, round))
  )
}

// Of any two standing sketches, at most one stands after a press that will tell them apart. After a
// press that can't, both stand or neither does.
pub proof fn the_forecast_never_lies(was: Game, first: Figure, length: Int, one: Int, other: Int) {
  require not was.is_over() and seal.is_evenly_used(was.seal)
  require one != other and was.stands(one) and was.stands(other)
  claim if was.after(:press(first, length)) returns now
      and was.forecast(first, length) returns some(said) {
    match said {
      :will => not (now.stands(one) and now.stands(other))
      :cannot => now.stands(one) == now.stands(other)
      :may => true
    }
  }
}
