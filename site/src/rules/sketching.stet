// What a game does with its sketches.
part of game

// What sketching the ring would do.
pub fn Game.admission(self) -> Admission {
  claim sketches.is_fair(result, @sketches, @answer(), @seal.parade)

  sketches.admission(@sketches, @answer(), @seal.cast())
}

fn Game.sketch(edit self) {
  if @admission() is :numbered(number) and @answer() is some(full) { @sketches[number] = full }
}

// What the player's strips and wrong tries say of a ring.
pub fn Game.verdict(self, sketch: [Figure]) -> Verdict {
  require sketch.size > 0
  spec strips = @seal.impressions.map(made => made.strip)
  spec was_tried = any wrong in @wrong_answers { ring.is_recut(sketch, wrong) }
  claim match result {
    :stands => evidence.fits(sketch, sketch, strips) and not was_tried
    :tried => evidence.fits(sketch, sketch, strips) and was_tried
    :misfit(index) => 0 <= index < strips.size
      and not evidence.fits(sketch, sketch, strips)
      and not evidence.fits(sketch, sketch, strips[..index + 1])
      and every earlier in 0..index { evidence.fits(sketch, sketch, strips[..earlier + 1]) }
  }

  if evidence.first_misfit(sketch, @seal.strips()) is some(index) { return :misfit(index) }
  if @has_ruled_out(sketch) { :tried } else { :stands }
}

// No try rules out the parade of a new game, and `the_parade_is_never_ruled_out` keeps it so.
pub proof fn the_parade_is_never_struck_out(played: Game, sketch: [Figure]) {
  require ring.is_recut(sketch, played.seal.parade) and not played.has_ruled_out(sketch)
  claim if played.verdict(sketch) returns verdict { verdict == :stands }

  evidence.the_parade_fits(played.seal, sketch)
}

// A ring fits every strip, and isn't a rotation of a wrong try.
spec fn is_standing(played: Game, sketch: [Figure]) -> Bool {
  evidence.fits(sketch, sketch, played.seal.impressions.map(made => made.strip))
    and every wrong in played.wrong_answers { not ring.is_recut(sketch, wrong) }
}

pub fn Game.stands(self, number: Int) -> Bool {
  claim result == (@sketches.get(number) is some(sketch) and is_standing(self, sketch))

  @sketches.get(number) is some(sketch) and @verdict(sketch) == :stands
}

// The sketches that stand, from the lowest number.
pub fn Game.standing(self) -> List<List<Figure>> {
  claim result == standing_up_to(self, 4)
  claim every sketch in result { sketch.size == @seal.parade.size }

  var standing = List<List<Figure>>()
  for number in 1..most_sketches + 1 {
    if @stands(number) { standing.push(@sketches[number]) }
  }

  standing
}

spec fn standing_up_to(played: Game, last: Int) -> [List<Figure>] {
  if last < 1 { return [] }
  lower = standing_up_to(played, last - 1)
  if played.sketches.get(last) is some(sketch) and is_standing(played, sketch) {
    lower + [sketch]
  } else {
    lower
  }
}

// A sketch as it's drawn beside the others.
pub fn Game.row(self, number: Int) -> Row? {
  claim (result is none) == not @sketches.has(number)
  claim if result is some(row) and @sketches.get(number) is some(sketch) {
    row.number == number and row.verdict == @verdict(sketch) and ring.is_recut(row.figures, sketch)
  }

  claim if result is some(row) {
    if row.verdict == :stands {
      standing_up_to(self, 4).first() is some(model)
        and (every turned: List<Figure> {
          if ring.is_recut(turned, @sketches[number]) {
            sketches.agreement(turned, model) <= sketches.agreement(row.figures, model)
          }
        })
        and every place: Int {
          row.marked.has(place) == (0 <= place < model.size and row.figures[place] != model[place])
        }
    } else {
      row.figures == @sketches[number] and row.marked.is_empty()
    }
  }

  sketch = try @sketches.get(number)
  verdict = @verdict(sketch)
  proof ring.recut_is_reflexive(sketch)
  if verdict != :stands { return Row { number, verdict, figures: sketch } }

  model = @standing().first() else panic("this one stands")
  figures = sketches.best_turn(sketch, model)
  Row { number, verdict, figures, marked: sketches.differences(figures, model) }
}

fn Game.put_back(edit self, number: Int) {
  claim if (old self).stands(number) { @sketches.get(number) is some(sketch) and @spells(sketch) }

  if not @stands(number) { return }
  sketch = @sketches[number]
  @pencil = sketches.as_pencil(sketch)
  @starts = sketches.starts_under(sketch, @seal.strips(), @starts)
}

// This is none unless two or more sketches stand, and the press would be allowed.
pub fn Game.forecast(self, first: Figure, length: Int) -> Forecast? {
  claim (result is not none)
    == (standing_up_to(self, 4).size >= 2
      and @seal.parade.has(first)
      and 2 <= length <= min(@seal.longest, seal.unspent(@seal)))
  claim if result is some(said) {
    @trial(first, length) is some(trial) and said == trial.forecast(@standing())
  }

  trial = try @trial(first, length)
  standing = @standing()
  if standing.size < 2 { none } else { trial.forecast(standing) }
}

fn Game.trial(self, first: Figure, length: Int) -> Trial? {
  claim if result is some(trial) {
    trial.strips == @seal.impressions.map(made => made.strip)
      and trial.first == first
      and trial.length == length
      and trial.round == @seal.next_round(first, length)
  }

  round = try @seal.next_round(first, length)
  Trial { strips: @seal.strips(), first, length, round }
}

// Of any two standing sketches, at most one stands after a press that will tell them apart. After a
// press that can't, both stand or neither does.
pub proof fn the_forecast_never_lies(was: Game, first: Figure, length: Int, one: Int, other: Int) {
  require not was.is_over() and seal.is_evenly_used(was.seal)
  require one != other and was.stands(one) and was.stands(other)
  claim if was.after(:press(first, length)) returns now
      and was.forecast(first, length) returns some(said) {
    match said {
      :will => not (now.stands(one) and now.stands(other))
      :cannot => now.stands(one) == now.stands(other)
      :may => true
    }
  }

  if was.after(:press(first, length)) returns now
      and was.forecast(first, length) returns some(said)
      and was.trial(first, length) returns some(trial) {
    seal.the_next_round_is_known(was.seal, now.seal, first, length)
    figures = now.seal.impressions[was.seal.impressions.size].strip.figures

    (a, b) = (was.sketches[one], was.sketches[other])
    prove is_standing(now, a) == trial.could_give(a, figures)
    prove is_standing(now, b) == trial.could_give(b, figures)
    both_are_listed(was, one, other, 4)
    prove if said == :will { trial.separates(a, b) }
    prove if said == :cannot { trial.confuses(a, b) and trial.confuses(b, a) }
  }
}
