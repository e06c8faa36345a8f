// What a game does with its sketches.
part of game

// What sketching the ring would do.
pub fn Game.admission(self) -> Admission { sketches.admission(@sketches, @answer(), @seal.cast()) }

fn Game.sketch(edit self) {
  if @admission() is :numbered(number) and @answer() is some(full) { @sketches[number] = full }
}

// What the player's strips and wrong tries say of a ring.
pub fn Game.verdict(self, sketch: [Figure]) -> Verdict {
  require sketch.size > 0
  spec strips = @seal.impressions.map(made => made.strip)
  spec was_tried = any wrong in @wrong_answers { ring.is_recut(sketch, wrong) }
  claim match result {
    :stands => evidence.fits(sketch, sketch, strips) and not was_tried
    :tried => evidence.fits(sketch, sketch, strips) and was_tried
    :misfit(index) =>
      0 <= index < strips.size
        and not evidence.fits(sketch, sketch, strips)
        and not evidence.fits(sketch, sketch, strips[..index + 1])
        and every earlier in 0..index { evidence.fits(sketch, sketch, strips[..earlier + 1]) }
  }

  if evidence.first_misfit(sketch, @seal.strips()) is some(index) { return :misfit(index) }
  if @has_ruled_out(sketch) { :tried } else { :stands }
}

// No try rules out the parade of a new game, and `the_parade_is_never_ruled_out` keeps it so.
pub proof fn the_parade_is_never_struck_out(played: Game, sketch: [Figure]) {
  require ring.is_recut(sketch, played.seal.parade) and not played.has_ruled_out(sketch)
  claim if played.verdict(sketch) returns verdict { verdict == :stands }
}
