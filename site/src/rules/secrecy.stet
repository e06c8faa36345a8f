// Proves that the parade stays secret. If two games look alike to the player, nothing that a view
// can ask tells them apart, and only a strip, a hint or a verdict can make them look different.
part of game

// Two games in progress have the same cast, clay and strips, and the player has done the same in
// both. Their parades, their ties and the places that their strips came from may all differ.
pub spec fn look_alike(one: Game, other: Game) -> Bool {
  one.outcome == :playing
    and other.outcome == :playing
    and is_permutation(one.seal.parade, other.seal.parade)
    and one.seal.lump == other.seal.lump
    and one.seal.longest == other.seal.longest
    and one.seal.impressions.map(made => made.strip)
      == other.seal.impressions.map(made => made.strip)
    and identical(one.starts, other.starts)
    and identical(one.pencil, other.pencil)
    and one.wrong_answers == other.wrong_answers
    and one.was_hinted == other.was_hinted
    and identical(one.sketches, other.sketches)
}

pub proof fn views_learn_nothing(one: Game, other: Game, index: Int, guess: [Figure]) {
  require look_alike(one, other)
  claim one.size() == other.size() and one.seal.cast() == other.seal.cast()
  claim one.seal.strips() == other.seal.strips()
  claim one.seal.clay_used() == other.seal.clay_used()
    and one.seal.clay_left() == other.seal.clay_left()
  claim one.seal.has_clay_to_press() == other.seal.has_clay_to_press()
  claim one.start_of(index) == other.start_of(index) and one.laid() == other.laid()
  claim one.readings() == other.readings()
  claim one.placed() == other.placed() and one.answer() == other.answer()
  claim one.has_ruled_out(guess) == other.has_ruled_out(guess)
  claim one.revealed() is none

  prove one.seal.impressions.size == other.seal.impressions.size
  prove every at, made in one.seal.impressions { made.strip == other.seal.impressions[at].strip }
  prove one.laid().map(piece => piece.index) == other.laid().map(piece => piece.index)
  prove one.laid().size == other.laid().size
  prove every at, piece in one.laid() { piece.index == other.laid()[at].index }
  prove every at, piece in one.laid() { piece == other.laid()[at] }
}

pub proof fn sketches_tell_nothing(one: Game, other: Game, number: Int, guess: [Figure]) {
  require look_alike(one, other) and guess.size > 0
  claim one.admission() == other.admission() and one.verdict(guess) == other.verdict(guess)
  claim one.stands(number) == other.stands(number) and one.standing() == other.standing()
  claim one.row(number) == other.row(number)

  views_learn_nothing(one, other, 0, guess)
  prove every last in 0..=4 { standing_up_to(one, last) == standing_up_to(other, last) }
}

pub proof fn the_forecast_tells_nothing(one: Game, other: Game, first: Figure, length: Int) {
  require look_alike(one, other)
  claim if one.forecast(first, length) returns one_said
      and other.forecast(first, length) returns other_said {
    one_said == other_said
  }

  views_learn_nothing(one, other, 0, [])
  prove every last in 0..=4 { standing_up_to(one, last) == standing_up_to(other, last) }
}

pub proof fn the_suggested_press_tells_nothing(one: Game, other: Game, count: Possibilities) {
  require look_alike(one, other)
  claim if one.suggested_press(count) returns one_said
      and other.suggested_press(count) returns other_said {
    one_said == other_said
  }

  views_learn_nothing(one, other, 0, [])
}

pub proof fn the_wheel_tells_nothing(one: Game, other: Game, move: Move) {
  require look_alike(one, other)
  require move is :lay(_, _) | :lift(_) | :pencil(_, _) | :erase(_) | :rub_out(_) | :put_back(_)
  claim if one.after(move) returns one_next and other.after(move) returns other_next {
    look_alike(one_next, other_next)
  }
}

pub proof fn sketching_tells_nothing(one: Game, other: Game) {
  require look_alike(one, other)
  claim if one.after(:sketch) returns one_next and other.after(:sketch) returns other_next {
    look_alike(one_next, other_next)
  }

  views_learn_nothing(one, other, 0, [])
}

pub proof fn undoing_tells_nothing(one: Game, other: Game, changed: Changes) {
  require look_alike(one, other)
  claim one.can_undo(changed) == other.can_undo(changed)
  claim if one.after(:undo(changed)) returns one_next
      and other.after(:undo(changed)) returns other_next {
    look_alike(one_next, other_next)
  }
}

pub proof fn changes_tell_nothing(one: Game, other: Game, one_next: Game, other_next: Game) {
  require look_alike(one, other) and look_alike(one_next, other_next)
  claim one_next.changes_since(one) == other_next.changes_since(other)
}

pub proof fn a_verdict_tells_only_right_or_wrong(one: Game, other: Game) {
  require look_alike(one, other)
  claim if one.after(:roll_out) returns one_next and other.after(:roll_out) returns other_next {
    one_next.outcome is :won(_) or other_next.outcome is :won(_) or look_alike(one_next, other_next)
  }

  views_learn_nothing(one, other, 0, [])
}

// Both seals refuse a press or neither does, and a strip's round adds nothing to its figures.
pub proof fn a_press_tells_only_its_figures(one: Game, other: Game, first: Figure, length: Int) {
  require look_alike(one, other)
  require seal.is_evenly_used(one.seal) and seal.is_evenly_used(other.seal)
  claim if one.after(:press(first, length)) returns one_next
      and other.after(:press(first, length)) returns other_next {
    one_next.seal.impressions.size == other_next.seal.impressions.size
      and (look_alike(one_next, other_next)
        or one_next.seal.impressions.last()?.strip.figures
          != other_next.seal.impressions.last()?.strip.figures)
  }

  if one.after(:press(first, length)) returns one_next
      and other.after(:press(first, length)) returns other_next {
    prove one.seal.impressions.size == other.seal.impressions.size
    prove every at, made in one.seal.impressions { made.strip == other.seal.impressions[at].strip }
    prove is_fair_press(one.seal, one_next.seal, first, length)
    prove is_fair_press(other.seal, other_next.seal, first, length)
    seal.presses_agree(one.seal, one_next.seal, other.seal, other_next.seal, first, length)
  }
}
