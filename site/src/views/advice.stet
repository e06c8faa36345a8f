// The line under the wheel, which names the first thing that needs the player's attention.
import ../rules/evidence
import ../rules/figures { how_many, kinds }
import ../rules/game { Game }
import ../rules/wheel
import ../words { letter }

pub data Advice { text: Text, is_warning: Bool }

pub fn advise(current: Game) -> Advice {
  if problem(current) is some(text) { return Advice { text, is_warning: true } }
  Advice { text: next_step(current), is_warning: false }
}

fn problem(current: Game) -> Text? {
  clashes = current.readings().count(reading => reading == :clash)
  if clashes > 0 {
    return "The strips disagree in {clashes.with_noun("place", "places")}. Slide one round until its figures match."
  }

  if wheel.false_twins(current.laid()) is some((one, other)) {
    return "Strips {letter(one.index)} and {letter(other.index)} began at different {one.strip.figures[0].plural}, so they can't start at the same place."
  }

  (cast, placed) = (current.seal.cast(), current.placed())
  for kind in kinds(placed) {
    (shown, carved) = (how_many(placed, kind), how_many(cast, kind))
    if shown > carved {
      return "The ring has {kind.counted(shown)}, but the seal has only {carved}."
    }
  }

  if current.has_ruled_out(placed) {
    return "That isn't the parade on the seal. Try another order."
  }

  // No figure is in surplus, so a full ring has the right cast.
  if current.answer() is some(full)
      and evidence.first_misfit(full, current.seal.strips()) is some(index) {
    return "The ring is full, but strip {letter(index)} rules it out."
  }

  none
}

fn next_step(current: Game) -> Text {
  gaps = current.size() - current.placed().size
  to_fill = "{gaps.with_noun("place", "places")} to fill."

  if gaps == 0 and not is_determined(current) {
    "The ring is full, but your strips may fit more than one parade. Rolling it out is a gamble."
  } else if gaps == 0 {
    "The ring is full. Roll it out when you're sure."
  } else if current.seal.strips().is_empty() {
    "{current.size()} figures walk round this seal. Press it into the clay to see a few of them."
  } else if current.laid().size < current.seal.strips().size {
    "Bring a strip from the tray, and overlap it where the figures match."
  } else if current.seal.has_clay_to_press() {
    "{to_fill} Press another strip, or pick a gap to pencil in a figure."
  } else {
    "{to_fill} Pick a gap to pencil in a figure."
  }
}

fn is_determined(current: Game) -> Bool {
  evidence.possibilities(current.seal.cast(), current.seal.strips(), 1) == :exactly(1)
}
