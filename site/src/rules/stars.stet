// The three stars that a win can earn.
import ./game { Game }

pub type Star = solved | unaided | thrifty

// Whether the game has this star, or could still get it.
pub fn Star.is_in_reach(self, played: Game, par: Int) -> Bool {
  if played.outcome == :given_up { return false }
  match self {
    :solved => true
    :unaided => played.wrong_answers.is_empty() and not played.was_hinted
    :thrifty => played.seal.clay_used() <= par
  }
}

pub fn earned(played: Game, par: Int) -> Int {
  spec is_unaided = played.wrong_answers.size == 0 and not played.was_hinted
  spec is_thrifty = played.seal.impressions.sum(made => made.strip.figures.size) <= par
  claim result == if played.outcome is :won(_) { 1 + Int(is_unaided) + Int(is_thrifty) } else { 0 }

  if played.outcome is :won(_) { Star.all.count(star => star.is_in_reach(played, par)) } else { 0 }
}
