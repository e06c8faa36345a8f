// The rival parades that a player keeps in the notebook. This is given only what a player can see.
import ./figures { Figure, is_same_cast }
import ./ring

pub const most_sketches = 4

// Each sketch is kept by its number, turned as it was on the wheel.
pub type Sketches = Map<Int, List<Figure>>

// The number that a ring would be sketched under, or why it's refused.
pub type Admission = numbered(Int) | not_full | wrong_cast | same_as(Int) | no_room

// A sketch stands, or is struck out by the strip at an index, or by a wrong try.
pub type Verdict = stands | misfit(Int) | tried

// `answer` is none if the ring has a gap or a clash.
pub fn admission(kept: Sketches, answer: List<Figure>?, cast: [Figure]) -> Admission {
  claim (result is :numbered(_))
    == (answer is some(full)
      and is_permutation(full, cast)
      and (every number in 1..=4 {
        not (kept.get(number) is some(had) and ring.is_recut(full, had))
      })
      and any number in 1..=4 { not kept.has(number) })
  claim match result {
    :numbered(number) => 1 <= number <= 4
      and not kept.has(number)
      and every lower in 1..number { kept.has(lower) }
    :not_full => answer is none
    :wrong_cast => answer is some(full) and not is_permutation(full, cast)
    :same_as(number) =>
      answer is some(full) and kept.get(number) is some(had) and ring.is_recut(full, had)
    :no_room => every number in 1..=4 { kept.has(number) }
  }

  full = answer else return :not_full
  if not is_same_cast(full, cast) { return :wrong_cast }
  for number in 1..=most_sketches {
    if kept.get(number) is some(had) and ring.is_rotation(full, had) { return :same_as(number) }
  }

  for number in 1..=most_sketches {
    if not kept.has(number) { return :numbered(number) }
  }

  :no_room
}
