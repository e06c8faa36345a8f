// The rival parades that a player keeps in the notebook. This is given only what a player can see.
import ./evidence
import ./figures { Figure, is_same_cast }
import ./ring
import ./seal { Strip }

pub const most_sketches = 4
pub const numbers = List.filled_by(most_sketches, at => at + 1)

// Each sketch is kept by its number, turned as it was on the wheel.
pub type Sketches = Map<Int, List<Figure>>

// The number that a ring would be sketched under, or why it's refused.
pub type Admission = numbered(Int) | not_full | wrong_cast | same_as(Int) | no_room

// A sketch stands, or is struck out by the strip at an index, or by a wrong try.
pub type Verdict = stands | misfit(Int) | tried

// `answer` is none if the ring has a gap or a clash.
pub fn admission(kept: Sketches, answer: List<Figure>?, cast: [Figure]) -> Admission {
  claim (result is :numbered(_))
    == (answer is some(full)
      and is_permutation(full, cast)
      and (every number in 1..=4 {
        not (kept.get(number) is some(had) and ring.is_recut(full, had))
      })
      and any number in 1..=4 { not kept.has(number) })
  claim match result {
    :numbered(number) => 1 <= number <= 4
      and not kept.has(number)
      and every lower in 1..number { kept.has(lower) }
    :not_full => answer is none
    :wrong_cast => answer is some(full) and not is_permutation(full, cast)
    :same_as(number) =>
      answer is some(full) and kept.get(number) is some(had) and ring.is_recut(full, had)
    :no_room => every number in 1..=4 { kept.has(number) }
  }

  full = answer else return :not_full
  if not is_same_cast(full, cast) { return :wrong_cast }
  for number in 1..=most_sketches {
    if kept.get(number) is some(had) and ring.is_rotation(full, had) { return :same_as(number) }
  }

  for number in 1..=most_sketches {
    if not kept.has(number) { return :numbered(number) }
  }

  :no_room
}

// A sketch as the notebook draws it. `marked` has the columns in which it differs from the first
// standing sketch.
pub data Row { key number: Int, verdict: Verdict, figures: List<Figure>, marked: List<Int> = [] }

// Turns a sketch to agree with `model` in as many places as it can.
pub fn best_turn(sketch: [Figure], model: [Figure]) -> List<Figure> {
  require sketch.size > 0 and sketch.size == model.size
  claim ring.is_recut(result, sketch)
  claim every turned: List<Figure> {
    if ring.is_recut(turned, sketch) {
      differences(result, model).size <= differences(turned, model).size
    }
  }

  turns = ring.places(sketch.size).map(start => ring.run(sketch, start, sketch.size))
  turns.min_by(turned => differences(turned, model).size) else panic("a ring has a place")
}

// The places at which two rows have different figures.
pub fn differences(one: [Figure], other: [Figure]) -> List<Int> {
  claim every place: Int {
    result.has(place) == (0 <= place < one.size and other.get(place) != one[place])
  }

  ring.places(one.size).filter(place => other.get(place) != one[place])
}

// What a press would do to tell the standing sketches apart.
pub type Forecast = will | may | cannot

// The strips that a sketch could give next, by their figures.
pub fn could_give(
  sketch: [Figure],
  strips: [Strip],
  first: Figure,
  length: Size,
  round: Int,
) -> Set<List<Figure>> {
  require sketch.size > 0 and length > 0
  claim every figures: List<Figure> {
    result.has(figures)
      == (figures.size == length
        and figures[0] == first
        and evidence.fits(sketch, sketch, strips + [Strip { figures, round }]))
  }

  var possible = Set<List<Figure>>()
  for start, figure in sketch {
    figures = ring.run(sketch, start, length)
    if figure == first and evidence.allows(sketch, strips + [Strip { figures, round }]) {
      possible.add(figures)
    }
  }

  possible
}

// `possible` has the strips that each standing sketch could give.
pub fn forecast(possible: [Set<List<Figure>>]) -> Forecast {
  spec is_any_shared = any later, one in possible {
    any other in possible[..later] {
      any figures in one { other.has(figures) }
    }
  }

  spec is_all_shared = every one in possible {
    every other in possible {
      every figures in one { other.has(figures) }
    }
  }

  claim result == if not is_any_shared { :will } else if is_all_shared { :cannot } else { :may }

  is_shared = ring.places(possible.size).any(later => {
    possible[..later].any(other => possible[later].any(figures => other.has(figures)))
  })

  if not is_shared { return :will }
  is_same = possible.all(one => possible.all(other => one.all(figures => other.has(figures))))
  if is_same { :cannot } else { :may }
}
