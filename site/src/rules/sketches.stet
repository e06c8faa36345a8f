// The rival parades that a player keeps in the notebook. This is given only what a player can see.
import ./evidence
import ./figures { Figure, is_same_cast }
import ./ring
import ./seal { Strip }

pub const most_sketches = 4
pub const numbers = List.filled_by(most_sketches, at => at + 1)

// Each sketch is kept by its number, turned as it was on the wheel.
pub type Sketches = Map<Int, List<Figure>>

// The number that a ring would be sketched under, or why it's refused.
pub type Admission = numbered(Int) | not_full | wrong_cast | same_as(Int) | no_room

// A sketch stands, or is struck out by the strip at an index, or by a wrong try.
pub type Verdict = stands | misfit(Int) | tried

// The rule for sketching. A ring is refused only for a true reason, and a new sketch takes the
// lowest free number. `answer` is none if the ring has a gap or a clash.
pub spec fn is_fair(
  said: Admission,
  kept: Sketches,
  answer: List<Figure>?,
  cast: [Figure],
) -> Bool {
  full = answer else return said == :not_full
  match said {
    :numbered(number) => is_permutation(full, cast)
      and (every other in 1..=4 {
        not (kept.get(other) is some(had) and ring.is_recut(full, had))
      })
      and 1 <= number <= 4
      and not kept.has(number)
      and every lower in 1..number { kept.has(lower) }
    :not_full => false
    :wrong_cast => not is_permutation(full, cast)
    :same_as(number) => kept.get(number) is some(had) and ring.is_recut(full, had)
    :no_room => every number in 1..=4 { kept.has(number) }
  }
}

pub fn admission(kept: Sketches, answer: List<Figure>?, cast: [Figure]) -> Admission {
  claim is_fair(result, kept, answer, cast)

  full = answer else return :not_full
  if not is_same_cast(full, cast) { return :wrong_cast }
  for number in 1..=most_sketches {
    if kept.get(number) is some(had) and ring.is_rotation(full, had) { return :same_as(number) }
  }

  for number in 1..=most_sketches {
    if not kept.has(number) { return :numbered(number) }
  }

  :no_room
}

// A sketch as the notebook draws it. `marked` has the columns in which it differs from the first
// standing sketch.
pub data Row { key number: Int, verdict: Verdict, figures: List<Figure>, marked: List<Int> = [] }

// How many places have the same figure in two rows.
pub spec fn agreement(one: [Figure], other: [Figure]) -> Int {
  range_list(0, one.size).count(place => other.get(place) == one.get(place))
}

// Turns a sketch to agree with `model` in as many places as it can.
pub fn best_turn(sketch: [Figure], model: [Figure]) -> List<Figure> {
  require sketch.size > 0 and sketch.size == model.size
  claim ring.is_recut(result, sketch)
  claim every turned: List<Figure> {
    if ring.is_recut(turned, sketch) { agreement(turned, model) <= agreement(result, model) }
  }

  var best = sketch.list()
  for cut in 0..sketch.size {
    invariant ring.is_recut(best, sketch)
    invariant every tried in 0..cut {
      agreement(sketch[tried..] + sketch[..tried], model) <= agreement(best, model)
    }

    turned = sketch[cut..] + sketch[..cut]
    if differences(turned, model).size < differences(best, model).size { best = turned }
  }

  best
}

// The places at which two rows have different figures.
pub fn differences(one: [Figure], other: [Figure]) -> List<Int> {
  claim every place: Int {
    result.has(place) == (0 <= place < one.size and other.get(place) != one[place])
  }

  claim result.size == one.size - agreement(one, other)

  var differing = List<Int>()
  for place, figure in one {
    invariant differing.size
      == place - range_list(0, place).count(at => other.get(at) == one.get(at))

    if other.get(place) != figure { differing.push(place) }
  }

  differing
}

// A sketch as pencil marks, by place.
pub fn as_pencil(sketch: [Figure]) -> Map<Int, Figure> {
  claim every place: Int { result.get(place) == sketch.get(place) }

  var pencil = Map<Int, Figure>()
  for at, figure in sketch { pencil[at] = figure }

  pencil
}

// A strip that lies from this place has the sketch's figure all along it.
pub fn lies_along(strip: Strip, start: Int, sketch: [Figure]) -> Bool {
  require sketch.size > 0
  claim result == every step, figure in strip.figures {
    sketch[(start + step).floor_mod(sketch.size)] == figure
  }

  for step, figure in strip.figures {
    if sketch[(start + step).floor_mod(sketch.size)] != figure { return false }
  }

  true
}

// Where the strips lie, by index, once those that disagree with a sketch have been lifted.
pub fn starts_under(
  sketch: [Figure],
  strips: [Strip],
  take starts: Map<Int, Int>,
) -> Map<Int, Int> {
  require sketch.size > 0
  claim every index: Int {
    if strips.get(index) is some(strip)
        and starts.get(index) is some(start)
        and not lies_along(strip, start, sketch) {
      not result.has(index)
    } else {
      result.get(index) == starts.get(index)
    }
  }

  starts.retain(
    (index, start) => not (strips.get(index) is some(strip)
      and not lies_along(strip, start, sketch))
  )
  starts
}

// What a press would do to tell the standing sketches apart.
pub type Forecast = will | may | cannot

// The strips so far, and what's known of the next before it's pressed.
pub data Trial { strips: List<Strip>, first: Figure, length: Size, round: Int }

// A sketch could give these figures if it would still fit with them pressed next.
pub spec fn Trial.could_give(self, sketch: [Figure], figures: List<Figure>) -> Bool {
  figures.size == @length
    and figures.first() == @first
    and evidence.fits(sketch, sketch, @strips + [Strip { figures, round: @round }])
}

// No strip could come from both sketches.
pub spec fn Trial.separates(self, one: [Figure], other: [Figure]) -> Bool {
  every figures: List<Figure> {
    not (@could_give(one, figures) and @could_give(other, figures))
  }
}

// Any strip that could come from `one` could come from `other` too.
pub spec fn Trial.confuses(self, one: [Figure], other: [Figure]) -> Bool {
  every figures: List<Figure> { not @could_give(one, figures) or @could_give(other, figures) }
}

// The figures of each strip that the press could give, if this sketch were the parade.
internal fn Trial.results(self, sketch: [Figure]) -> List<List<Figure>> {
  require sketch.size > 0
  claim every figures: List<Figure> { result.has(figures) == @could_give(sketch, figures) }

  var possible = List<List<Figure>>()
  for start in 0..sketch.size {
    invariant every figures in possible { @could_give(sketch, figures) }
    invariant every figures: List<Figure> {
      every tried in 0..start {
        if @could_give(sketch, figures) and evidence.has_run(sketch, figures, tried) {
          possible.has(figures)
        }
      }
    }

    run = ring.run(sketch, start, @length)
    if run.first() == @first
        and evidence.allows(sketch, @strips[..] + [Strip { figures: run, round: @round }]) {
      possible.push(run)
    }
  }

  possible
}

pub fn Trial.forecast(self, standing: [List<Figure>]) -> Forecast {
  require every sketch in standing { sketch.size > 0 }
  spec is_decisive = every at, one in standing {
    every elsewhere, other in standing { at == elsewhere or @separates(one, other) }
  }

  spec is_futile = every one in standing {
    every other in standing { @confuses(one, other) }
  }

  claim result == if is_decisive { :will } else if is_futile { :cannot } else { :may }

  possible = standing.map(sketch => @results(sketch))
  prove every at, sketch in standing {
    every figures: List<Figure> { possible[at].has(figures) == @could_give(sketch, figures) }
  }

  if not is_any_shared(possible) { return :will }
  if is_all_shared(possible) { :cannot } else { :may }
}

fn is_any_shared(possible: [List<List<Figure>>]) -> Bool {
  claim result == any at, one in possible {
    any elsewhere, other in possible {
      at != elsewhere and any figures in one { other.has(figures) }
    }
  }

  for at, one in possible {
    for elsewhere, other in possible {
      if at != elsewhere and one.any(figures => other.has(figures)) { return true }
    }
  }

  false
}

fn is_all_shared(possible: [List<List<Figure>>]) -> Bool {
  possible.all(one => possible.all(other => one.all(figures => other.has(figures))))
}
