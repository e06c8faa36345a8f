// A carved seal, the lump of clay that comes with it, and the impressions made so far.
import json { Json }
import ./figures { Figure, how_many }
import ./ring

part proofs/seal

// One figure by itself would show nothing new.
pub const shortest = 2

// What a player learns from an impression. `round` counts the times that the seal had started from
// the same place before, which anyone can work out from the cast and the earlier strips.
pub data Strip { figures: List<Figure>, round: Int }
pub Strip is Json

pub data Impression { start: Size, strip: Strip }
pub Impression is Json

pub type Refusal = not_carved | wrong_length | too_little_clay

// The parade is the secret, and so is where each impression began. No view can read either.
pub type Seal {
  internal readonly parade: List<Figure>,
  // Between places that are used equally, the lower number wins. If the earlier place won, the
  // order of the strips would give away the order of the parade.
  tie_breaks: List<Int>,
  pub readonly lump: Size,
  pub readonly longest: Size,
  internal readonly impressions: List<Impression> = [],
}
  claim @parade.size > 0 and @tie_breaks.size == @parade.size and @longest <= @parade.size
  // Every impression is an unbroken run of the parade.
  claim every made in @impressions {
    made.start < @parade.size
      and shortest <= made.strip.figures.size <= @longest
      and every step, figure in made.strip.figures {
        figure == @parade[(made.start + step) % @parade.size]
      }
  }
  // The impressions never hold more figures than there was clay for.
  claim @impressions.sum(cost) <= @lump
  // Two strips of one round never start from the same place, which players reason from.
  // allow(slow-guard): A lump of clay makes only a few dozen impressions.
  claim every later, made in @impressions {
    made.strip.round < times_started(@impressions, made.start) and every earlier in 0..later {
      @impressions[earlier].start != made.start
        or @impressions[earlier].strip.round != made.strip.round
    }
  }

pub Seal is Json

fn cost(made: Impression) -> Int { made.strip.figures.size }

fn times_started(impressions: [Impression], place: Int) -> Int {
  impressions.count(made => made.start == place)
}

pub fn Seal.new(
  take parade: List<Figure>,
  take tie_breaks: List<Int>,
  lump: Size,
  longest: Size,
) -> Seal {
  require parade.size > 0 and tie_breaks.size == parade.size and longest <= parade.size
  claim result.clay_left() == lump
  claim is_evenly_used(result)

  Seal { parade, tie_breaks, lump, longest }
}

// The lump, less a unit for each figure that has been impressed.
pub spec fn unspent(seal: Seal) -> Int {
  seal.lump - seal.impressions.sum(made => made.strip.figures.size)
}

pub fn Seal.clay_used(self) -> Int {
  claim result == @lump - unspent(self)

  @impressions.sum(cost)
}

pub fn Seal.clay_left(self) -> Int {
  claim result >= 0
  claim result == unspent(self)

  @lump - @clay_used()
}

// There's clay enough for the shortest strip.
pub fn Seal.has_clay_to_press(self) -> Bool {
  claim result == (unspent(self) >= 2)

  @clay_left() >= shortest
}

pub fn Seal.strips(self) -> List<Strip> {
  claim result.size == @impressions.size
  claim every index, made in @impressions { result[index] == made.strip }

  @impressions.map(made => made.strip)
}

// Who is in the parade, in an order that says nothing about where they walk.
pub fn Seal.cast(self) -> List<Figure> {
  claim is_permutation(@parade, result)

  @parade.sorted_by(figure => Int(figure))
}

// The round of the strip that a press would make, or none if the press would be refused. This goes
// by the cast and the strips alone.
pub fn Seal.next_round(self, first: Figure, length: Int) -> Int? {
  claim (result is not none)
    == (@parade.has(first) and shortest <= length <= min(@longest, unspent(self)))
  claim if result is some(round) {
    round == times_chosen(@impressions, first) / @parade.count(figure => figure == first)
  }

  cast = @cast()
  if not (cast.has(first) and shortest <= length <= min(@longest, @clay_left())) { return none }
  round_after(cast, @strips(), first)
}

// The round of the next strip from one of the cast.
pub fn round_after(cast: [Figure], strips: [Strip], first: Figure) -> Int {
  strips.count(strip => strip.figures.first() == first) / how_many(cast, first)
}

// All that the spec says of asking a seal for `length` figures from `first`, as a relation between
// the seal before and after. Each layer between the page and the seal claims this.
pub spec fn is_fair_press(was: Seal, now: Seal, first: Figure, length: Int) -> Bool {
  if not (was.parade.has(first) and shortest <= length <= min(was.longest, unspent(was))) {
    return identical(now, was)
  }

  made = now.impressions.last() else return false
  is_same_stone(now, was)
    and now.impressions == was.impressions + [made]
    and made.strip.figures.size == length
    and made.strip.figures[0] == first
    and made.strip.round == was.impressions.count(other => other.start == made.start)
    and unspent(now) == unspent(was) - length
    // No occurrence of the figure had been started from less often than the one that was picked.
    and every place, figure in was.parade {
      figure != first
        or was.impressions.count(other => other.start == made.start)
          <= was.impressions.count(other => other.start == place)
    }
}

// No occurrence of a figure has been started from twice more than another. A new seal is like this,
// and every press keeps it so.
pub spec fn is_evenly_used(seal: Seal) -> Bool {
  every one, figure in seal.parade {
    every other, other_figure in seal.parade {
      figure != other_figure
        or times_started(seal.impressions, one) <= times_started(seal.impressions, other) + 1
    }
  }
}

// Two seals differ in nothing but their impressions.
pub spec fn is_same_stone(one: Seal, other: Seal) -> Bool {
  one.parade == other.parade
    and one.tie_breaks == other.tie_breaks
    and one.lump == other.lump
    and one.longest == other.longest
}

// Makes an impression of `length` figures that begins with `first`.
pub fn Seal.press(edit self, first: Figure, length: Int) {
  claim is_fair_press(old self, self, first, length)
  claim if is_evenly_used(old self) { is_evenly_used(self) }
  claim succeeds == (@parade.has(first) and shortest <= length <= min(@longest, old @clay_left()))

  start = @least_used(first) else fail Refusal.not_carved
  if not (shortest <= length <= @longest) { fail Refusal.wrong_length }
  if length > @clay_left() { fail Refusal.too_little_clay }

  strip = Strip {
    figures: ring.run(@parade, start, length),
    round: times_started(@impressions, start),
  }

  @impressions.push(Impression { start, strip })
}

fn Seal.least_used(self, wanted: Figure) -> Int? {
  places = ring.places(@parade.size).filter(place => @parade[place] == wanted)
  places.min_by(place => (times_started(@impressions, place), @tie_breaks[place]))
}
