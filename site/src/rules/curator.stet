// The curator is a plain, fair player, who chooses from the cast and the strips alone.
import ./evidence
import ./figures { Figure, how_many, kinds }
import ./seal { Seal, Strip, is_same_stone, shortest, unspent }
import ./sketches { Trial }

// Each figure of the cast, beginning with the one whose followers the strips say least about.
fn by_preference(cast: [Figure], strips: [Strip]) -> List<Figure> {
  starts = strips.map(strip => strip.figures[0])
  followed = strips.flat_map(strip => strip.figures[..strip.figures.size - 1].list())

  kinds(cast).sorted_by(kind => {
    carved = how_many(cast, kind)
    (how_many(starts, kind) / carved, 100 * how_many(followed, kind) / carved, carved)
  })
}

// This decides which parade each link has, so it mustn't change along with the hints.
pub fn next_start(cast: [Figure], strips: [Strip]) -> Figure? {
  by_preference(cast, strips).first()
}

pub data Press { first: Figure, length: Size }

// The press that a hint suggests, or none if there's too little clay. Where the parades that fit
// have been counted, it's the one that leaves the fewest at worst.
pub fn suggestion(cast: [Figure], strips: [Strip], longest: Size, clay: Size) -> Press? {
  claim (result is none) == (cast.is_empty() or min(longest, clay) < shortest)
  claim if result is some(press) { cast.has(press.first) and press.length == min(longest, clay) }

  length = min(longest, clay)
  if length < shortest { return none }
  best = if evidence.counted_parades(cast, strips) is some(fitting) {
    by_preference(cast, strips).min_by(first => {
      round = seal.round_after(cast, strips, first)
      Trial { strips: copy strips, first, length, round }.most_left(fitting)
    })
  } else {
    next_start(cast, strips)
  }

  Press { first: try best, length }
}

// The seal after the curator has pressed it, with no more than `allowance` of clay.
pub fn examined(take specimen: Seal, allowance: Int) -> Seal {
  claim is_same_stone(result, specimen)
  claim result.lump - unspent(result) <= max(allowance, specimen.lump - unspent(specimen))

  cast = specimen.cast()
  loop {
    first = next_start(cast, specimen.strips()) else break
    specimen.press(first, min(specimen.longest, allowance - specimen.clay_used())) catch _ { break }
  }

  specimen
}

// Whether the curator can narrow a new seal down to one parade.
pub fn can_solve(specimen: Seal, allowance: Int) -> Bool {
  claim if result { evidence.is_settled(examined(specimen, allowance)) }

  pressed = examined(specimen, allowance)
  cast = pressed.cast()
  proof evidence.a_count_of_one_is_enough(pressed, cast, 1)
  evidence.possibilities(cast, pressed.strips(), 1) == :exactly(1)
}
