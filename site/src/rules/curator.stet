// The curator is a plain, fair player, who chooses from the cast and the strips alone. A carving is
// kept only if the curator can solve it.
import ./evidence
import ./figures { Figure, how_many, kinds }
import ./seal { Seal, Strip, is_same_stone, unspent }

// Each figure of the cast, beginning with the one whose followers the strips say least about. This
// decides which parade each link has, so it mustn't change for the sake of the hints, which use it
// too.
internal fn by_preference(cast: [Figure], strips: [Strip]) -> List<Figure> {
  starts = strips.map(strip => strip.figures[0])
  followed = strips.flat_map(strip => strip.figures[..strip.figures.size - 1].list())

  kinds(cast).sorted_by(kind => {
    carved = how_many(cast, kind)
    (how_many(starts, kind) / carved, 100 * how_many(followed, kind) / carved, carved)
  })
}

pub fn next_start(cast: [Figure], strips: [Strip]) -> Figure? {
  by_preference(cast, strips).first()
}

// The seal after the curator has pressed it, with no more than `allowance` of clay.
pub fn examined(take specimen: Seal, allowance: Int) -> Seal {
  claim is_same_stone(result, specimen)
  claim result.lump - unspent(result) <= max(allowance, specimen.lump - unspent(specimen))

  cast = specimen.cast()
  loop {
    first = next_start(cast, specimen.strips()) else break
    specimen.press(first, min(specimen.longest, allowance - specimen.clay_used())) catch _ { break }
  }

  specimen
}

// Whether the curator can narrow a new seal down to one parade.
pub fn can_solve(specimen: Seal, allowance: Int) -> Bool {
  claim if result { evidence.is_settled(examined(specimen, allowance)) }

  pressed = examined(specimen, allowance)
  cast = pressed.cast()
  proof evidence.a_count_of_one_is_enough(pressed, cast, 1)
  evidence.possibilities(cast, pressed.strips(), 1) == :exactly(1)
}
