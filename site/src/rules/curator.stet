// The curator is a plain, fair player, who chooses from the cast and the strips alone.
import ./evidence
import ./figures { Figure, how_many, kinds }
import ./seal { Seal, Strip }

// The figure whose followers the strips say least about.
pub fn next_start(cast: [Figure], strips: [Strip]) -> Figure? {
  starts = strips.map(strip => strip.figures[0])
  followed = strips.flat_map(strip => strip.figures[..strip.figures.size - 1].list())

  kinds(cast).min_by(kind => {
    carved = how_many(cast, kind)
    (how_many(starts, kind) / carved, 100 * how_many(followed, kind) / carved, carved)
  })
}

// Whether the curator can narrow a new seal down to one parade, with no more than `allowance` of
// clay.
pub fn can_solve(take specimen: Seal, allowance: Int) -> Bool {
  cast = specimen.cast()
  loop {
    first = next_start(cast, specimen.strips()) else break
    specimen.press(first, min(specimen.longest, allowance - specimen.clay_used())) catch _ { break }
  }

  evidence.possibilities(cast, specimen.strips(), 1) == :exactly(1)
}
