// Finds a strip that's out of place. Unlike the curator's advice, this looks at the seal.
import ./figures { Figure }
import ./ring
import ./seal { Impression }

pub data Slide { index: Int, start: Int }

// The last two mean that every strip is in place.
pub type Hint = ring_wins | slide(Slide) | wrong_pencil | has_gaps

// `starts` says where each laid strip is, by its index. Any rotation is right, so the hint goes by
// one that the whole wheel agrees with, if there is one, and then by how few strips have to move.
pub fn next_slide(
  parade: [Figure],
  impressions: [Impression],
  starts: Map<Int, Int>,
  pencil: Map<Int, Figure>,
) -> Slide? {
  size = parade.size
  best = try ring.places(size).min_by(turn => {
    slips = count_slips(ring.run(parade, size - turn, size), impressions, starts, pencil)
    (slips > 0, corrections(impressions, starts, size, turn).size, slips)
  })

  corrections(impressions, starts, size, best).first()
}

// How many strips and pencil marks disagree with this ring.
fn count_slips(
  right: [Figure],
  impressions: [Impression],
  starts: Map<Int, Int>,
  pencil: Map<Int, Figure>,
) -> Int {
  var slips = pencil.count((place, figure) => right.get(place) != figure)
  for index, made in impressions {
    start = starts.get(index) else continue
    if made.strip.figures != ring.run(right, start, made.strip.figures.size) { slips += 1 }
  }

  slips
}

// The moves that would put every strip right, if the parade were turned by `turn` places. Strips
// that look the same may take each other's places, but only within a round, or two of one round
// could end up at the same place.
fn corrections(
  impressions: [Impression],
  starts: Map<Int, Int>,
  size: Size,
  turn: Int,
) -> List<Slide> {
  var homes = impressions.map(made => (made.strip, (made.start + turn) % size))
  var strays = List<Int>()
  for index, made in impressions {
    home = homes.find_where(((strip, start)) => strip == made.strip and starts.get(index) == start)
    if home is some(at) { _ = homes.remove(at) } else { strays.push(index) }
  }

  strays.map(index => {
    at = homes.find_where(((strip, _)) => strip == impressions[index].strip)
      else panic("each strip brought a home")
    Slide { index, start: homes.remove(at).1 }
  })
}
