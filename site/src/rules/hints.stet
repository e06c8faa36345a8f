// Finds a strip that's out of place. Unlike the curator's advice, this looks at the seal.
import ./ring
import ./seal { Impression }

pub data Hint { index: Int, start: Int }

// `starts` says where each laid strip is, by its index. Any rotation is right, so the hint goes by
// the one that most strips already agree with.
pub fn next_hint(impressions: [Impression], starts: Map<Int, Int>, size: Size) -> Hint? {
  options = ring.places(size).map(turn => corrections(impressions, starts, size, turn))
  fewest = try options.min_by(needed => needed.size)
  fewest.first()
}

// The moves that would put every strip right, if the parade were turned by `turn` places. Strips
// that look the same may take each other's places, but only within a round, or two of one round
// could end up at the same place.
fn corrections(
  impressions: [Impression],
  starts: Map<Int, Int>,
  size: Size,
  turn: Int,
) -> List<Hint> {
  var homes = impressions.map(made => (made.strip, (made.start + turn) % size))
  var strays = List<Int>()
  for index, made in impressions {
    home = homes.find_where(((strip, start)) => strip == made.strip and starts.get(index) == start)
    if home is some(at) { _ = homes.remove(at) } else { strays.push(index) }
  }

  strays.map(index => {
    at = homes.find_where(((strip, _)) => strip == impressions[index].strip)
      else panic("each strip brought a home")
    Hint { index, start: homes.remove(at).1 }
  })
}
