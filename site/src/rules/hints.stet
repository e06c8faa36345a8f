// Finds a strip that's out of place. Unlike the curator's advice, this looks at the seal.
import ./figures { Figure }
import ./ring
import ./seal { Impression }
import ./wheel { Reading }

pub data Slide { index: Int, start: Int }

// The last two mean that every strip is on the wheel, and reads rightly where it lies.
pub type Hint = ring_wins | slide(Slide) | wrong_pencil | has_gaps

// Of these turns of the parade, the one for which the fewest strips have to move. `starts` says
// where each laid strip is, by its index.
pub fn nearest_turn(
  turns: [Int],
  parade: [Figure],
  impressions: [Impression],
  starts: Map<Int, Int>,
  readings: [Reading],
) -> Int? {
  claim if result is some(turn) { turns.has(turn) }

  size = parade.size
  turns.min_by(turn => {
    slips = count_slips(ring.run(parade, size - turn, size), impressions, starts, readings)
    (corrections(impressions, starts, size, turn).size, slips)
  })
}

// How many strips, and pencil marks that are in view, disagree with this ring.
fn count_slips(
  right: [Figure],
  impressions: [Impression],
  starts: Map<Int, Int>,
  readings: [Reading],
) -> Int {
  var slips = ring.places(right.size)
    .count(place => readings[place] is :penciled(figure) and figure != right[place])
  for index, made in impressions {
    start = starts.get(index) else continue
    if made.strip.figures != ring.run(right, start, made.strip.figures.size) { slips += 1 }
  }

  slips
}

// The moves that would put every strip right, if the parade were turned by `turn` places. Strips
// that look the same may take each other's places, but only within a round, or two of one round
// could end up at the same place.
pub fn corrections(
  impressions: [Impression],
  starts: Map<Int, Int>,
  size: Size,
  turn: Int,
) -> List<Slide> {
  var homes = impressions.map(made => (made.strip, (made.start + turn) % size))
  var strays = List<Int>()
  for index, made in impressions {
    home = homes.find_where(((strip, start)) => strip == made.strip and starts.get(index) == start)
    if home is some(at) { _ = homes.remove(at) } else { strays.push(index) }
  }

  strays.map(index => {
    at = homes.find_where(((strip, _)) => strip == impressions[index].strip)
      else panic("each strip brought a home")
    Slide { index, start: homes.remove(at).1 }
  })
}
