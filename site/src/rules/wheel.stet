// The wheel has a place for each figure of the parade, and the player lays strips round it.
import ./figures { Figure }
import ./ring { places }
import ./seal { Strip }

// `index` says which impression this is, and `start` is the place that its first figure lies over.
pub data Laid { key index: Int, start: Int, strip: Strip }

pub type Reading = blank | penciled(Figure) | shown(Figure) | clash

pub fn Reading.figure(self) -> Figure? {
  match self {
    :penciled(figure) | :shown(figure) => figure
    :blank | :clash => none
  }
}

// Counting clockwise from the strip's first figure, this figure falls on this place.
pub spec fn Laid.puts(self, figure: Figure, place: Int, size: Int) -> Bool {
  size > 0 and any step, impressed in @strip.figures {
    impressed == figure and (@start + step).floor_mod(size) == place
  }
}

// The figure that lies over a place, on a wheel of `size` places.
pub fn Laid.over(self, place: Int, size: Int) -> Figure? {
  require size > 0
  claim if 0 <= place < size and @strip.figures.size <= size {
    every figure: Figure { (result == figure) == @puts(figure, place, size) }
  }

  @strip.figures.get((place - @start).floor_mod(size))
}

// What the strips say about a place. A pencil mark counts only where there's no strip.
pub fn reading(laid: [Laid], place: Int, size: Int, pencil: Figure?) -> Reading {
  require size > 0
  spec seen = laid.filter_map(piece => piece.over(place, size))
  claim (result == :clash) == any one in seen {
    any other in seen { one != other }
  }

  claim if result is :shown(figure) { seen.has(figure) }
  claim seen.is_empty() == (result is :blank | :penciled(_))
  claim if seen.is_empty() { result.figure() == pencil }
  claim if 0 <= place < size and every piece in laid { piece.strip.figures.size <= size } {
    every figure: Figure {
      seen.has(figure) == any piece in laid { piece.puts(figure, place, size) }
    }
  }

  above = laid.filter_map(piece => piece.over(place, size))
  if above.first() is some(first) {
    if above.all(figure => figure == first) { :shown(first) } else { :clash }
  } else if pencil is some(figure) {
    :penciled(figure)
  } else {
    :blank
  }
}

// Two strips that start at one place, though the seal must have started them at different ones.
pub fn false_twins(laid: [Laid]) -> (Laid, Laid)? {
  for at, later in laid {
    twin: read Laid? = laid[..at].first_where(earlier => {
      earlier.start == later.start
        and earlier.strip.round == later.strip.round
        and earlier.strip.figures.first() == later.strip.figures.first()
    })

    if twin is some(earlier) { return (earlier, later) }
  }

  none
}

fn shared_places(one: Laid, other: Laid, size: Size) -> Int {
  places(size)
    .count(place => one.over(place, size) is not none and other.over(place, size) is not none)
}

// Gives each strip the innermost lane in which it covers no earlier strip.
pub fn lanes(laid: [Laid], size: Size) -> List<Int> {
  var chosen = List<Int>()
  for at, piece in laid {
    taken = places(at)
      .filter(earlier => shared_places(laid[earlier], piece, size) > 0)
      .map(earlier => chosen[earlier])
    var lane = 0
    while taken.has(lane) { lane += 1 }
    chosen.push(lane)
  }

  chosen
}

// The start at which a new strip would overlap the others least. It ignores the figures, since
// matching those is the player's job.
pub fn roomiest_start(laid: [Laid], strip: Strip, size: Size) -> Int {
  places(size).min_by(start => {
    newcomer = Laid { index: laid.size, start, strip: copy strip }
    laid.sum(piece => shared_places(piece, newcomer, size))
  }) else panic("a wheel has at least one place")
}
