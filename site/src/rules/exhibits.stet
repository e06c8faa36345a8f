// The museum's six kinds of seal, and the numbered carvings of each.
import json { Json }
import random
import ./curator
import ./evidence
import ./figures { Figure }
import ./ring
import ./seal { Seal }

// `longest` is the most figures that a scrap holds, and `par` is the clay that the curator needs.
pub table Exhibit | title: Str               | longest: Size | par: Int | lump: Size {
  limestone       | "The Goatherd's Seal"    | 3             | 9        | 14
  serpentine      | "The Drummer's Seal"     | 4             | 12       | 18
  hematite        | "The Brewer's Seal"      | 4             | 16       | 23
  carnelian       | "The Lion Keeper's Seal" | 5             | 20       | 27
  chalcedony      | "The Priestess's Seal"   | 5             | 24       | 32
  lapis           | "The Seal of Four Kings" | 6             | 30       | 41
}

pub Exhibit is Json

// How many there are of each figure, in the order of `Figure.all`.
table headcounts(exhibit: Exhibit) -> List<Int> {
  :limestone  => [1, 2, 3, 1, 0, 0]
  :serpentine => [1, 4, 3, 2, 0, 0]
  :hematite   => [1, 2, 3, 2, 4, 0]
  :carnelian  => [2, 3, 3, 2, 0, 4]
  :chalcedony => [2, 3, 3, 3, 3, 2]
  :lapis      => [4, 6, 8, 0, 0, 0]
}

pub fn Exhibit.cast(self) -> List<Figure> {
  Figure.all.flat_map(figure => List.filled(headcounts(self)[Int(figure)], figure))
}

// The same number always gives the same seal. Carvings are tried until the curator can solve one
// within par, so no seal needs more clay than it comes with.
pub fn Exhibit.carve(self, number: Int) -> Seal {
  claim is_permutation(result.parade, @cast()) and result.impressions.is_empty()
  claim result.lump == @lump and result.longest == @longest
  claim curator.can_solve(result, @par)

  // The curator's strips cost no more than par, and whatever fits them wins.
  spec pressed = curator.examined(result, @par)
  claim pressed.parade == result.parade and evidence.is_settled(pressed)
  claim pressed.clay_used() <= @par < @lump

  var rng = random.stream(number, Int(self))
  loop {
    var parade = @cast()
    rng.shuffle(edit parade)
    var tie_breaks = ring.places(parade.size)
    rng.shuffle(edit tie_breaks)

    carving = Seal(parade, tie_breaks, @lump, @longest)
    if curator.can_solve(carving, @par) { return carving }
  }
}
