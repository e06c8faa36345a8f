// A ring is a list of figures in which the first follows the last.
import ./figures { Figure }

// The numbers from 0 up to, but not including, `size`.
pub fn places(size: Size) -> List<Int> { List.filled_by(size, place => place) }

// The `length` figures that follow one another round the ring, beginning at `start`.
pub fn run(ring: [Figure], start: Size, length: Size) -> List<Figure> {
  require ring.size > 0
  claim result.size == length
  claim every step in 0..length { result[step] == ring[(start + step) % ring.size] }

  List.filled_by(length, step => ring[(start + step) % ring.size])
}

// Cutting `ring` somewhere and swapping its two parts gives `other`.
pub spec fn is_recut(other: [Figure], ring: [Figure]) -> Bool {
  any cut in 0..ring.size { other == ring[cut..] + ring[..cut] }
}

pub fn is_rotation(other: [Figure], ring: [Figure]) -> Bool {
  claim result == is_recut(other, ring)

  for start in 0..ring.size {
    if other == run(ring, start, ring.size) { return true }
  }

  false
}

pub proof fn recut_is_reflexive(ring: [Figure]) {
  claim if ring.size > 0 { is_recut(ring, ring) }
}

pub proof fn recut_is_symmetric(one: [Figure], other: [Figure]) {
  require is_recut(one, other)
  claim is_recut(other, one)

  prove every cut in 0..other.size {
    if one == other[cut..] + other[..cut] { is_recut(other, one) }
  } by {
    back = if cut == 0 { 0 } else { other.size - cut }
    prove other == one[back..] + one[..back]
  }
}

pub proof fn recut_is_transitive(last: [Figure], middle: [Figure], first: [Figure]) {
  require is_recut(last, middle), is_recut(middle, first)
  claim is_recut(last, first)

  prove every cut in 0..first.size {
    every again in 0..middle.size {
      if middle == first[cut..] + first[..cut] and last == middle[again..] + middle[..again] {
        is_recut(last, first)
      }
    }
  } by {
    both = if cut + again < first.size { cut + again } else { cut + again - first.size }
    prove last == first[both..] + first[..both]
  }
}
