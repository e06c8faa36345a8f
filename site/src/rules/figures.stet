// The figures that can be carved on a seal.
import json { Json }

pub table Figure | title: Str | plural: Str {
  king           | "King"     | "kings"
  drummer        | "Drummer"  | "drummers"
  goat           | "Goat"     | "goats"
  crane          | "Crane"    | "cranes"
  bearer         | "Bearer"   | "bearers"
  lion           | "Lion"     | "lions"
}

pub Figure is Json

// Gives "1 goat" or "3 goats".
pub fn Figure.counted(self, count: Int) -> Text { count.with_noun(@name, @plural) }

// Gives "king, goat, goat".
pub fn names(figures: [Figure]) -> Text { figures.map(figure => "{figure.name}").join(", ") }

pub fn how_many(figures: [Figure], wanted: Figure) -> Int {
  figures.count(figure => figure == wanted)
}

// Each figure that's in the list, once.
pub fn kinds(figures: [Figure]) -> List<Figure> { Figure.all.filter(kind => figures.has(kind)) }

// The two lists have the same figures, in any order.
pub fn is_same_cast(one: [Figure], other: [Figure]) -> Bool {
  claim result == is_permutation(one, other)

  one.size == other.size and Figure.all.all(kind => how_many(one, kind) == how_many(other, kind))
}
