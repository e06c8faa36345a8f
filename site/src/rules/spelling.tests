// Tests write figures by their first letters, so that "kdg" is a king, a drummer and a goat.
import ./figures { Figure }

pub fn spelled(letters: Str) -> List<Figure> {
  letters.bytes.map(
    letter => Figure.all.first_where(figure => figure.name[0] == letter)
      else panic("no such figure")
  )
}

pub fn initials(figures: [Figure]) -> Text {
  figures.map(figure => "{figure.name.first_bytes(1)}").join("")
}
