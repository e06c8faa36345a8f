// Wording that several views share.
import ./rules/figures { names }
import ./rules/seal { Strip }

// Strips are lettered from A. No lump of clay is large enough to get past Z.
pub fn letter(index: Int) -> Text { "{Char(u8(65 + index % 26))}" }

pub fn describe(index: Int, strip: Strip) -> Text {
  "Strip {letter(index)}: {names(strip.figures)}"
}
