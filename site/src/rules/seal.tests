import ./spelling { spelled }

// The goats' ties go to the last one, then the first, and then the middle one.
fn small_seal(lump: Size = 20) -> Seal { Seal(spelled("kgdgcg"), [0, 2, 0, 3, 0, 1], lump, 4) }

test "each goat is started from once before any is started from twice" {
  var seal = small_seal()
  for _ in 0..4 { seal.press(:goat, 3) }
  expect seal.strips().map(strip => strip.figures) == ["gkg", "gdg", "gcg", "gkg"].map(spelled)
  expect seal.strips().map(strip => strip.round) == [0, 0, 0, 1]
}

test "rolling over a figure doesn't count as starting from it" {
  var seal = small_seal()
  seal.press(:crane, 2)
  seal.press(:goat, 2)
  expect seal.impressions.map(made => made.start) == [4, 5]
}

test "the clay can be spent to the last unit, and no further" {
  var seal = small_seal(lump: 7)
  seal.press(:king, 4)
  expect seal.press(:king, 4) fails Refusal.too_little_clay
  seal.press(:king, 3)
  expect seal.clay_left() == 0
}

test "a press that's refused costs nothing" {
  var seal = small_seal()
  expect seal.press(:lion, 3) fails Refusal.not_carved
  expect seal.press(:king, each(-1, 0, 1, 5)) fails Refusal.wrong_length
  expect seal.clay_left() == 20
}

test "a strip's round tells a player nothing that they couldn't count" (firsts: List<Figure>) {
  var seal = small_seal(lump: 2 * firsts.size)
  for first in firsts.filter(figure => seal.parade.has(figure)) {
    earlier = seal.strips().count(strip => strip.figures[0] == first)
    seal.press(first, 2)
    expect seal.strips().last()?.round == earlier / figures.how_many(seal.parade, first)
  }
}

test "a saved seal whose strip was tampered with doesn't load" {
  var seal = small_seal()
  seal.press(:king, 2)
  saved = json.encode(seal)
  expect json.try_decode<Seal>(saved) == seal
  expect json.try_decode<Seal>(saved.replace(`["king","goat"]`, `["king","crane"]`)) is none
}
