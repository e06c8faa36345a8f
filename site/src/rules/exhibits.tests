import codec
import sha256
import ./evidence
import ./ring
import ./spelling { initials }

test "the seals grow from seven figures to eighteen" {
  expect Exhibit.all.map(exhibit => exhibit.cast().size) == [7, 10, 12, 14, 16, 18]
}

test "a carving has its exhibit's cast and clay, and no scrap holds half of it" (
  exhibit: Exhibit,
  number: Int,
) {
  carving = exhibit.carve(number)
  expect carving.cast() == exhibit.cast()
  expect carving.clay_left() == exhibit.lump and exhibit.par < exhibit.lump
  expect 2 * carving.longest < carving.parade.size
}

test "following the curator leaves one parade, within par" (exhibit: Exhibit, number: Int) {
  var carving = exhibit.carve(number)
  while exhibit.par - carving.clay_used() >= 2 {
    first = curator.next_start(exhibit.cast(), carving.strips()) else panic("there's a cast")
    carving.press(first, min(exhibit.longest, exhibit.par - carving.clay_used()))
  }

  expect evidence.possibilities(exhibit.cast(), carving.strips(), 20) == :exactly(1)
}

test "another number gives another parade" {
  expect not ring.is_rotation(Exhibit.lapis.carve(1).parade, Exhibit.lapis.carve(2).parade)
}

// A carving's parade, and then the strips that start from each occurrence of each figure, in the
// order that the seal gives them.
fn survey(exhibit: Exhibit, number: Int) -> Text {
  carving = exhibit.carve(number)
  var text = "{initials(carving.parade)}:"
  for kind in figures.kinds(exhibit.cast()) {
    var pressed = copy carving
    for _ in 0..figures.how_many(exhibit.cast(), kind) {
      pressed.press(kind, min(exhibit.longest, 5))
    }

    for strip in pressed.strips() { text.add(" {initials(strip.figures)}") }
  }

  text
}

// People have links to these carvings, so if one of the next two tests fails, mend the code. A new
// cast, par, curator or count of parades can each change which shuffle a number ends up with.
test "the first carving of each seal keeps its parade and its strips" {
  expect Exhibit.all.map(exhibit => survey(exhibit, 1)) == [
    "dgkgdgc: kgd dgc dgk gdg gkg gcd cdg",
    "dcgggddkdc: kdcd dkdc dcdc dcgg ddkd gddk gggd ggdd cdcg cggg",
    "cbcdgbbbgdgk: kcbc dgbb dgkc gdgk gkcb gbbb cbcd cdgb bgdg bbbg bcdg bbgd",
    "lllggcgkkdlcdd: kdlcd kkdlc ddlll dlllg dlcdd gcgkk gkkdl ggcgk cgkkd cddll llggc lcddl lllgg lggcg",
    "kbdcbdlbglcgkcgd: kcgdk kbdcb dcbdl dkbdc dlbgl glcgk gkcgd gdkbd cgdkb cgkcg cbdlb bdcbd bglcg bdlbg lcgkc lbglc",
    "kdkgdggkdgdgdggkdg: kgdgg kdgdg kdgkd kdkgd dgdgg dkgdg dggkd dgkdk dggkd dgdgd gkdgd gdggk gkdkg ggkdg gdgdg ggkdg gdggk gkdgk",
  ]
}

test "every link has a carving, and keeps its parade and its strips" {
  set_time_limit(5m)
  digests = Exhibit.all.map(exhibit => {
    surveys = List.filled_by(9999, at => survey(exhibit, at + 1))
    codec.hex(sha256.sha256(surveys.join("\n"))[..4])
  })

  expect digests == ["3eb922b0", "930ce771", "ac89820a", "7fae073c", "0a2dabe9", "d2662a94"]
}
