import ./evidence
import ./ring
import ./spelling { spelled }

test "the seals grow from seven figures to eighteen" {
  expect Exhibit.all.map(exhibit => exhibit.cast().size) == [7, 10, 12, 14, 16, 18]
}

test "a carving has its exhibit's cast and clay, and no scrap holds half of it" (
  exhibit: Exhibit,
  number: Int,
) {
  carving = exhibit.carve(number)
  expect carving.cast() == exhibit.cast()
  expect carving.clay_left() == exhibit.lump and exhibit.par < exhibit.lump
  expect 2 * carving.longest < carving.parade.size
}

test "following the curator leaves one parade, within par" (exhibit: Exhibit, number: Int) {
  var carving = exhibit.carve(number)
  while exhibit.par - carving.clay_used() >= 2 {
    first = curator.next_start(exhibit.cast(), carving.strips()) else panic("there's a cast")
    carving.press(first, min(exhibit.longest, exhibit.par - carving.clay_used()))
  }

  expect evidence.possibilities(exhibit.cast(), carving.strips(), 20) == :exactly(1)
}

test "another number gives another parade" {
  expect not ring.is_rotation(Exhibit.lapis.carve(1).parade, Exhibit.lapis.carve(2).parade)
}

test "a number keeps its parade, so that links to it go on working" {
  expect Exhibit.limestone.carve(1).parade == spelled("dgkgdgc")
  expect Exhibit.lapis.carve(1).parade == spelled("kdkgdggkdgdgdggkdg")
}
