// Why a strip's round gives nothing away: it follows from the cast and the earlier strips.
part of seal

// Two seals that have the same cast, clay and strips answer a press alike, but for its figures.
internal proof fn presses_agree(
  one: Seal,
  one_next: Seal,
  other: Seal,
  other_next: Seal,
  first: Figure,
  length: Int,
) {
  require is_permutation(one.parade, other.parade),
    one.lump == other.lump,
    one.longest == other.longest
  require one.impressions.size == other.impressions.size
  require every at, made in one.impressions { made.strip == other.impressions[at].strip }
  require is_evenly_used(one), is_fair_press(one, one_next, first, length)
  require is_evenly_used(other), is_fair_press(other, other_next, first, length)
  claim one_next.impressions.size == other_next.impressions.size
  claim one_next.impressions.last()?.strip.round == other_next.impressions.last()?.strip.round

  if one_next.impressions.size > one.impressions.size {
    round_can_be_counted(one, one_next, first, length)
    round_can_be_counted(other, other_next, first, length)
  }
}

spec fn times_chosen(impressions: [Impression], first: Figure) -> Int {
  impressions.count(made => made.strip.figures.first() == first)
}

// With three goats, the first three goat strips are of round 0, the next three of round 1, and so
// on.
proof fn round_can_be_counted(was: Seal, now: Seal, first: Figure, length: Int) {
  require is_evenly_used(was), is_fair_press(was, now, first, length)
  require now.impressions.size > was.impressions.size

  spec carved = was.parade.count(figure => figure == first)
  spec made = now.impressions[now.impressions.size - 1]
  claim carved > 0 and made.strip.round == times_chosen(was.impressions, first) / carved

  prove was.parade[made.start] == first
  starts_add_up(was.parade, was.impressions, first, made.start, made.strip.round, was.parade.size)
  count_same(
    was.impressions,
    other => other.strip.figures.first() == first,
    other => other.start < was.parade.size and was.parade.get(other.start) == first,
  )
}

spec fn starts_below(parade: [Figure], impressions: [Impression], first: Figure, end: Int) -> Int {
  impressions.count(made => made.start < end and parade.get(made.start) == first)
}

proof fn starts_add_up(
  parade: [Figure],
  impressions: [Impression],
  first: Figure,
  picked: Int,
  least: Int,
  end: Int,
) {
  require 0 <= end <= parade.size, parade.get(picked) == first
  require impressions.count(made => made.start == picked) == least
  require every place, figure in parade {
    figure != first or least <= impressions.count(made => made.start == place) <= least + 1
  }

  spec carved = parade[..end].count(figure => figure == first)
  claim least * carved
    <= starts_below(parade, impressions, first, end)
    <= least * carved + carved - Int(picked < end)

  if end > 0 {
    starts_add_up(parade, impressions, first, picked, least, end - 1)
    one_more_place(parade, impressions, first, end - 1)
  }
}

proof fn one_more_place(parade: [Figure], impressions: [Impression], first: Figure, place: Int) {
  claim starts_below(parade, impressions, first, place + 1)
    == starts_below(parade, impressions, first, place)
      + if parade.get(place) == first { impressions.count(made => made.start == place) } else { 0 }
}

// The round that's expected of a press is the one that its strip gets.
internal proof fn the_next_round_is_known(was: Seal, now: Seal, first: Figure, length: Int) {
  require is_evenly_used(was), is_fair_press(was, now, first, length)
  claim if was.next_round(first, length) returns some(round) {
    now.impressions.last() is some(made) and made.strip.round == round
  }

  if now.impressions.size > was.impressions.size { round_can_be_counted(was, now, first, length) }
}
