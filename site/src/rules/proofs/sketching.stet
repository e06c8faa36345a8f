// Why the forecast compares every pair of standing sketches.
part of game

// Two standing sketches have two places in the list of those that stand.
proof fn both_are_listed(played: Game, one: Int, other: Int, last: Int) {
  require one != other, one >= 1, other >= 1
  require played.sketches.has(one) and is_standing(played, played.sketches[one])
  require played.sketches.has(other) and is_standing(played, played.sketches[other])

  spec listed = standing_up_to(played, last)
  claim if one <= last { listed.has(played.sketches[one]) }
  claim if other <= last { listed.has(played.sketches[other]) }
  claim if one <= last and other <= last {
    any at, a in listed {
      any elsewhere, b in listed {
        at != elsewhere and a == played.sketches[one] and b == played.sketches[other]
      }
    }
  }

  if last >= 1 { both_are_listed(played, one, other, last - 1) }
}
