// Everything that a player has done, which is what the browser saves.
import json { Json }
import ./changes { Changes }
import ./exhibits { Exhibit }
import ./game { Game, Move }
import ./seal { is_fair_press }
import ./stars

const last_number = 9999

pub type Number = Int where 1 <= it <= last_number

// Names one carving. In an address, it's written as in "lapis-3".
pub data Label { exhibit: Exhibit, number: Number = 1 }
pub Label is Json

pub fn Label.code(self) -> Text { "{@exhibit.name}-{@number}" }

pub fn parse_label(code: Str) -> Label? {
  (name, some(digits)) = code.cut('-') else return none
  Label { exhibit: try Exhibit.from_name(name), number: try Number.of(try digits.to_int()) }
}

pub fn Label.new_game(self) -> Game {
  claim identical(result, Game(@exhibit.carve(@number)))

  Game(@exhibit.carve(@number))
}

data Entry { label: Label, played: Game }
Entry is Json

pub type Collection {
  // The one that was played most recently comes last.
  entries: List<Entry> = [],
  best_stars: Map<Exhibit, Int> = Map(),
}

pub Collection is Json

pub fn Collection.new() -> Collection { Collection {} }

pub fn Collection.find(self, label: Label) -> Game? {
  claim (result is none) == every entry in @entries { entry.label != label }
  claim if result is some(found) {
    any entry in @entries { entry.label == label and identical(entry.played, found) }
  }

  @entries.last_where(entry => entry.label == label)?.played
}

// The game that the page shows for a label.
pub fn Collection.game_of(self, label: Label) -> Game {
  claim if @find(label) is some(saved) {
    identical(result, saved)
  } else {
    identical(result, label.new_game())
  }

  @find(label) else label.new_game()
}

pub fn Collection.best(self, exhibit: Exhibit) -> Int { @best_stars.get(exhibit) else 0 }

pub fn Collection.latest(self) -> Label {
  @entries.last()?.label else Label { exhibit: :limestone }
}

pub fn Collection.latest_of(self, exhibit: Exhibit) -> Label {
  @entries.last_where(entry => entry.label.exhibit == exhibit)?.label else Label { exhibit }
}

// The exhibit's carvings whose games have been begun, and aren't over.
pub fn Collection.unfinished(self, exhibit: Exhibit) -> List<Label> {
  @entries
    .filter(entry => entry.label.exhibit == exhibit and not entry.played.is_over())
    .map(entry => entry.label)
}

// The next carving of the same exhibit that has no saved game, or `label` if they all have one.
pub fn Collection.unplayed_after(self, take label: Label) -> Label {
  for _ in 0..last_number {
    label.number = label.number % last_number + 1
    if @find(label) is none { break }
  }

  label
}

// Every game but `label`'s is as it was.
spec fn keeps_the_others(was: Collection, now: Collection, label: Label) -> Bool {
  every other: Label {
    other == label or identical(now.find(other), was.find(other))
  }
}

// Returns what the move changed.
pub fn Collection.play(edit self, label: Label, move: Move) -> ignorable Changes {
  // The move is made once, in the game that it names, which becomes the latest.
  spec was = (old self).game_of(label)
  claim @find(label) is some(now) and identical(now, was.after(move))
  claim if not was.is_over() and move is :press(first, length) {
    is_fair_press(was.seal, @game_of(label).seal, first, length)
  }

  claim identical(result, @game_of(label).changes_since(was))
  claim @latest() == label
  claim keeps_the_others(old self, self, label)

  // No move reopens a game that's over, whichever game it names.
  claim every other: Label {
    if (old self).find(other) is some(ended) and ended.is_over() {
      @find(other) is some(kept) and identical(kept, ended)
    }
  }

  // A seal keeps the most stars that it has had, so those that were earned are never taken away.
  claim every exhibit: Exhibit {
    had = (old self).best(exhibit)
    @best(exhibit)
      == if exhibit == label.exhibit {
        max(had, stars.earned(@game_of(label), exhibit.par))
      } else {
        had
      }
  }

  earlier = @game_of(label)
  played = earlier.after(move)
  changed = played.changes_since(earlier)
  @best_stars[label.exhibit] = max(@best(label.exhibit), stars.earned(played, label.exhibit.par))
  @keep(label, played)
  changed
}

fn Collection.keep(edit self, label: Label, take played: Game) {
  claim @find(label) is some(kept) and identical(kept, played)
  claim @latest() == label and identical(@best_stars, old @best_stars)
  claim keeps_the_others(old self, self, label)

  proof dropping_a_label(@entries, label)
  @entries.retain(entry => entry.label != label)
  @entries.push(Entry { label, played })
}

proof fn dropping_a_label(entries: [Entry], dropped: Label) {
  claim every other: Label {
    other == dropped
      or identical(
        entries.filter(entry => entry.label != dropped).last_where(entry => entry.label == other),
        entries.last_where(entry => entry.label == other),
      )
  }

  if entries.size > 0 { dropping_a_label(entries[..entries.size - 1], dropped) }
}
