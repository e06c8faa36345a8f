// Everything that a player has done, which is what the browser saves.
import json { Json }
import ./exhibits { Exhibit }
import ./game { Game, Move }
import ./stars

const last_number = 9999

// Older games are forgotten, so that saving stays quick.
const kept_per_exhibit = 8

pub type Number = Int where 1 <= it <= last_number

// Names one carving. In an address, it's written as in "lapis-3".
pub data Label { exhibit: Exhibit, number: Number = 1 }
pub Label is Json

pub fn Label.code(self) -> Text { "{@exhibit.name}-{@number}" }

pub fn parse_label(code: Str) -> Label? {
  (name, some(digits)) = code.cut('-') else return none
  Label { exhibit: try Exhibit.from_name(name), number: try Number.of(try digits.to_int()) }
}

pub fn Label.new_game(self) -> Game { Game(@exhibit.carve(@number)) }

data Entry { label: Label, played: Game }
Entry is Json

pub type Collection {
  // The one that was played most recently comes last.
  entries: List<Entry> = [],
  best_stars: Map<Exhibit, Int> = Map(),
}

pub Collection is Json

pub fn Collection.new() -> Collection { Collection {} }

pub fn Collection.find(self, label: Label) -> Game? {
  @entries.last_where(entry => entry.label == label)?.played
}

pub fn Collection.best(self, exhibit: Exhibit) -> Int { @best_stars.get(exhibit) else 0 }

pub fn Collection.latest(self) -> Label {
  @entries.last()?.label else Label { exhibit: :limestone }
}

pub fn Collection.latest_of(self, exhibit: Exhibit) -> Label {
  @entries.last_where(entry => entry.label.exhibit == exhibit)?.label else Label { exhibit }
}

// The next carving of the same exhibit that has no saved game.
pub fn Collection.unplayed_after(self, take label: Label) -> Label {
  loop {
    label.number = label.number % last_number + 1
    if @find(label) is none { return label }
  }
}

pub fn Collection.play(edit self, label: Label, move: Move) {
  // Stars that have been earned are never taken away.
  claim every exhibit: Exhibit { @best(exhibit) >= (old self).best(exhibit) }

  var played = @find(label) else label.new_game()
  played.play(move)
  @best_stars[label.exhibit] = max(@best(label.exhibit), stars.earned(played, label.exhibit.par))

  @entries.retain(entry => entry.label != label)
  @entries.push(Entry { label, played })
  siblings = @entries.map(entry => entry.label).filter(other => other.exhibit == label.exhibit)
  if siblings.size > kept_per_exhibit { @entries.retain(entry => entry.label != siblings[0]) }
}
