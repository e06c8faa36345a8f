// The moves that can be taken back, for each game. It isn't saved.
import ./changes { Changes }
import ./collection { Label }
import ./game { Game, Move }

// A move that changed something.
pub data Step { move: Move, changed: Changes }

pub type History { steps: Map<Label, List<Step>> = Map() }

pub fn History.new() -> History { History {} }

spec fn History.of(self, label: Label) -> [Step] {
  if @steps.get(label) is some(steps) { steps } else { [] }
}

// The step that Undo would take back, in the game that has this label.
pub fn History.undoable(self, label: Label, current: Game) -> Step? {
  claim if @of(label).last() is some(step) and current.can_undo(step.changed) {
    identical(result, some(step))
  } else {
    result is none
  }

  last = try (try @steps.get(label)).last()
  if current.can_undo(last.changed) { last } else { none }
}

// Notes a move that has been made in a game. An undo takes the last step off.
pub fn History.record(edit self, label: Label, take step: Step) {
  spec had = (old self).of(label)
  claim if step.changed.is_empty() {
    identical(@of(label), had)
  } else if step.move is :undo(_) {
    identical(@of(label), had[..max(had.size - 1, 0)])
  } else {
    identical(@of(label), had + [step])
  }

  // A move never gets into another game's history.
  claim every other: Label {
    other == label or identical(@of(other), (old self).of(other))
  }

  if step.changed.is_empty() { return }
  edit steps = @steps.get_or_insert(label, [])
  if step.move is :undo(_) { _ = steps.pop() } else { steps.push(step) }
}
