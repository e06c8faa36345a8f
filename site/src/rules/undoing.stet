// How a game takes a move back. Only strips, pencil marks and sketches ever go back, so a player
// can't learn something from the seal and then have it for nothing.
part of game

// What a move changed, given the game before it. A new strip isn't a change, wherever it landed.
pub fn Game.changes_since(self, was: Game) -> Changes {
  Changes {
    starts: changes.between(was.starts, @starts, was.seal.impressions.size),
    pencil: changes.between(was.pencil, @pencil, was.size()),
    sketches: changes.between(was.sketches, @sketches, most_sketches + 1),
  }
}

// Another tab may have played since the move, and Undo mustn't wipe out what it did.
pub fn Game.can_undo(self, changed: Changes) -> Bool {
  not @is_over()
    and changes.are_intact(changed.starts, @starts)
    and changes.are_intact(changed.pencil, @pencil)
    and changes.are_intact(changed.sketches, @sketches)
    and changed.starts.all((index, _) => 0 <= index < @seal.impressions.size)
    and changed.sketches.all((number, change) => @could_keep(number, change.was))
}

// A sketch that comes back has to be one that could be sketched.
fn Game.could_keep(self, number: Int, sketch: List<Figure>?) -> Bool {
  sketch is none
    or (1 <= number <= most_sketches
      and sketches.admission(@sketches, sketch, @seal.cast()) is :numbered(_))
}

fn Game.undo(edit self, changed: Changes) {
  if not @can_undo(changed) { return }
  changes.revert(changed.starts, edit @starts)
  changes.revert(changed.pencil, edit @pencil)
  changes.revert(changed.sketches, edit @sketches)
}
