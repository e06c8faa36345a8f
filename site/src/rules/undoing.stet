// How a game takes a move back. Only strips, pencil marks and sketches ever go back, so a player
// can't learn something from the seal and then have it for nothing.
part of game

// What a move changed, given the game before it. A new strip isn't a change, wherever it landed.
pub fn Game.changes_since(self, was: Game) -> Changes {
  Changes {
    starts: changes.between(was.starts, @starts, was.seal.impressions.size),
    pencil: changes.between(was.pencil, @pencil, was.size()),
    sketches: changes.between(was.sketches, @sketches, most_sketches + 1),
  }
}

// Another tab may have played since the move, and Undo mustn't wipe out what it did.
pub fn Game.can_undo(self, changed: Changes) -> Bool {
  not @is_over()
    and changes.are_intact(changed.starts, @starts)
    and changes.are_intact(changed.pencil, @pencil)
    and changes.are_intact(changed.sketches, @sketches)
    and changed.starts.all((index, _) => 0 <= index < @seal.impressions.size)
    and changed.sketches.all((number, change) => @could_keep(number, change.was))
}

// A sketch that comes back has to be one that could be sketched.
fn Game.could_keep(self, number: Int, sketch: List<Figure>?) -> Bool {
  sketch is none
    or (1 <= number <= most_sketches
      and sketches.admission(@sketches, sketch, @seal.cast()) is :numbered(_))
}

fn Game.undo(edit self, changed: Changes) {
  if not @can_undo(changed) { return }
  changes.revert(changed.starts, edit @starts)
  changes.revert(changed.pencil, edit @pencil)
  changes.revert(changed.sketches, edit @sketches)
}

// `undone` is `later`, except that whatever differs between `was` and `now` is as in `was`.
pub spec fn is_undone(was: Game, now: Game, later: Game, undone: Game) -> Bool {
  (every index in 0..later.seal.impressions.size {
    is_moved = index < was.seal.impressions.size and not same_strip(was, now, index)
    same_strip(undone, if is_moved { was } else { later }, index)
  })
    and (every place in 0..was.seal.parade.size {
      same_mark(undone, if same_mark(was, now, place) { later } else { was }, place)
    })
    and every number: Int {
      same_sketch(undone, if same_sketch(was, now, number) { later } else { was }, number)
    }
}

// A move took `was` to `now`, and anything may have happened between that and `later`. Undo
// restores all that the move changed, and disturbs nothing else.
pub proof fn undo_restores_just_what_changed(was: Game, now: Game, later: Game) {
  claim if now.changes_since(was) returns changed
      and later.can_undo(changed)
      and later.after(:undo(changed)) returns undone {
    is_undone(was, now, later, undone)
  }
}

// Undo only overwrites what the move itself left, so it never costs the player any later work.
pub proof fn undo_loses_no_later_work(was: Game, now: Game, later: Game, key: Int) {
  claim if now.changes_since(was) returns changed and later.after(:undo(changed)) returns undone {
    (same_strip(later, now, key) or same_strip(undone, later, key))
      and (same_mark(later, now, key) or same_mark(undone, later, key))
      and (same_sketch(later, now, key) or same_sketch(undone, later, key))
  }
}

// There's nothing to undo just when every strip, pencil mark and sketch is as it was.
pub proof fn a_move_is_a_change(was: Game, now: Game) {
  claim if now.changes_since(was) returns changed {
    changed.is_empty()
      == ((every index in 0..was.seal.impressions.size { same_strip(was, now, index) })
        and (every place in 0..was.seal.parade.size { same_mark(was, now, place) })
        and every number: Int { same_sketch(was, now, number) })
  }
}

// No sketch is a rotation of another.
pub spec fn has_distinct_sketches(played: Game) -> Bool {
  every one, sketch in played.sketches {
    every other, rival in played.sketches { one == other or not ring.is_recut(sketch, rival) }
  }
}

// Unless it ends the game, a move that has just been made can be taken back.
pub proof fn the_last_move_can_be_undone(was: Game, move: Move) {
  require has_distinct_sketches(was) and move is not :undo(_)
  claim if was.after(move) returns now
      and not now.is_over()
      and now.changes_since(was) returns changed {
    now.can_undo(changed)
  }
}
