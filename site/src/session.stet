// The game that's open in this tab. The address says which it is, and the browser keeps its state.
import router
import storage
import ./rules/collection { Collection, parse_label }
import ./rules/game { Move }

live saved = storage.slot("parade-on-the-seal", Collection())
pub live progress = @saved.value

// This is read once, so that play in another tab doesn't switch this one's seal.
var resumed = @saved.value.latest()

pub live label = parse_label(router.query("seal") else "") else @resumed
pub live exhibit = @label.exhibit
pub live current = @progress.find(@label) else @label.new_game()
pub live strips = @current.seal.strips()

pub fn play(move: Move) {
  open_label = @label
  @saved.change(it => it.play(open_label, move))
}
