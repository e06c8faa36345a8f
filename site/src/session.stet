// The game that's open in this tab. The address says which it is, and the browser keeps its state.
import router
import storage
import widgets/toasts
import ./rules/collection { Collection, Label, parse_label }
import ./rules/exhibits { Exhibit }
import ./rules/game { Move }
import ./rules/history { History, Step }

live saved = storage.slot("parade-on-the-seal", Collection())
pub live progress = @saved.value

// This is read once, so that play in another tab doesn't switch this one's seal.
var resumed = @saved.value.latest()

pub live label = parse_label(router.query("seal") else "") else @resumed
pub live exhibit = @label.exhibit
pub live current = @progress.game_of(@label)
pub live strips = @current.seal.strips()

task check_the_link {
  restart on router.url

  if router.query("seal") is some(code) and parse_label(code) is none {
    warn_about_the_link()
  } else {
    warn_about_the_link.stop()
  }
}

// A toast with a button is the kind that goes when its action is stopped.
action warn_about_the_link() {
  restart if running

  text = "This link names no carving, so {@exhibit.name} no. {@label.number} is open instead."
  _ = await toasts.show_with_button(text, "OK", kind: :warning, duration: 0s)
}

var past = History()
pub live undoable = @past.undoable(@label, @current)

// What an undo took back. `count` tells two that are alike apart.
pub data Undone { label: Label, step: Step, count: Int }

// Any other move clears this.
var last_undone: Undone? = none

// This is none unless the latest move was an undo in the game that's open.
pub live undone: Undone? = if @last_undone?.label == @label { @last_undone } else { none }

// Returns whether the move changed a strip, a pencil mark or a sketch.
pub fn play(move: Move) -> ignorable Bool {
  open_label = @label
  changed = @saved.change(it => it.play(open_label, move))
  @past.record(open_label, Step { move, changed })
  @last_undone = none
  warn_about_the_link.stop()

  // The button that ended the game goes with it, and on a phone it was far down the page.
  if @current.is_over() {
    Window.focus("finale")
    Window.scroll_into_view("masthead")
  }

  not changed.is_empty()
}

pub fn undo() {
  step = @undoable else return
  count = (@last_undone?.count else 0) + 1
  if play(:undo(step.changed)) { @last_undone = Undone { label: @label, step, count } }
}

pub fn open_exhibit(chosen: Exhibit) {
  if chosen != @exhibit { open(@progress.latest_of(chosen)) }
}

pub fn open_new_carving() { open(@progress.unplayed_after(@label)) }

pub fn open(next: Label) {
  router.push("?seal={next.code()}")
  Window.scroll_into_view("masthead")
}
