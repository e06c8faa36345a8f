// Undo's button, its shortcut and the line that says what it did.
import widgets/shortcuts
import ../hand
import ../rules/history { Step }
import ../session
import ../steady
import ../words { letter }

// The button and the shortcut both come here. A strip that's being dragged is let go first, and one
// that has the focus keeps it, even if it goes between the wheel and the tray.
fn take_back_a_move() {
  step = session.undoable else return
  focused = step.changed.starts.keys().first_where(index => hand.has_focus(index))
  hand.let_go()
  session.undo()
  if focused is some(index) { hand.focus(index) }
}

const commands = [shortcuts.Command { id: true, label: "Undo", keys: "mod+z" }]

var listener = shortcuts.Listener()

pub fn hear(event: KeyEvent) {
  if @listener.press(event, commands) is not none { take_back_a_move() }
}

pub view UndoButton() {
  <button id="undo" disabled={session.undoable is none} on.click={take_back_in_place()}>
    "Undo"
  </button>
}

// An undo can resize much of the page, and the next tap has to find the button where it was.
action take_back_in_place() {
  queue if running

  await steady.keep_in_place("#undo", () => take_back_a_move())
}

// This runs each time that the player stops undoing: at any other move, or when another game opens.
task end_the_run_of_undos {
  run while session.undone is none

  steady.give_back_the_room()
}

// This isn't a toast, since on a phone those would cover the button.
pub view UndoLine() {
  <p id="undone" class="aside" role="status">
    if session.undone is some(undone) {
      // A new element makes a screen reader say the same words again.
      <span key={undone.count}>"Undid {describe(undone.step)}"</span>
    }
  </p>
}

fn describe(step: Step) -> Text {
  match step.move {
    :lay(index, _) | :lift(index) => "moving strip {letter(index)}"
    :pencil(place, figure) => "penciling a {figure.name} into place {place + 1}"
    :erase(place) => "erasing place {place + 1}"
    :sketch => "making sketch {step.changed.sketches.keys()[0]}"
    :rub_out(number) => "rubbing out sketch {number}"
    :put_back(number) => "putting sketch {number} on the wheel"
    :take_hint => "moving strip {letter(step.changed.starts.keys()[0])}, but the hint still counts"
    :press(_, _) | :undo(_) | :roll_out | :give_up => panic("this is never a step")
  }
}
