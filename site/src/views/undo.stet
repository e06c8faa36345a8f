// Taking a move back.
import browser
import page
import widgets/shortcuts
import ../hand
import ../rules/history { Step }
import ../session
import ../words { letter }

const commands = [shortcuts.Command { id: true, label: "Undo", keys: "mod+z" }]

var listener = shortcuts.Listener()

pub fn hear(event: KeyEvent) {
  if @listener.press(event, commands) is not none { hand.undo() }
}

// What keeps Undo in its place, in pixels. The page stays long enough to scroll this far, and
// padding above the wheel makes up what scrolling can't.
pub data Hold { scroll: F64 = 0.0, padding: F64 = 0.0 }

pub var hold = Hold {}

task let_the_page_settle {
  run while session.undone?.label != session.label

  @hold = Hold {}
}

// An undo can resize much of the page, and the next tap has to find the button where it was.
action undo_in_place() {
  queue if running

  was = page.rect("#undo") else return
  hand.undo()
  await next_draw()
  now = page.rect("#undo") else return
  wanted = window.scroll_y + now.y - was.y - @hold.padding
  scroll = max(wanted.ceil(), 0.0)
  @hold = Hold { scroll, padding: scroll - wanted }
  await next_draw()
  window.scroll_to(top: scroll, behavior: :instant)
}

pub view UndoButton() {
  <button id="undo" disabled={session.undoable is none} on.click={undo_in_place()}>"Undo"</button>
}

// This isn't a toast, since on a phone those would cover the button.
pub view UndoLine() {
  <p id="undone" class="aside" role="status">
    if session.undone is some(undone) and undone.label == session.label {
      // A new element makes a screen reader say the same words again.
      <span key={undone.count}>"Undid {describe(undone.step)}"</span>
    }
  </p>
}

fn describe(step: Step) -> Text {
  match step.move {
    :lay(index, _) | :lift(index) => "moving strip {letter(index)}"
    :pencil(place, figure) => "penciling a {figure.name} into place {place + 1}"
    :erase(place) => "erasing place {place + 1}"
    :sketch => "making sketch {step.changed.sketches.keys()[0]}"
    :rub_out(number) => "rubbing out sketch {number}"
    :put_back(number) => "putting sketch {number} on the wheel"
    :take_hint => "moving strip {letter(step.changed.starts.keys()[0])}, but the hint still counts"
    :press(_, _) | :undo(_) | :roll_out | :give_up => panic("this is never a step")
  }
}
