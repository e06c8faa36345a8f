// The wheel, with its advice and its buttons.
import icons { Icon }
import ../hand
import ../session
import ./advice { advise }
import ./turntable { Turntable }
import ./undo { UndoButton, UndoLine }

pub view Worktable() {
  live counsel = advise(hand.preview)
  live is_ready =
    session.current.answer() is some(answer) and not session.current.has_ruled_out(answer)

  <section class="worktable" aria-label="Assemble the parade">
    <Turntable/>
    <p id="advice" role="status" class.problem={@counsel.is_warning}>{@counsel.text}</p>
    <div class="tools">
      <UndoButton/>
      <StripTools/>
      <button class="primary" disabled={not @is_ready} on.click={session.play(:roll_out)}>
        "Roll out the parade"
      </button>
    </div>
    <UndoLine/>
  </section>
}

view StripTools() {
  fn turn(places: Int) { hand.turn(hand.selected else return, places) }
  fn lift() { hand.lift(hand.selected else return) }

  <Tool label="Slide counterclockwise" on.click={turn(-1)}><Icon name={icons.rotate_ccw}/></Tool>
  <Tool label="Slide clockwise" on.click={turn(1)}><Icon name={icons.rotate_cw}/></Tool>
  <Tool label="Return to the tray" on.click={lift()}><Icon name={icons.inbox}/></Tool>
}

view Tool(label: Str, children: view(), on.click) {
  <button
    class="icon"
    aria-label={label}
    data-tip={label}
    disabled={hand.selected is none}
    on.click={on.click()}
  >
    children()
  </button>
}
