// Which strip the player has picked, and the ways of moving it.
import ./rules/wheel
import ./session

var picked: Int? = none

// The strip that the buttons under the wheel act on. It's always one that's on the wheel.
pub live selected: Int? = if @picked is some(index)
    and session.current.start_of(index) is not none {
  index
} else {
  none
}

pub fn select(index: Int) { @picked = index }

pub fn lay(index: Int) {
  strip = session.strips.get(index) else return
  session.play(
    :lay(index, wheel.roomiest_start(session.current.laid(), strip, session.current.size()))
  )
  hold(index)
}

pub fn turn(index: Int, places: Int) {
  start = session.current.start_of(index) else return
  session.play(:lay(index, start + places))
}

pub fn lift(index: Int) {
  session.play(:lift(index))
  hold(index)
}

// A strip has the same id in the tray as on the wheel, so the focus can follow it.
fn hold(index: Int) {
  select(index)
  Window.focus("strip-{index}")
}
