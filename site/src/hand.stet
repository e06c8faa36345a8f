// Which strip the player has picked, and the ways of moving it.
import page
import extra/sortable/dragging
import ./rules/game { Game, Move }
import ./rules/wheel
import ./session
import ./views/dial { Dial }

var picked: Int? = none

// The strip that the buttons under the wheel act on. It's always one that's on the wheel.
pub live selected: Int? = if @picked is some(index) and is_laid(index) { index } else { none }

// `grip` is how many places along the strip it's held, and `start` is where it would be dropped.
pub data Carried { index: Int, grip: F64, start: Int? }

pub var carried: Carried? = none

live drag = dragging.drag<Int>(
  on.lift: pick_up(value),
  on.follow: aim(),
  on.drop: put_down(),
  on.cancel: @carried = none,
)

pub live pointer = @drag.pointer

// The bearing of the grab, since the pointer has moved by the time that it counts as a drag.
var grabbed_bearing = 0.0

// Whether the latest grab became a drag.
var was_dragged = false

// The game as it would be after a drop. Nothing is played until then, so a drag can be canceled.
pub live preview = with_drop(session.current, @carried)

fn with_drop(take current: Game, held: Carried?) -> Game {
  // A preview is free, so it mustn't try a move that asks anything of the seal.
  claim before Game.play(_, move) { move is :lay(_, _) | :lift(_) }

  if held is some(strip) { current.play(strip.drop_move()) }
  current
}

fn Carried.drop_move(self) -> Move {
  if @start is some(start) { :lay(@index, start) } else { :lift(@index) }
}

fn is_laid(index: Int) -> Bool { session.current.start_of(index) is not none }

pub fn select(index: Int) { @picked = index }

// A drag that ends where it began is also sent as a click. A click from a key has a count of 0.
pub fn click_loose(index: Int, event: PointerEvent) {
  if event.click_count == 0 or not @was_dragged { lay(index) }
}

fn lay(index: Int) {
  strip = session.strips.get(index) else return
  start = wheel.roomiest_start(session.current.laid(), strip, session.current.size())
  session.play(:lay(index, start))
  focus(index)
}

pub fn turn(index: Int, places: Int) {
  start = session.current.start_of(index) else return
  session.play(:lay(index, start + places))
}

pub fn lift(index: Int) {
  session.play(:lift(index))
  focus(index)
}

pub fn has_focus(index: Int) -> Bool {
  Window.find("#strip-{index}, #loose-{index}", "id").any(((_, is_focused)) => is_focused)
}

pub fn focus(index: Int) {
  select(index)
  Window.focus(if is_laid(index) { "strip-{index}" } else { "loose-{index}" })
}

// The pointer has gone down on a strip, which may turn out to be a click or a drag.
pub fn grab(index: Int, event: PointerEvent) {
  if not @drag.begin(index, event.handle, on_handle: true) { return }
  @was_dragged = false
  if locate(event.client_x, event.client_y) is some(spot) { @grabbed_bearing = spot.bearing }
}

fn pick_up(index: Int) {
  @was_dragged = true
  strip = session.strips.get(index) else return
  start = session.current.start_of(index)
  middle = F64(strip.figures.size - 1) / 2.0
  @carried = Carried {
    index,
    grip: start.map(place => @grabbed_bearing - F64(place)) else middle,
    start,
  }

  select(index)
  aim()
}

fn aim() {
  held = @carried else return
  spot = locate(@pointer.x, @pointer.y) else return
  start = if spot.is_on_wheel { (spot.bearing - held.grip).round().to_int() } else { none }
  @carried = Carried { ..held, start }
}

fn put_down() {
  held = @carried else return
  @carried = none
  session.play(held.drop_move())
  focus(held.index)
}

task cancel_on_escape {
  run while @carried is not none

  await Window.wait_for_key("Escape")
  let_go()
}

task start_empty_handed {
  restart on session.label

  let_go()
  @picked = none
}

pub fn let_go() {
  @drag.stop()
  @carried = none
}

data Spot { bearing: F64, is_on_wheel: Bool }

fn locate(client_x: F64, client_y: F64) -> Spot? {
  box = try page.rect("#wheel")
  radius = box.width / 2.0
  (x, y) = (client_x - box.x - radius, client_y - box.y - radius)

  // A hand that swings round the wheel often strays a little past its rim.
  is_on_wheel = x.hypot(y) <= 1.15 * radius
  Spot { bearing: Dial { size: session.current.size() }.bearing(x, y), is_on_wheel }
}
