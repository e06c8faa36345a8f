// The strips that aren't on the wheel. The newest comes first, so it lands right under the bench.
import ../hand
import ../rules/ring
import ../session
import ../words
import ./materials { FlatStrip }

pub view Tray() {
  live loose =
    ring.places(session.strips.size).filter(index => session.current.start_of(index) is none)

  <section id="tray" class="panel" aria-label="Tray">
    <h3 class="caption">"Tray"</h3>
    if @loose.is_empty() {
      <p class="aside">"Strips that aren't on the wheel wait here."</p>
    }
    <div class="strips">
      for index in @loose.reversed() {
        strip = session.strips.get(index) else continue
        <button
          id="loose-{index}"
          class="plain loose"
          aria-label={words.describe(index, strip)}
          class.away={hand.carried?.index == index}
          on.click={hand.click_loose(index, event)}
          on.pointerdown={hand.grab(index, event)}
        >
          <span class="tag">{words.letter(index)}</span>
          <FlatStrip figures={strip.figures}/>
        </button>
      }
    </div>
    <Ghost/>
  </section>
}

// A strip that's being carried follows the pointer until it's over the wheel.
view Ghost() {
  if hand.carried is some(held) and held.start is none {
    strip = session.strips.get(held.index) else return
    <div class="carried" style.left="{hand.pointer.x}px" style.top="{hand.pointer.y}px">
      <FlatStrip figures={strip.figures}/>
    </div>
  }
}
