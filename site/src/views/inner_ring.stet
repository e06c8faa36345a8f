// The ring inside the strips, which shows the player's answer. Its gaps can be penciled in.
import widgets/dialog
import ../rules/figures { Figure, how_many, kinds }
import ../rules/game { Move }
import ../rules/wheel { Reading }
import ../session
import ./carvings { Carving, Portrait }
import ./dial { Dial }

pub view Place(shape: Dial, place: Int, reading: Reading, on.pick) {
  live is_open = reading is :blank | :penciled(_)

  fn pick() {
    if @is_open { on.pick() }
  }

  <g
    class="place"
    class.blank={reading == :blank}
    class.penciled={reading is :penciled(_)}
    class.clash={reading == :clash}
    transform="rotate({shape.degrees(F64(place))})"
    role={if @is_open { "button" } else { "img" }}
    tabindex={if @is_open { 0 }}
    aria-label="Place {place + 1}: {describe(reading)}"
    on.click={pick()}
    on.keydown.enter.prevent={pick()}
    on.keydown.space.prevent={pick()}
  >
    <path class="inlay" d={shape.tile()}/>
    <g transform="translate(0 {-shape.ring()}) scale(0.9)">
      match reading {
        :shown(figure) | :penciled(figure) => <Carving figure={figure}/>
        :clash => <path class="cross" d="M-14-14l28 28m0-28-28 28"/>
        :blank => <text class="unknown" y="14" transform="rotate({-shape.degrees(F64(place))})">
          "?"
        </text>
      }
    </g>
  </g>
}

fn describe(reading: Reading) -> Text {
  match reading {
    :blank => "empty"
    :clash => "the strips disagree"
    :shown(figure) => figure.name
    :penciled(figure) => "{figure.name}, penciled in"
  }
}

pub view PencilDialog(place: Int, on.close) {
  fn choose(move: Move) {
    session.play(move)
    on.close()
  }

  <dialog.Dialog aria-label="Pencil in a figure" on.close={on.close()}>
    <h2>"Who walks here?"</h2>
    <p class="aside">"A guess costs no clay. A strip that you lay over it takes its place."</p>
    <div class="choices">
      for kind in kinds(session.current.seal.cast()) {
        <Choice figure={kind} on.click={choose(:pencil(place, kind))}/>
      }
    </div>
    <footer>
      if session.current.readings().get(place) is some(:penciled(_)) {
        <button on.click={choose(:erase(place))}>"Erase"</button>
      }
      <button on.click={on.close()}>"Cancel"</button>
    </footer>
  </dialog.Dialog>
}

view Choice(figure: Figure, on.click) {
  missing =
    how_many(session.current.seal.cast(), figure) - how_many(session.current.placed(), figure)

  <button
    class="plain figure-tile"
    class.used-up={missing <= 0}
    aria-label="Pencil in a {figure.name}"
    on.click={on.click()}
  >
    <Portrait figure={figure}/>
    "{max(missing, 0)} left"
  </button>
}
