// What the strips have established so far, and help for a player who's stuck.
import widgets/dialog
import widgets/toasts
import ../hand
import ../rules/evidence { Possibilities, most_counted }
import ../rules/figures { Figure, how_many, kinds }
import ../session
import ../words
import ./carvings { Portrait }
import ./goals { Goals }
import ./sketchbook { Sketchbook }

const must_guess = "You'll have to guess."

pub view Notebook() {
  live cast = session.exhibit.cast()
  live fitting = evidence.possibilities(@cast, session.strips, most_counted)

  <aside class="panel" aria-label="Notebook">
    <h3 class="caption">"Parades that fit your strips"</h3>
    <Evidence fitting={@fitting}/>
    <Sketchbook/>
    <h3 class="caption">"On the ring"</h3>
    <ul id="tally">
      for kind in kinds(@cast) { <Tally figure={kind} carved={how_many(@cast, kind)}/> }
    </ul>
    <h3 class="caption">"Stars"</h3>
    <Goals/>
    <div class="help">
      <button class="small" data-tip="Costs a star" on.click={ask_for_hint(@fitting)}>
        "Hint"
      </button>
      <button class="small" on.click={await give_up()}>"Give up"</button>
    </div>
  </aside>
}

view Evidence(fitting: Possibilities) {
  can_press = session.current.seal.has_clay_to_press()
  (count, meaning) = match fitting {
    :many => ("Many", if can_press { "You need more to go on." } else { must_guess })
    :uncounted => ("?", "These strips are too tangled to count.")
    :exactly(1) => ("1", "You have all that you need.")
    :exactly(several) =>
      ("{several}", if can_press { "Only one is on the seal." } else { must_guess })
  }

  <p class="evidence" class.settled={fitting == :exactly(1)}>
    <strong id="fitting">{count}</strong>
    <span class="aside">{meaning}</span>
  </p>
}

view Tally(figure: Figure, carved: Int) {
  placed = how_many(hand.preview.placed(), figure)

  <li class.complete={placed == carved} class.surplus={placed > carved}>
    <span class="medal"><Portrait figure={figure}/></span>
    <span class="sr-only">"{figure.title}: "</span>
    "{placed} of {carved}"
  </li>
}

fn ask_for_hint(fitting: Possibilities) {
  // No hint is free.
  claim session.play(move: :take_hint) called

  hint = session.current.hint()
  session.play(:take_hint)
  match hint {
    :ring_wins => toasts.show("The curator nods. Roll it out.")
    :slide(slide) => {
      hand.select(slide.index)
      Window.scroll_into_view("wheel")
      toasts.show("The curator slides strip {words.letter(slide.index)} into place.")
    }
    :wrong_pencil => toasts.show("Your strips are all in place, but a pencil mark is wrong.")
    :has_gaps => toasts.show(match session.current.suggested_press(fitting) {
      some(press) => "The curator would press {press.length} figures from a {press.first.name}."
      none => "Your strips are all in place. Pencil in the gaps."
    })
  }
}

fn give_up() {
  detail = "You'll see the whole parade, but this carving won't earn any stars."
  if await dialog.confirm(
    "Give up on this seal?",
    detail: detail,
    accept: "Show me",
    decline: "Keep trying",
  ) {
    session.play(:give_up)
  }
}
