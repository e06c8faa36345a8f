// The notebook's page of rival parades.
import icons { Icon }
import widgets/toasts
import ../rules/figures { Figure, names }
import ../rules/sketches { Admission, Verdict, most_sketches }
import ../session
import ../words
import ./carvings { Portrait }

pub view Sketchbook() {
  <section id="sketchbook" aria-label="Sketches">
    <div class="heading">
      <h3 class="caption">"Sketches"</h3>
      <button id="sketch-ring" class="small" on.click={sketch_ring()}>"Sketch this ring"</button>
    </div>
    <ul aria-live="polite">
      for number in 1..=most_sketches {
        sketch = session.current.sketches.get(number) else continue
        <Sketch number={number} figures={sketch} verdict={session.current.verdict(sketch)}/>
      }
    </ul>
  </section>
}

view Sketch(number: Int, figures: [Figure], verdict: Verdict) {
  <li id="sketch-{number}" class.struck={verdict != :stands}>
    <div class="heading">
      <p class="verdict" aria-atomic="true">
        <span class="title">"Sketch {number}"</span>
        match verdict {
          :stands => <span class="sr-only">" stands"</span>
          :misfit(index) => " struck out by strip {words.letter(index)}"
          :tried => " struck out, as you've tried it"
        }
      </p>
      <button
        class="small ghost icon"
        aria-label="Rub out sketch {number}"
        data-tip="Rub out"
        on.click={rub_out(number)}
      >
        <Icon name={icons.eraser}/>
      </button>
    </div>
    <div class="figures" role="img" aria-label={names(figures)}>
      for place, figure in figures key place {
        <span class="cell"><Portrait figure={figure}/></span>
      }
    </div>
  </li>
}

fn sketch_ring() {
  if refusal(session.current.admission()) is some(why) {
    toasts.show(why)
  } else {
    session.play(:sketch)
  }
}

fn refusal(admission: Admission) -> Text? {
  match admission {
    :numbered(_) => none
    :not_full => "A ring with a gap or a clash can't be sketched."
    :wrong_cast => "This ring doesn't have the seal's exact cast, so it can't be sketched."
    :same_as(number) => "You already have this parade, as sketch {number}."
    :no_room => "The notebook holds only four sketches. Rub one out first."
  }
}

fn rub_out(number: Int) {
  session.play(:rub_out(number))
  Window.focus("sketch-ring")
}
