// The notebook's page of rival parades.
import icons { Icon }
import widgets/toasts
import ../rules/ring
import ../rules/sketches { Admission, Row }
import ../session
import ../words
import ./carvings { Portrait }

pub view Sketchbook() {
  live rows = sketches.numbers.filter_map(number => session.current.row(number))

  <section id="sketchbook" aria-label="Sketches">
    <div class="heading">
      <h3 class="caption">"Sketches"</h3>
      <button id="sketch-ring" class="small" on.click={sketch_ring()}>"Sketch this ring"</button>
    </div>
    <ul aria-live="polite">
      for row in @rows { <Sketch row={row}/> }
    </ul>
    if @rows.first_where(row => row.verdict == :stands) is some(model)
        and @rows.any(row => not row.marked.is_empty()) {
      <p id="legend" class="aside">"A boxed figure differs from sketch {model.number}."</p>
    }
  </section>
}

view Sketch(row: Row) {
  number = row.number

  <li id="sketch-{number}" class.struck={row.verdict != :stands}>
    <div class="heading">
      <p class="verdict" aria-atomic="true">
        <span class="title">"Sketch {number}"</span>
        match row.verdict {
          :stands => <span class="sr-only">" stands"</span>
          :misfit(index) => " struck out by strip {words.letter(index)}"
          :tried => " struck out, as you've tried it"
        }
      </p>
      if row.verdict == :stands {
        <button
          class="small"
          aria-label="Put on the wheel: sketch {number}"
          on.click={put_back(number)}
        >
          "Put on the wheel"
        </button>
      }
      <button
        class="small ghost icon"
        aria-label="Rub out sketch {number}"
        data-tip="Rub out"
        on.click={rub_out(number)}
      >
        <Icon name={icons.eraser}/>
      </button>
    </div>
    <div class="figures" role="img" aria-label={describe(row)}>
      for place, figure in row.figures key place {
        <span class="cell" class.marked={row.marked.has(place)}><Portrait figure={figure}/></span>
      }
    </div>
  </li>
}

// Gives "king, goat (differs), drummer".
fn describe(row: Row) -> Text {
  ring.places(row.figures.size)
    .map(at => "{row.figures[at].name}{if row.marked.has(at) { " (differs)" } else { "" }}")
    .join(", ")
}

fn sketch_ring() {
  if refusal(session.current.admission()) is some(why) {
    toasts.show(why)
  } else {
    session.play(:sketch)
  }
}

fn refusal(admission: Admission) -> Text? {
  match admission {
    :numbered(_) => none
    :not_full => "A ring with a gap or a clash can't be sketched."
    :wrong_cast => "This ring doesn't have the seal's exact cast, so it can't be sketched."
    :same_as(number) => "You already have this parade, as sketch {number}."
    :no_room => "The notebook holds only four sketches. Rub one out first."
  }
}

fn put_back(number: Int) {
  session.play(:put_back(number))
  Window.scroll_into_view("wheel")
}

fn rub_out(number: Int) {
  session.play(:rub_out(number))
  Window.focus("sketch-ring")
}
