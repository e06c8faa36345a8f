// Where the player chooses an impression, and pays for it.
import ../motion
import ../rules/evidence
import ../rules/figures { Figure, how_many, kinds }
import ../rules/seal { shortest }
import ../session
import ../words
import ./carvings { Carving, Portrait }
import ./materials { Cylinder, Rolling, Slab, cell, run_up }

pub view Bench() {
  var first = Figure.king
  var wanted_length: Int = session.current.seal.longest

  // The figures that are being rolled out, and how much of them shows so far.
  var fresh: List<Figure> = []
  var progress = 0.0
  var announcement = ""

  live clay = session.current.seal.clay_left()
  live can_press = session.current.seal.has_clay_to_press()
  live length = if @can_press { min(@wanted_length, @clay) } else { 0 }

  action press() {
    skip if running

    index = session.strips.size
    session.play(:press(@first, @length))
    strip = session.strips.get(index) else return
    @announcement = "Made {words.describe(index, strip)}"
    (@fresh, @progress) = (strip.figures, 0.0)
    await motion.glide(900ms, fraction => @progress = fraction)
    await sleep(400ms)
    @fresh = []
  }

  <section class="panel" aria-label="Make an impression">
    <Lump
      left={@clay}
      whole={session.current.seal.lump}
      wanted={if press.running { 0 } else { @length }}
    />
    <svg
      class="board"
      viewBox="-84 -70 {F64(session.current.seal.longest) * cell + 168.0} 140"
      aria-hidden="true"
    >
      if @fresh.is_empty() {
        <Plan first={@first} length={@length}/>
      } else {
        <Rolling figures={@fresh} progress={@progress}/>
      }
    </svg>
    <StartPicker chosen={edit @first} is_enabled={@can_press}/>
    <div class="order">
      <LengthPicker chosen={@length} clay={@clay} on.choose={@wanted_length = value}/>
      <button
        class="primary"
        disabled={not @can_press}
        aria-describedby="sketch-forecast"
        class.waiting={press.running}
        on.click={press()}
      >
        if @can_press {
          "Press for {@length} clay"
        } else if @clay > 0 {
          "Too little clay"
        } else {
          "Out of clay"
        }
      </button>
    </div>
    <SketchForecast first={@first} length={@length}/>
    <p class="sr-only" role="status">{@announcement}</p>
  </section>
}

view SketchForecast(first: Figure, length: Int) {
  live forecast = session.current.forecast(first, length)

  <p id="sketch-forecast" class="aside" role="status" class.decisive={@forecast == :will}>
    if @forecast is some(forecast) {
      "This press "
      <strong>
        match forecast {
          :will => "will"
          :may => "may"
          :cannot => "can't"
        }
      </strong>
      " tell your sketches apart."
    }
  </p>
}

// There's a pellet for each unit, and those that the next impression would take are marked.
view Lump(left: Int, whole: Int, wanted: Int) {
  <div class="lump">
    <h3 class="caption">"Your clay"</h3>
    <p id="clay"><strong>"{left}"</strong> " of {whole} left"</p>
    <div class="pellets" aria-hidden="true">
      for unit in 0..whole {
        <span
          class="pellet"
          class.spent={unit >= left}
          class.wanted={left - wanted <= unit < left}
        ></span>
      }
    </div>
  </div>
}

view LengthPicker(chosen: Int, clay: Int, on.choose: Int) {
  <div class="lengths" role="group" aria-label="Length">
    <span class="caption">"Length"</span>
    <div class="segmented">
      for choice in shortest..=session.current.seal.longest {
        <button
          aria-label="{choice} figures"
          aria-pressed={choice == chosen}
          disabled={choice > clay}
          on.click={on.choose(choice)}
        >
          "{choice}"
        </button>
      }
    </div>
  </div>
}

view StartPicker(edit chosen: Figure, is_enabled: Bool) {
  cast = session.current.seal.cast()

  <div class="starts" role="group" aria-label="Start from">
    <span class="caption">"Start from"</span>
    <div class="tiles">
      for kind in kinds(cast) {
        <button
          class="plain figure-tile"
          aria-label="Start from a {kind.name}"
          aria-pressed={kind == @chosen}
          disabled={not is_enabled}
          on.click={@chosen = kind}
        >
          <Portrait figure={kind}/>
          "×{how_many(cast, kind)}"
        </button>
      }
    </div>
    <p id="next-occurrence" class="aside">
      if is_enabled {
        {
          next_occurrence(
            @chosen,
            how_many(cast, @chosen),
            session.strips.count(strip => strip.figures[0] == @chosen),
          )
        }
      } else {
        <LastWord/>
      }
    </p>
  </div>
}

// Says what the rule of least use means for the next impression.
fn next_occurrence(figure: Figure, carved: Int, times_chosen: Int) -> Text {
  unused = carved - times_chosen
  if unused <= 0 {
    "The seal will go back to a {figure.name} that it has used."
  } else if carved == 1 {
    "The seal will start from the only {figure.name}."
  } else if times_chosen == 0 {
    "The seal will pick one of the {figure.counted(carved)}."
  } else if unused == 1 {
    "The seal will pick the last unused {figure.name}."
  } else {
    "The seal will pick one of the {unused} unused {figure.plural}."
  }
}

// What's left to do when there's too little clay to press.
view LastWord() {
  live fitting = evidence.possibilities(session.exhibit.cast(), session.strips, 1)

  match @fitting {
    :exactly(_) => "The rest is up to your reasoning."
    :many => "More than one parade fits, so you'll have to guess."
    :uncounted => "You may have to guess."
  }
}

view Plan(first: Figure, length: Int) {
  if length > 0 {
    <Slab length={length}/>
    <g class="promised" transform="translate({cell / 2.0} 0)"><Carving figure={first}/></g>
  }
  for step in 1..length {
    <text class="unknown" x={(F64(step) + 0.5) * cell} y="14">"?"</text>
  }
  <Cylinder figures={[first]} x={-run_up}/>
}
