// The wheel. Strips lie in lanes round an inner ring, which shows the parade that they add up to.
import ../hand
import ../rules/figures { Figure }
import ../rules/wheel { Laid, Reading }
import ../words
import ./carvings { Carving }
import ./dial { Dial, band }
import ./inner_ring { PencilDialog, Place }

pub view Turntable() {
  var penciling: Int? = none

  live shape = Dial { size: hand.preview.size() }
  live laid = hand.preview.laid()
  live readings = hand.preview.readings()
  live lanes = wheel.lanes(@laid, @readings.size)
  live lane_count = max(2, (@lanes.max() else 0) + 1)

  <svg id="wheel" viewBox="-500 -500 1000 1000" role="group" aria-label="The wheel">
    // The wheel shrinks to make room for more lanes.
    <g class="zoom" style.scale={496.0 / @shape.rim(@lane_count)}>
      <Platter shape={@shape} lanes={@lane_count}/>
      if @laid.is_empty() { <Inscription shape={@shape}/> }
      <Hub shape={@shape} placed={hand.preview.placed().size}/>
      <g id="ring">
        for place, reading in @readings key place {
          <Place shape={@shape} place={place} reading={reading} on.pick={@penciling = place}/>
        }
      </g>
      for at, piece in @laid {
        <CurvedStrip
          shape={@shape}
          piece={piece}
          lane={@lanes.get(at) else 0}
          readings={@readings}
        />
      }
    </g>
  </svg>
  if @penciling is some(place) {
    <PencilDialog place={place} on.close={@penciling = none}/>
  }
}

view Platter(shape: Dial, lanes: Int) {
  <circle class="platter" r={shape.rim(lanes)}/>
  for lane in 0..lanes {
    <circle class="groove" r={shape.lane(lane)} stroke-width={band}/>
  }
  for place in 0..shape.size {
    <path
      class="spoke"
      d="M0 0V{-shape.rim(lanes) + 6.0}"
      transform="rotate({shape.degrees(F64(place) + 0.5)})"
    />
  }
  <circle class="studs" r={shape.rim(lanes) - 7.0} pathLength="120"/>
  <circle class="bezel" r={shape.hub() + band + 4.0}/>
}

// An empty wheel says what it's for.
view Inscription(shape: Dial) {
  (outer, inner) = (shape.lane(1) - 11.0, shape.lane(0) - 11.0)

  <defs>
    <path id="outer-line" d="M{-outer} 0a1 1 0 0 1 {2.0 * outer} 0"/>
    <path id="inner-line" d="M{-inner} 0a1 1 0 0 1 {2.0 * inner} 0"/>
  </defs>
  <text class="inscription">
    <textPath href="#outer-line" startOffset="50%">
      "Lay your strips of clay round the wheel,"
    </textPath>
  </text>
  <text class="inscription">
    <textPath href="#inner-line" startOffset="50%">"and slide them until they agree."</textPath>
  </text>
}

// The seal, seen from its end.
view Hub(shape: Dial, placed: Int) {
  <g class="hub" transform="scale({shape.hub() / 100.0})">
    <circle r="94"/>
    <circle class="beading" r="84"/>
    <path class="direction" d="M-45-50A67 67 0 0 1 45-50m-4-12 4 12-12 1"/>
    <text id="placed" y="14">"{placed}/{shape.size}"</text>
    <text class="small" y="44">"placed"</text>
  </g>
}

view CurvedStrip(shape: Dial, piece: Laid, lane: Int, readings: [Reading]) {
  var position = piece.start
  live radius = shape.lane(lane)
  live outline = shape.strip(@radius, piece.strip.figures.size, 9.0)

  task follow {
    restart on piece.start

    @position = shape.nearest_lap(piece.start, @position)
  }

  <g
    id="strip-{piece.index}"
    class="strip"
    class.selected={hand.selected == piece.index}
    style.rotate="{shape.degrees(F64(@position))}deg"
    tabindex="0"
    role="slider"
    aria-label={words.describe(piece.index, piece.strip)}
    aria-valuemin="1"
    aria-valuemax={shape.size}
    aria-valuenow={piece.start + 1}
    aria-valuetext="starts at place {piece.start + 1}"
    on.focus={hand.select(piece.index)}
    on.click={hand.select(piece.index)}
    on.pointerdown={hand.grab(piece.index, event)}
    on.touchmove={event.prevent_default()}
    on.keydown={steer(piece.index, event)}
  >
    <path class="edge" d={@outline}/>
    <path class="clay" d={@outline} fill="url(#grit)"/>
    <path class="rims" d={shape.strip(@radius, piece.strip.figures.size, 6.0)}/>
    for step, figure in piece.strip.figures key step {
      is_clashing = readings.get((piece.start + step) % shape.size) == :clash
      <Cell shape={shape} radius={@radius} step={step} figure={figure} is_clashing={is_clashing}/>
    }
    <text
      class="letter"
      y={-@radius - 15.0}
      transform="rotate({shape.degrees(-min(shape.places_in(43.0, @radius), 0.36))})"
    >
      {words.letter(piece.index)}
    </text>
  </g>
}

view Cell(shape: Dial, radius: F64, step: Int, figure: Figure, is_clashing: Bool) {
  <g transform="rotate({shape.degrees(F64(step))})">
    if is_clashing { <path class="mismatch" d={shape.strip(radius, 1, 5.0)}/> }
    <g transform="translate(0 {-radius}) scale(0.92)"><Carving figure={figure}/></g>
  </g>
}

fn steer(index: Int, event: KeyEvent) {
  if event.alt or event.ctrl or event.meta { return }
  match event.key {
    "ArrowRight" | "ArrowUp" => hand.turn(index, 1)
    "ArrowLeft" | "ArrowDown" => hand.turn(index, -1)
    "Delete" | "Backspace" => hand.lift(index)
    else => return
  }

  event.prevent_default()
}
