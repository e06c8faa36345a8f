// The clay and the stone, as they're seen from above.
import math { pi }
import ../music
import ../rules/figures { Figure }
import ./carvings { Carving }

// The width that one figure takes on flat clay.
pub const cell = 64.0

// How far from the end of a slab the seal rests.
pub const run_up = 46.0

// The page draws this once, and the other pictures refer to it.
pub view Shading() {
  <svg class="shading" aria-hidden="true">
    <defs>
      <linearGradient id="roundness">
        <stop offset="0" stop-color="#000" stop-opacity="0.6"/>
        <stop offset="0.28" stop-color="#fff" stop-opacity="0.26"/>
        <stop offset="0.55" stop-color="#000" stop-opacity="0"/>
        <stop offset="1" stop-color="#000" stop-opacity="0.7"/>
      </linearGradient>
      <pattern id="grit" width="53" height="47" patternUnits="userSpaceOnUse">
        <rect width="53" height="47" class="ground"/>
        <path
          class="grains"
          d="M5 7h1M22 3h.2M41 11l1 1M13 21h.2M31 26h1.5M48 31h.2M7 38l1-1M25 42h.2M39 40h.2"
        />
      </pattern>
    </defs>
  </svg>
}

// A hand-flattened piece of clay with room for `length` figures, whose left end is at the origin.
pub view Slab(length: Int) {
  outline = slab_outline(length)

  <path class="underside" d={outline} transform="translate(0 5)"/>
  <path class="slab" d={outline} fill="url(#grit)"/>
}

fn slab_outline(length: Int) -> Text {
  top = "c20-4 44 3 {cell} 0".repeat(length)
  bottom = "c-24 4-40-2-{cell} 0".repeat(length)
  "M0-49{top}c14-1 8 26 10 49s4 48-10 49{bottom}c-15 1-8-28-10-49s-3-47 10-49Z"
}

// Figures in a row, between the two lines that a seal's rims leave.
pub view Frieze(figures: [Figure]) {
  width = F64(figures.size) * cell

  <path class="rims" d="M0-43H{width}M0 41H{width}"/>
  for step, figure in figures key step {
    <g transform="translate({(F64(step) + 0.5) * cell} 0)"><Carving figure={figure}/></g>
  }
}

// The seal, turned so that the figure at index `turn` faces up. It shows only the figures that it's
// given, so that looking at the stone gives nothing away.
pub view Cylinder(figures: [Figure], x: F64, turn: F64 = 0.0) {
  <g class="cylinder" transform="translate({x} 0)">
    <rect class="shadow" x="-28" y="-52" width="72" height="114" rx="12"/>
    <path class="cap" d="M-7-69h14v138h-14z"/>
    <rect class="stone" x="-34" y="-54" width="68" height="108"/>
    for step, figure in figures key step {
      angle = 1.35 * (turn - F64(step))
      if angle.abs() < pi / 2.0 {
        // A seal is the mirror image of its impression.
        <g
          class="engraving"
          transform="translate({27.0 * angle.sin()} 0) scale({-0.7 * angle.cos()} 0.95)"
        >
          <Carving figure={figure}/>
        </g>
      }
    }
    <path class="cap" d="M-34-48v-8q0-5 5-5h58q5 0 5 5v8zM-34 48v8q0 5 5 5h58q5 0 5-5v-8z"/>
    <rect x="-34" y="-61" width="68" height="122" rx="5" fill="url(#roundness)"/>
  </g>
}

pub fn seal_x(length: Int, progress: F64) -> F64 {
  progress * (F64(length) * cell + 2.0 * run_up) - run_up
}

// The seal crossing a slab and leaving figures behind it, as `progress` goes from 0 to 1.
pub view Rolling(figures: [Figure], progress: F64) {
  live x = seal_x(figures.size, progress)

  // Each figure appears while the seal is right over it.
  live made = (@x / cell + 0.5).floor().to_int_clamped(0, figures.size)

  task sound_each_figure {
    restart on @made

    if figures.get(@made - 1) is some(newest) { music.pluck(newest) }
  }

  <Slab length={figures.size}/>
  <g class="impression"><Frieze figures={figures[..@made]}/></g>
  <Cylinder figures={figures} x={@x} turn={progress * F64(figures.size - 1)}/>
}

pub view FlatStrip(figures: [Figure]) {
  width = F64(figures.size) * cell + 28.0

  <svg class="flat" viewBox="-14 -54 {width} 112" width={width / 2.1} aria-hidden="true">
    <Slab length={figures.size}/>
    <Frieze figures={figures}/>
  </svg>
}
