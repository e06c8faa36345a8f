// The seal rolls out its whole parade. Then the clay fades, the sun rises, and the figures march.
import icons { Icon }
import ../motion
import ../music
import ../rules/figures { Figure, names }
import ../rules/ring
import ./carvings { Carving }
import ./materials { Rolling, Slab, cell }
import ./scenery { Scenery }

// This many figures on each side of the middle are enough to fill the picture.
const reach = 7
const time_per_figure = 260ms

// Together, these match the 0.4 seconds that a step takes in carvings.css.
const figures_per_second = 0.625
const steps_per_figure = 4.0

pub view Procession(parade: [Figure]) {
  var progress = 0.0
  var is_paused = motion.is_reduced()

  // The seal rolls on into a second lap, until it's out of sight.
  live printed = ring.run(parade, 0, parade.size + reach)

  // The picture follows the seal to the end of its first lap.
  live camera = min(materials.seal_x(@printed.size, @progress), F64(parade.size) * cell)

  task roll {
    await motion.glide(time_per_figure * @printed.size, fraction => @progress = fraction)
  }

  <div class="stage">
    <svg
      viewBox="-384 -200 768 280"
      preserveAspectRatio="xMidYMax slice"
      role="img"
      aria-label="The parade: {names(parade)}"
    >
      <Scenery is_night={@progress < 1.0}/>
      if @progress < 1.0 {
        <g transform="translate({-@camera} 0)">
          <Rolling figures={@printed} progress={@progress}/>
        </g>
      } else {
        <g class="fading" transform="translate({-@camera} 0)"><Slab length={@printed.size}/></g>
        <Marchers parade={parade} is_moving={not @is_paused}/>
      }
    </svg>
    if @progress >= 1.0 {
      <button
        class="icon"
        aria-label={if @is_paused { "March on" } else { "Pause" }}
        on.click={@is_paused = not @is_paused}
      >
        <Icon name={if @is_paused { icons.play } else { icons.pause }}/>
      </button>
    }
  </div>
}

view Marchers(parade: [Figure], is_moving: Bool) {
  // How many figures have gone past the middle.
  var marched = 0.0
  live passed = @marched.floor().to_int() else 0
  live steps = (@marched * steps_per_figure).floor().to_int() else 0

  task march {
    run while is_moving

    var last_frame = await Window.next_frame()
    loop {
      now = await Window.next_frame()
      @marched += min(now - last_frame, 250.0) / 1000.0 * figures_per_second
      last_frame = now
    }
  }

  task play_tune {
    restart on @steps

    if @steps % 2 == 0 { music.drum() }
    music.pluck(parade[@steps % parade.size])
  }

  <g id="marchers" class.marching={is_moving} transform="translate({@marched * cell} 0)">
    for position in -reach - @passed..reach - @passed {
      <g transform="translate({(F64(position) + 0.5) * cell} 0)">
        <Carving figure={parade[position.floor_mod(parade.size)]}/>
      </g>
    }
  </g>
}
