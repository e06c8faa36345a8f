// Each figure has a note, so that a parade is also a tune. The page is silent until it's asked.
import browser
import ./rules/figures { Figure }

// A browser allows sound only after a click or a key press, so this isn't kept over a reload.
pub var is_on = false
var audio: AudioContext? = none

pub fn toggle() {
  @is_on = not @is_on
  pluck(:king)
}

// The notes are from a pentatonic scale, which sounds well in any order.
table hertz(figure: Figure) -> F64 {
  :lion    => 220.0
  :drummer => 293.66
  :goat    => 349.23
  :bearer  => 392.0
  :king    => 440.0
  :crane   => 523.25
}

pub fn pluck(figure: Figure) { strike(hertz(figure), hertz(figure), 0.7) }

pub fn drum() { strike(150.0, 50.0, 0.25) }

// Plays a tone that slides from one pitch to another as it dies away.
fn strike(from: F64, to: F64, seconds: F64) {
  if not @is_on { return }
  if @audio is none and window.supports("AudioContext") { @audio = AudioContext() }
  context = @audio else return

  now = context.current_time
  tone = OscillatorNode(context, type: :triangle)
  tone.frequency.set_value_at_time(from, now)
  tone.frequency.exponential_ramp_to_value_at_time(to, now + seconds)
  volume = GainNode(context)
  volume.gain.set_value_at_time(0.15, now)
  volume.gain.exponential_ramp_to_value_at_time(0.001, now + seconds)
  tone.connect(volume)
  volume.connect(context.destination)
  tone.start(now)
  tone.stop(now + seconds)
}
