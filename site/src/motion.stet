// Helps views to move things frame by frame.

pub fn is_reduced() -> Bool { Window.matches_media("(prefers-reduced-motion: reduce)") }

// Calls `show` on each frame with how far along the movement is, ending with exactly 1.
pub fn glide(time: Duration, show: fn(F64)) {
  began = await Window.next_frame()
  while not is_reduced() {
    fraction = (await Window.next_frame() - began) / F64(time.ms())
    if fraction >= 1.0 { break }
    show(fraction * fraction * (3.0 - 2.0 * fraction))
  }

  show(1.0)
}
