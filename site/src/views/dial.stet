// The wheel's geometry. Its center is the origin, place 0 is at the top, and places run clockwise.
import math { tau }

// How thick the inner ring and each strip are.
pub const band = 88.0
const gap = 7.0
const strip_overhang = 62.0

pub data Dial { size: Int }

// The hub grows with the parade, so that figures on the inner ring don't touch.
pub fn Dial.hub(self) -> F64 { 78.0 + 4.5 * F64(@size) }

// The radius through the middle of the inner ring.
pub fn Dial.ring(self) -> F64 { @hub() + band / 2.0 }

pub fn Dial.lane(self, lane: Int) -> F64 { @ring() + gap + F64(lane + 1) * (band + gap) }

// The radius of a whole wheel that has this many lanes.
pub fn Dial.rim(self, lanes: Int) -> F64 { @lane(lanes - 1) + band / 2.0 + 2.0 * gap }

pub fn Dial.degrees(self, places: F64) -> F64 { places * 360.0 / F64(@size) }

// How many places round from the top a point is, between -size / 2 and size / 2.
pub fn Dial.bearing(self, x: F64, y: F64) -> F64 { x.atan2(-y) / tau * F64(@size) }

// How many places a distance along a circle amounts to.
pub fn Dial.places_in(self, distance: F64, radius: F64) -> F64 {
  distance / (tau * radius) * F64(@size)
}

// The outline of place 0 on the inner ring.
pub fn Dial.tile(self) -> Text { @sector(@ring(), -0.5, 0.5, 2.0) }

// The outline of a strip that starts at place 0. Where places are wide, it stops soon after its end
// figures.
pub fn Dial.strip(self, radius: F64, length: Int, inset: F64) -> Text {
  overhang = min(0.5, @places_in(strip_overhang, radius))
  @sector(radius, -overhang, F64(length - 1) + overhang, inset)
}

// A part of a band, less `inset` all round. It has to cover less than half of the wheel.
fn Dial.sector(self, radius: F64, from: F64, to: F64, inset: F64) -> Text {
  (inner, outer) = (radius - band / 2.0 + inset, radius + band / 2.0 - inset)
  margin = @places_in(inset + 1.0, radius)
  (first, last) = (from + margin, to - margin)
  "M{@point(first, outer)}A{outer} {outer} 0 0 1 {@point(last, outer)}"
    + "L{@point(last, inner)}A{inner} {inner} 0 0 0 {@point(first, inner)}Z"
}

fn Dial.point(self, places: F64, radius: F64) -> Text {
  angle = places / F64(@size) * tau
  "{(radius * angle.sin()).to_fixed(1)} {(-radius * angle.cos()).to_fixed(1)}"
}

// The position that's the same place as `target`, give or take whole laps, and nearest to `from`.
// A strip that's turned to this never spins the long way round.
pub fn Dial.nearest_lap(self, target: Int, from: Int) -> Int {
  from + (target - from + @size / 2).floor_mod(@size) - @size / 2
}

expect Dial { size: 8 }.nearest_lap(0, 7) == 8
expect Dial { size: 8 }.nearest_lap(7, 0) == -1
expect Dial { size: 8 }.bearing(5.0, 0.0) == 2.0
