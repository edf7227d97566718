// Where things go on the wheel. Its center is (0, 0), and angles are in degrees, clockwise from the
// top.
import math { pi }
import ./music { Bar, Player }
import ./rings { Rings }

pub const wheel_width = 720.0
pub const ring_width = 86.0

pub data Point { x: F64, y: F64 }

pub fn polar(angle: F64, radius: F64) -> Point {
  radians = angle * pi / 180.0
  Point { x: radius * radians.sin(), y: -radius * radians.cos() }
}

pub fn Point.text(self) -> Text { "{@x.to_fixed(1)} {@y.to_fixed(1)}" }

pub table ring_radius(player: Player) -> F64 {
  :outer => 305.0
  :inner => 212.0
}

// In the middle of the wheel, a higher note is further out.
pub fn melody_radius(bar: Bar) -> F64 { 72.0 + 15.0 * F64(bar) }

pub fn pulse_angle(pulse: Int, pulse_count: Int) -> F64 { 360.0 * F64(pulse) / F64(pulse_count) }

// Where a fragment's middle is. `facing` is 1 for forward and -1 for reversed.
pub data Pose { angle: F64, radius: F64, facing: F64 }

pub fn pose_of(rings: Rings, seat: Size) -> Pose {
  Pose {
    angle: pulse_angle(rings.first_pulse(seat) + rings.fragment_size - 1, 2 * rings.beats()),
    radius: ring_radius(rings.player_at(seat)),
    facing: if rings.fragments[seat].is_reversed { -1.0 } else { 1.0 },
  }
}

// The angle of a fragment's note, where `step` is the angle from one of its notes to the next.
pub fn Pose.note_angle(self, index: Int, note_count: Int, step: F64) -> F64 {
  @angle + @facing * step * (F64(index) - F64(note_count - 1) / 2.0)
}

// The outline of a piece of a ring, as an SVG path. It spans at most half a circle.
pub fn sector(angle: F64, span: F64, radius: F64, width: F64) -> Text {
  (near, far) = (radius - width / 2.0, radius + width / 2.0)
  (from, to) = (angle - span / 2.0, angle + span / 2.0)

  // The gap between neighbors is as wide at its far end as at its near end.
  near_gap = min(600.0 / near, span / 2.0)
  far_gap = min(600.0 / far, span / 2.0)
  "M {polar(from + far_gap, far).text()} A {far} {far} 0 0 1 {polar(to - far_gap, far).text()} "
    + "L {polar(to - near_gap, near).text()} "
    + "A {near} {near} 0 0 0 {polar(from + near_gap, near).text()} Z"
}
