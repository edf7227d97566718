// Where things go on the wheel. Its center is (0, 0), and angles are in degrees, clockwise from the
// top.
import math { pi }
import ./music { Bar, Player }
import ./rings { Rings }

pub const wheel_width = 720.0
pub const ring_width = 86.0

pub data Point { x: F64, y: F64 }

pub fn polar(angle: F64, radius: F64) -> Point {
  radians = angle * pi / 180.0
  Point { x: radius * radians.sin(), y: -radius * radians.cos() }
}

pub fn Point.angle(self) -> F64 { @x.atan2(-@y) * 180.0 / pi }

pub fn Point.radius(self) -> F64 { @x.hypot(@y) }

// How far it is from one angle to another, from -180 to 180.
pub fn shortest_turn(from: F64, to: F64) -> F64 {
  to - from - 360.0 * ((to - from) / 360.0).round()
}

pub fn Point.text(self) -> Text { "{@x.to_fixed(1)} {@y.to_fixed(1)}" }

pub table ring_radius(player: Player) -> F64 {
  :outer => 305.0
  :inner => 212.0
}

// In the middle of the wheel, a higher note is further out.
pub fn melody_radius(bar: Bar) -> F64 { 71.0 + 17.0 * F64(bar) }

pub fn pulse_angle(pulse: Int, pulse_count: Int) -> F64 { 360.0 * F64(pulse) / F64(pulse_count) }

// Where a fragment's middle is. `facing` is 1 for forward and -1 for reversed.
pub data Pose { angle: F64, radius: F64, facing: F64 }

pub fn pose_of(rings: Rings, seat: Size) -> Pose {
  Pose {
    angle: pulse_angle(rings.first_pulse(seat) + rings.fragment_size - 1, 2 * rings.beats()),
    radius: ring_radius(rings.player_at(seat)),
    facing: if rings.fragments[seat].is_reversed { -1.0 } else { 1.0 },
  }
}

// The seat whose fragment covers this point. The gap between the rings is split between them.
pub fn seat_at(rings: Rings, point: Point) -> Size? {
  for seat in 0..rings.fragments.size {
    pose = pose_of(rings, seat)
    is_on_ring = (point.radius() - pose.radius).abs() <= ring_width / 2.0 + 4.0
    off_center = shortest_turn(pose.angle, point.angle()).abs()
    if is_on_ring and off_center <= 180.0 / F64(rings.per_ring()) { return seat }
  }

  none
}

// Goes a share of the way to another pose, or all of it once what's left is too little to see.
pub fn Pose.toward(self, goal: Pose, share: F64) -> Pose {
  turn = shortest_turn(@angle, goal.angle)
  (rise, flip) = (goal.radius - @radius, goal.facing - @facing)
  if turn.abs() < 0.1 and rise.abs() < 0.3 and flip.abs() < 0.005 { return goal }
  Pose {
    angle: @angle + turn * share,
    radius: @radius + rise * share,
    facing: @facing + flip * share,
  }
}

// The angle of a fragment's note, where `step` is the angle from one of its notes to the next.
pub fn Pose.note_angle(self, index: Int, note_count: Int, step: F64) -> F64 {
  @angle + @facing * step * (F64(index) - F64(note_count - 1) / 2.0)
}

// The outline of a piece of a ring, as an SVG path. It spans at most half a circle.
pub fn sector(angle: F64, span: F64, radius: F64, width: F64) -> Text {
  (near, far) = (radius - width / 2.0, radius + width / 2.0)
  (from, to) = (angle - span / 2.0, angle + span / 2.0)

  // The gap between neighbors is as wide at its far end as at its near end.
  near_gap = min(600.0 / near, span / 2.0)
  far_gap = min(600.0 / far, span / 2.0)
  "M {polar(from + far_gap, far).text()} A {far} {far} 0 0 1 {polar(to - far_gap, far).text()} "
    + "L {polar(to - near_gap, near).text()} "
    + "A {near} {near} 0 0 0 {polar(from + near_gap, near).text()} Z"
}

// A closed line that bends round the hub from each note to the next.
pub fn melody_line(tune: [Bar?]) -> Text {
  var notes = List<(F64, F64)>()
  for pulse, note in tune {
    bar = note else continue
    notes.push((pulse_angle(pulse, tune.size), melody_radius(bar)))
  }

  (first_angle, first_radius) = notes.first() else return ""
  notes.push((first_angle + 360.0, first_radius))
  var points = List<Text>()
  for at in 1..notes.size { points.extend(bend(notes[at - 1], notes[at])) }

  "M {points.join(" L ")} Z"
}

fn bend(from: (F64, F64), to: (F64, F64)) -> List<Text> {
  List.filled_by(16, step => {
    share = F64(step) / 16.0
    eased = share * share * (3.0 - 2.0 * share)
    polar(from.0 + (to.0 - from.0) * share, from.1 + (to.1 - from.1) * eased).text()
  })
}
