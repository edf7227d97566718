import ./geometry { polar }
import ./music { Player }
import ./samples { middle_of }

// Each ring has four fragments of three notes, so a step is 30 degrees. The first outer fragment
// runs from -15 to 75 degrees, and the first inner one from 0 to 90.
fn sample() -> Rings { Rings.cut(List.filled(24, 1), 3) }

fn dragged(path: [(F64, F64)]) -> Move? {
  var gesture = Gesture(0, polar(path[0].0, path[0].1))
  for (angle, radius) in path { gesture.follow(sample(), polar(angle, radius)) }

  gesture.move(sample())
}

test "going round turns the ring to the nearest step" {
  expect dragged([(30.0, 305.0), (44.0, 305.0)]) is none
  expect dragged([(30.0, 305.0), (46.0, 305.0)]) == some(:turn(:outer, 1))
  expect dragged([(30.0, 305.0), (330.0, 305.0)]) == some(:turn(:outer, -2))
  expect dragged([(30.0, 305.0), (150.0, 305.0), (240.0, 305.0)]) == some(:turn(:outer, 7))
}

test "a whole circle is no move" {
  expect dragged([(30.0, 305.0), (150.0, 305.0), (270.0, 305.0), (30.0, 305.0)]) is none
}

test "a turn that drifts over the other ring is still a turn" {
  expect dragged([(30.0, 305.0), (70.0, 290.0), (120.0, 212.0)]) == some(:turn(:outer, 3))
  expect dragged([(30.0, 264.0), (50.0, 250.0)]) == some(:turn(:outer, 1))
}

test "going across trades with the fragment that's under the pointer" {
  expect dragged([(30.0, 305.0), (30.0, 212.0)]) == some(:trade(0, 4))
  expect dragged([(30.0, 305.0), (30.0, 212.0), (91.0, 212.0)]) == some(:trade(0, 5))
  expect dragged([(30.0, 305.0), (30.0, 212.0), (359.0, 212.0)]) == some(:trade(0, 7))
}

test "a fragment that's dropped on its own ring, or on neither, goes back" {
  expect dragged([(30.0, 305.0), (30.0, 212.0), (120.0, each(0.0, 100.0, 305.0, 500.0))]) is none
}

// Every loop's length and fragment's size that a puzzle can have.
table Shape      | pulses: Size | fragment_size: Size {
  three_of_three | 18           | 3
  four_of_three  | 24           | 3
  three_of_four  | 24           | 4
  five_of_three  | 30           | 3
  four_of_four   | 32           | 4
}

fn Shape.rings(self, inner_turn: Int) -> Rings {
  Rings.cut(List.filled(@pulses, 1), @fragment_size).after([:turn(:inner, inner_turn)])
}

fn move_along(rings: Rings, seat: Size, path: [Point]) -> Move? {
  var gesture = Gesture(seat, middle_of(rings, seat))
  for point in path { gesture.follow(rings, point) }

  gesture.move(rings)
}

// A hand's straight line bows to one side, by this share of its length, and shakes as it goes.
fn line(from: Point, to: Point, events: Int, bow: F64, shake: F64) -> List<Point> {
  (across, down) = (to.x - from.x, to.y - from.y)
  List.filled_by(events, event => {
    share = F64(event + 1) / F64(events)
    aside = 4.0 * share * (1.0 - share) * bow
      + (if event % 2 == 0 { shake } else { -shake }) / across.hypot(down)
    Point { x: from.x + across * share - down * aside, y: from.y + down * share + across * aside }
  })
}

test "a straight drag between any two fragments on different rings trades them, at any speed" {
  shape = each(Shape.all)
  (bow, shake) = each((0.0, 0.0), (0.06, 0.0), (-0.06, 0.0), (0.0, 6.0))
  for inner_turn in 0..shape.fragment_size {
    rings = shape.rings(inner_turn)
    for from in 0..rings.fragments.size {
      for to in 0..rings.fragments.size {
        if rings.player_at(from) == rings.player_at(to) { continue }
        for events in [1, 2, 3, 8, 30, 100] {
          path = line(middle_of(rings, from), middle_of(rings, to), events, bow, shake)
          expect move_along(rings, from, path) == some(:trade(from, to))
        }
      }
    }
  }
}

test "a drag of two steps or more round a ring turns it, however it then drifts onto the other" {
  rings = each(Shape.all).rings(0)
  (player, other): (Player, Player) = each((:outer, :inner), (:inner, :outer))
  (own_radius, other_radius) = (geometry.ring_radius(player), geometry.ring_radius(other))
  seat = Int(player) * rings.per_ring()
  start = geometry.pose_of(rings, seat).angle
  for direction in [1, -1] {
    step = F64(direction) * 360.0 / F64(rings.beats())
    for steps in 2..rings.beats() - 3 {
      round = List.filled_by(4 * steps + 1, at => polar(start + step * F64(at) / 4.0, own_radius))
      for drifted in 0..=3 {
        drift = List.filled_by(9, at => {
          share = F64(at) / 8.0
          angle = start + step * (F64(steps) + F64(drifted) * share)
          polar(angle, own_radius + (other_radius - own_radius) * share)
        })

        expect move_along(rings, seat, round + drift)
          == some(:turn(player, direction * (steps + drifted)))
      }
    }
  }
}

test "a drag of 30 degrees round a ring turns it, though it then goes directly across" {
  (seat, own, other) = each((0, 305.0, 212.0), (4, 212.0, 305.0))
  start = geometry.pose_of(sample(), seat).angle
  round = List.filled_by(7, at => polar(start + 5.0 * F64(at), own))
  across = line(round[6], polar(start + 30.0, other), 8, 0.0, 0.0)
  expect move_along(sample(), seat, round + across) == some(:turn(sample().player_at(seat), 1))
}
