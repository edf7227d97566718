// What a drag on the wheel means. If it reaches the other ring before it has curved round its own,
// it carries a fragment. Any other turns the ring.
import ./geometry { Point, Pose }
import ./rings { Move, Rings }

// Once a drag has curved round this many degrees, a hand that drifts goes on turning the ring.
const sure_turn = 28.0

// A hand's straight line can bow by this share of its length. Two steps along a ring bow by more.
const straight_bow = 1.0 / 12.0

// A fragment has to be pulled this far across, so that a grip near its edge can still turn it.
const sure_pull = 30.0

// A press that wobbles by less than this is still a press, and a line is still straight.
const wobble = 14.0

type Intent = pressing | unsure | turning | carrying

// `swept` is the angle that the pointer has gone round since it took hold, which can pass 360.
// `path` is where it has been while its intent was unsure.
pub type Gesture {
  seat: Size,
  origin: Point,
  pointer: Point,
  swept: F64,
  intent: Intent,
  path: List<Point> = [],
}

pub fn Gesture.new(seat: Size, at: Point) -> Gesture {
  Gesture { seat, origin: at, pointer: at, swept: 0.0, intent: :pressing }
}

pub fn Gesture.is_drag(self) -> Bool { @intent != :pressing }

pub fn Gesture.follow(edit self, rings: Rings, pointer: Point) {
  @swept += geometry.shortest_turn(@pointer.angle(), pointer.angle())
  @pointer = pointer
  distance = (pointer.x - @origin.x).hypot(pointer.y - @origin.y)
  if @intent == :pressing and distance > wobble { @intent = :unsure }
  if @intent != :unsure { return }
  @path.push(pointer)
  pull = (pointer.radius() - @origin.radius()).abs()
  if @swept.abs() > sure_turn and not @is_straight() {
    @intent = :turning
  } else if pull > sure_pull and @trade(rings) is not none {
    @intent = :carrying
  }
}

// The angle can't tell, since a straight line to the far side sweeps as much as half a turn does.
fn Gesture.is_straight(self) -> Bool {
  (across, down) = (@pointer.x - @origin.x, @pointer.y - @origin.y)
  length = across.hypot(down)
  leeway = max(wobble, straight_bow * length)
  @path.all(at => {
    area = (at.x - @origin.x) * down - (at.y - @origin.y) * across
    area.abs() <= leeway * length
  })
}

// The move that letting go would make.
pub fn Gesture.move(self, rings: Rings) -> Move? {
  if @intent == :carrying { return @trade(rings) }
  steps = (@swept / 360.0 * F64(rings.beats())).round().to_int() else 0
  if steps % rings.beats() == 0 { none } else { :turn(rings.player_at(@seat), steps) }
}

fn Gesture.trade(self, rings: Rings) -> Move? {
  move = Move.trade(@seat, try geometry.seat_at(rings, @pointer))
  if rings.allows(move) { move } else { none }
}

// Where the hand is holding the fragment from this seat, if it's moving that one.
pub fn Gesture.pose_of(self, rings: Rings, seat: Size) -> Pose? {
  resting = geometry.pose_of(rings, seat)
  if @intent == :carrying {
    if seat != @seat { return none }
    radius = @pointer.radius().clamp(150.0, 340.0)
    return Pose { ..resting, angle: resting.angle + @swept, radius }
  }

  if rings.player_at(seat) != rings.player_at(@seat) { return none }
  Pose { ..resting, angle: resting.angle + @swept }
}
