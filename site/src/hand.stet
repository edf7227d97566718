// Follows a drag on the wheel, and moves the fragments smoothly to wherever they belong.
import page
import extra/sortable/dragging
import ./game
import ./geometry { Point, Pose }
import ./gesture { Gesture }
import ./press

var gesture: Gesture? = none

live drag = dragging.drag<Size>(
  on.lift: follow(),
  on.follow: follow(),
  on.drop: let_go(),
  on.cancel: abandon(),
)

// Whether the pointer's latest press became a drag.
var has_dragged = false

// Both of these go by the fragments' ids.
live destinations = List.filled_by(game.rings.fragments.size, id => destination_of(id))
var poses: List<Pose> = []

pub fn pose_of(id: Int) -> Pose { @poses.get(id) else destination_of(id) }

pub fn take_hold(seat: Size, event: PointerEvent) {
  @has_dragged = false

  // As a handle, a fragment follows a finger at once, with no long press.
  if @drag.begin(seat, event.handle, on_handle: true) {
    @gesture = Gesture(seat, on_wheel(event.client_x, event.client_y))
  }
}

// The browser may end a drag with a click, which it counts, and that isn't a press.
pub fn click(seat: Size, event: PointerEvent) {
  ends_drag = press.ends_with(event) and @has_dragged and event.click_count > 0
  if not ends_drag { game.press(seat) }
}

fn follow() {
  pointer = on_wheel(@drag.pointer.x, @drag.pointer.y)
  if edit @gesture is some(gesture) { gesture.follow(game.settled_rings, pointer) }
  if @gesture is some(gesture) and gesture.is_drag() {
    @has_dragged = true
    game.try_out(gesture.move(game.settled_rings))
  }
}

fn let_go() {
  if game.trial is some(move) { game.play(move) }
  @gesture = none
}

fn abandon() {
  if game.trial is not none { game.put_down() }
  @gesture = none
}

// A key can change the rings in the middle of a drag, which then has nothing to hold on to.
task abandon_stale_drag {
  restart on if game.is_damaged { none } else { some(game.settled_rings) }

  @drag.stop()
  abandon()
}

fn on_wheel(client_x: F64, client_y: F64) -> Point {
  box = page.rect("#wheel") else panic("the wheel is always drawn")
  scale = geometry.wheel_width / box.width
  Point {
    x: (client_x - box.x - box.width / 2.0) * scale,
    y: (client_y - box.y - box.height / 2.0) * scale,
  }
}

fn destination_of(id: Int) -> Pose {
  if @gesture is some(gesture) and gesture.is_drag() {
    rings = game.settled_rings
    if gesture.pose_of(rings, rings.seat_of(id)) is some(held) { return held }
  }

  geometry.pose_of(game.rings, game.rings.seat_of(id))
}

task glide {
  run while not game.is_damaged and @poses != @destinations

  if Window.matches_media("(prefers-reduced-motion: reduce)") {
    @poses = @destinations
    return
  }

  var last_frame = await Window.next_frame()
  loop {
    now = await Window.next_frame()
    lag = if @drag.is_lifted { 25.0 } else { 75.0 }
    share = 1.0 - ((last_frame - now) / lag).exp()
    last_frame = now
    @poses = List.filled_by(@destinations.size, id => pose_of(id).toward(@destinations[id], share))
  }
}
