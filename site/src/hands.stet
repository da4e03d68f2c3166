// What a mouse, fingers and keys do to the microscope's view.
import extra/gestures { Motion }
import ./bench
import ./draw/eyepiece { rim_radius, view_radius }
import ./pictures
import ./rock/angle { Angle }
import ./rock/grid { Point }
import ./turning
import ./viewpoint

// The pointer that has hold of the rim, and the direction in which it was last seen.
data Grip { pointer: Int, bearing: Angle }

var pointers = gestures.Pointers.new()
var grip: Grip? = none
pub var is_over_rim = false

pub fn press(event: PointerEvent) {
  if event.button != 0 or @grip is not none { return }
  if @pointers.count() == 0 and is_on_rim(event) {
    turning.stop()
    @grip = Grip { pointer: event.id, bearing: bearing_of(event) }
  } else {
    turning.stop()
    viewpoint.stop_gliding()
    @pointers.press(event)
  }
}

pub fn move(event: PointerEvent) {
  if @grip is some(grip) {
    if grip.pointer != event.id { return }
    turning.turn_by_hand(angle.turn_between(grip.bearing, bearing_of(event)))
    @grip = Grip { pointer: event.id, bearing: bearing_of(event) }
    return
  }

  @is_over_rim = @pointers.count() == 0 and is_on_rim(event)
  if @pointers.move(event) is some(motion) { follow(motion, event.width) }
}

pub fn lift(event: PointerEvent) {
  let_go_of_rim(event)
  if @pointers.lift(event) { choose_at(place_of(event)) }
}

pub fn cancel(event: PointerEvent) {
  let_go_of_rim(event)
  @pointers.cancel(event)
}

pub fn roll(event: PointerEvent) {
  event.prevent_default()
  follow(gestures.wheel(event, always_zooms: true), event.width)
}

pub fn press_key(event: KeyEvent) {
  if event.key == "Enter" { return choose_at(Point {}) }
  width = 2.0 * rim_radius
  motion = gestures.key(event, width, width) else return
  event.prevent_default()
  follow(motion, width)
}

// A place is measured from the middle of the view, in units of its radius.
fn choose_at(place: Point) {
  bench.choose(pictures.plate.piece_at(viewpoint.camera.point_at(place)))
}

fn let_go_of_rim(event: PointerEvent) {
  if @grip?.pointer == some(event.id) { @grip = none }
}

fn follow(motion: Motion, width: F64) {
  from = place_at(motion.x - motion.dx, motion.y - motion.dy, width)
  viewpoint.move_by_hand(from, place_at(motion.x, motion.y, width), motion.scale)
}

// Converts from pixels on a canvas of this width to the camera's places.
fn place_at(x: F64, y: F64, width: F64) -> Point {
  Point { x: 2.0 * x / width - 1.0, y: 2.0 * y / width - 1.0 } * (rim_radius / view_radius)
}

fn place_of(event: PointerEvent) -> Point { place_at(event.x, event.y, event.width) }

fn is_on_rim(event: PointerEvent) -> Bool { place_of(event).length() > 0.98 }

fn bearing_of(event: PointerEvent) -> Angle {
  place = place_of(event)
  angle.from_radians(place.y.atan2(place.x))
}
