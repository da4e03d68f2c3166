// The slice that's on the bench, and how the microscope is set.
import browser
import ./address
import ./draw/camera { Camera }
import ./draw/plate { Plate }
import ./draw/polygon
import ./lighting
import ./motion { Tween }
import ./records
import ./rock/angle { degree, quarter_turn }
import ./rock/grid { Point }
import ./rock/slice { Slice }

const spin_per_second = 9 * degree

pub var slice = Slice.grow(address.slice_number())
pub var plate = Plate(@slice)
pub var camera = Camera()
pub var is_spinning = motion.is_welcome()

// A reset of the GPU wipes every canvas, even one that isn't on the page. Whatever paints a canvas,
// or keeps one, has to start again when this goes up.
pub var restorations = 0

// Where the latest glide was bound.
var glide_end = Camera()

// The id of the grain that's being examined.
pub var chosen: Size? = none

// A neighbor of the chosen grain, which is outlined to show how the two meet.
pub var compared: Size? = none

task follow_address {
  restart on address.slice_number()

  if address.slice_number() == @slice.number { return }
  hold_still()
  choose(none)
  records.start_over()
  @slice = Slice.grow(address.slice_number())
  @plate = Plate(@slice)
  @camera = Camera()
  lighting.start_over()
  @is_spinning = motion.is_welcome()
}

// A canvas's event doesn't bubble, so it's caught on its way down.
pub fn watch_for_resets() { document.on_contextrestored(_ => recover(), capture: true) }

pub fn recover() {
  @plate = Plate(@slice)
  @restorations += 1
}

task spin {
  run while @is_spinning

  var last_frame: F64? = none
  loop {
    seconds = await motion.next_step(edit last_frame)
    rotate((seconds * F64(spin_per_second)).round().to_int_clamped())
  }
}

pub fn choose(id: Size?) {
  @chosen = id
  @compared = none
  records.observe(@camera.stage)
}

// A place is measured from the middle of the view, in units of its radius.
pub fn choose_at(place: Point) { choose(@plate.piece_at(@camera.point_at(place))) }

pub fn set_spinning(is_spinning: Bool) {
  turn_a_quarter.stop()
  @is_spinning = is_spinning
}

// Stops whatever the microscope was doing by itself.
pub fn hold_still() {
  set_spinning(false)
  glide.stop()
}

// A glide goes on meanwhile, since it sets only the center and the reach.
pub fn turn(hundredths: Int) {
  set_spinning(false)
  rotate(hundredths)
}

fn rotate(hundredths: Int) {
  before = @camera.stage
  @camera.turn(hundredths)
  records.observe(before)
}

pub action turn_a_quarter() {
  skip if running

  @is_spinning = false
  var turned = 0
  var tween = Tween(2.0)
  while await tween.next() is some(progress) {
    step = (progress * F64(quarter_turn)).round().to_int_clamped() - turned
    rotate(step)
    turned += step
  }
}

pub fn drag(from: Point, to: Point, scale: F64) {
  glide.stop()
  @camera.drag(from, to, scale)
}

// The view once any glide has ended. A press that comes during one goes on from there.
fn destination() -> Camera {
  end = if glide.running { @glide_end } else { @camera }
  Camera(center: end.center, reach: end.reach, stage: @camera.stage)
}

// Zooms about the chosen grain if that's in view, so that it stays there.
pub fn zoom(scale: F64) {
  var target = destination()
  place = if @chosen is some(id) { target.place_of(@plate.pieces[id].heart) } else { Point {} }
  pivot = if place.length() < 1.0 { place } else { Point {} }
  target.drag(pivot, pivot, scale)
  glide(target.center, target.reach)
}

pub action glide(center: Point, reach: F64) {
  restart if running

  @glide_end = Camera(center: center, reach: reach)
  start = @camera
  var tween = Tween(0.4)
  while await tween.next() is some(progress) {
    @camera = Camera(
      center: start.center * (1.0 - progress) + center * progress,
      reach: start.reach * (1.0 - progress) + reach * progress,
      stage: @camera.stage,
    )
  }
}

// Chooses a grain, and moves to it unless it's already in a view of nothing but rock. It's also
// enough to be in a view that's wider than the slice, since she has zoomed out to see it all.
pub fn visit(id: Size) {
  choose(id)
  (piece, view) = (@plate.pieces[id], destination())
  is_in_view = view.place_of(piece.heart).length() < 0.75
  if is_in_view and (not view.has_glass() or view.reach > grid.middle.x) { return }
  target = view.framing(piece.heart, piece.radius)
  glide(target.center, target.reach)
}

// Chooses a grain, and closes in on it and a neighbor.
pub fn compare(id: Size, neighbor: Size) {
  choose(id)
  @compared = neighbor
  piece = @plate.pieces[id]
  border = polygon.shared_border(piece.shape, @plate.pieces[neighbor].shape)
  target = @camera.comparing(piece.heart, piece.radius, border)
  glide(target.center, target.reach)
}

pub fn stop_comparing() { @compared = none }
