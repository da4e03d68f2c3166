// Which part of the slice is in view. She moves it by hand, or the page glides there, and either
// takes over from an earlier glide. Neither stops the stage, which belongs to turning.stet.
import ./bench
import ./draw/camera { Camera }
import ./draw/polygon
import ./motion { Tween }
import ./pictures
import ./rock/grid { Point }
import ./turning

var center = Camera().center
var reach = Camera().reach
pub live camera = Camera(center: @center, reach: @reach, stage: turning.stage)

// This takes all but the stage's angle from the view.
fn jump_to(view: Camera) {
  @center = view.center
  @reach = view.reach
}

pub fn start_over() {
  stop_gliding()
  jump_to(Camera())
}

pub fn move_by_hand(from: Point, to: Point, scale: F64) {
  stop_gliding()
  var view = copy @camera
  view.drag(from, to, scale)
  jump_to(view)
}

pub fn stop_gliding() { glide.stop() }

// Where the latest glide was bound.
var glide_end = Camera()

pub action glide(center: Point, reach: F64) {
  restart if running

  @glide_end = Camera(center: center, reach: reach)
  start = @camera
  var tween = Tween(0.4)
  while await tween.next() is some(progress) {
    jump_to(
      Camera(
        center: start.center * (1.0 - progress) + center * progress,
        reach: start.reach * (1.0 - progress) + reach * progress,
      )
    )
  }
}

// The view once any glide has ended. A press that comes during one goes on from there.
fn destination() -> Camera {
  end = if glide.running { @glide_end } else { @camera }
  Camera(center: end.center, reach: end.reach, stage: turning.stage)
}

// Zooms about the chosen grain if that's in view, so that it stays there.
pub fn zoom(scale: F64) {
  var target = destination()
  place = if bench.chosen is some(id) {
    target.place_of(pictures.plate.pieces[id].heart)
  } else {
    Point {}
  }

  pivot = if place.length() < 1.0 { place } else { Point {} }
  target.drag(pivot, pivot, scale)
  glide(target.center, target.reach)
}

// A grain counts as in view if its heart is this near the middle, in units of the view's radius.
// That leaves room for the arms of its protractor.
const well_in_view = 0.75

// Chooses a grain, and moves to it unless it's already in a view of nothing but rock. It's also
// enough to be in a view that's wider than the slice, since she has zoomed out to see it all.
pub fn visit(id: Size) {
  bench.choose(id)
  (piece, view) = (pictures.plate.pieces[id], destination())
  is_in_view = view.place_of(piece.heart).length() < well_in_view
  if is_in_view and (not view.has_glass() or view.reach > grid.middle.x) { return }
  target = view.framing(piece.heart, piece.radius)
  glide(target.center, target.reach)
}

// Chooses a grain, and closes in on it and a neighbor.
pub fn visit_pair(id: Size, neighbor: Size) {
  bench.compare(id, neighbor)
  piece = pictures.plate.pieces[id]
  border = polygon.shared_border(piece.shape, pictures.plate.pieces[neighbor].shape)
  target = @camera.comparing(piece.heart, piece.radius, border)
  glide(target.center, target.reach)
}
