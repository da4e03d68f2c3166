// Which part of the slice is under the lens. As in a real microscope, the stage turns about the
// crosshairs, wherever the slice has been pushed.
import ../rock/angle { Angle }
import ../rock/grid { Point, middle, side }

pub const least_reach = 28.0

// This is enough to take in the corners of the slice.
pub const most_reach = 376.0

// `center` is under the crosshairs, and `reach` is how many cells there are from it to the edge of
// the view. A place in the view is given from its middle, in units of its radius.
pub type Camera { pub readonly center: Point, pub readonly reach: F64, pub readonly stage: Angle }
  // The slice can't be lost: the crosshairs are always on it, whatever numbers a gesture sends.
  claim 0.0 <= @center.x <= F64(side) and 0.0 <= @center.y <= F64(side)
  claim least_reach <= @reach <= most_reach

pub fn Camera.new(center: Point = middle, reach: F64 = 240.0, stage: Angle = 0) -> Camera {
  Camera {
    center: Point { x: within(center.x, 0.0, F64(side)), y: within(center.y, 0.0, F64(side)) },
    reach: within(reach, least_reach, most_reach),
    stage,
  }
}

// Unlike `clamp`, this never gives NaN.
fn within(value: F64, low: F64, high: F64) -> F64 {
  if value >= high { high } else if value >= low { value } else { low }
}

pub fn Camera.point_at(self, place: Point) -> Point {
  @center + place.turned(-angle.radians(@stage)) * @reach
}

pub fn Camera.place_of(self, point: Point) -> Point {
  (point - @center).turned(angle.radians(@stage)) / @reach
}

// Magnifies by `scale`, and moves the slice so that what was at one place is now at another.
pub fn Camera.drag(edit self, from: Point, to: Point, scale: F64) {
  held = @point_at(from)
  zoomed = Camera(center: @center, reach: @reach / scale, stage: @stage)
  center = @center + held - zoomed.point_at(to)
  self = Camera(center: center, reach: zoomed.reach, stage: @stage)
}

// A camera that closes in on a grain with this heart and radius.
pub fn Camera.framing(self, heart: Point, radius: F64) -> Camera {
  @closing_in(heart, [], max(min(@reach, 150.0), 1.6 * radius))
}

// A camera that closes in on a grain, and keeps most of its border with a neighbor in view.
pub fn Camera.comparing(self, heart: Point, radius: F64, border: [Point]) -> Camera {
  @closing_in(heart, border, max(3.0 * radius, 90.0))
}

// A grain's heart can be this far from the middle of the view, and have its whole protractor in it.
const roomy = 0.68

// Near the slice's edge the grain is kept off center, and the view is zoomed in as far as it takes
// to fill it with rock. If no zoom will do, it's just mostly rock.
fn Camera.closing_in(self, heart: Point, border: [Point], widest: F64) -> Camera {
  var reach = widest
  while reach > least_reach - 1.0 {
    view = Camera(center: heart, reach: reach, stage: @stage).filled()
    seen = border.count(point => view.place_of(point).length() < 0.95)
    if view.place_of(heart).length() <= roomy and 4 * seen >= 3 * border.size { return view }
    reach -= 1.0
  }

  Camera(center: inset(heart, 0.5 * min(widest, most_reach)), reach: widest, stage: @stage)
}

pub fn Camera.has_glass(self) -> Bool { self != @filled() }

// The nearest view that has no bare glass in it.
pub fn Camera.filled(self) -> Camera {
  reach = min(@reach, middle.x)
  Camera(center: inset(@center, reach), reach: reach, stage: @stage)
}

// The nearest point that's at least this far from every edge, or else the middle.
fn inset(point: Point, margin: F64) -> Point {
  low = min(margin, middle.x)
  Point { x: within(point.x, low, F64(side) - low), y: within(point.y, low, F64(side) - low) }
}

test "a quarter turn clockwise brings the slice's top to the right" {
  camera = Camera(reach: 100.0, stage: angle.quarter_turn)
  expect (camera.point_at(Point { x: 1.0 }) - Point { x: 256.0, y: 156.0 }).length() < 0.001
  expect (camera.place_of(Point { x: 256.0, y: 156.0 }) - Point { x: 1.0 }).length() < 0.001
}

test "what's held stays under the hand, even when the zoom reaches its limit" (stage: Angle) {
  var camera = Camera(reach: 100.0, stage: stage)
  (from, to) = (Point { x: 0.5, y: -0.2 }, Point { x: -0.1, y: 0.3 })
  held = camera.point_at(from)
  camera.drag(from, to, each(0.5, 1.0, 2.0, 50.0))
  expect (camera.point_at(to) - held).length() < 0.001
}

test "a grain in the very corner is brought into view" {
  corner = Point { x: 511.0, y: 1.0 }
  camera = Camera().framing(corner, each(4.0, 60.0, 200.0))
  expect 0.5 < camera.place_of(corner).length() < 0.75
}

test "rock fills the view of a grain, unless that would put its protractor out of sight" (
  x: u16,
  y: u16,
  radius: u8,
) {
  heart = Point { x: F64(x % 513), y: F64(y % 513) }
  camera = Camera(reach: each(least_reach, 100.0, most_reach)).framing(heart, F64(radius))

  // Even at the closest zoom, the crosshairs have to be 28 cells from each edge.
  gap = Point {
    x: max((heart.x - 256.0).abs() - 228.0, 0.0),
    y: max((heart.y - 256.0).abs() - 228.0, 0.0),
  }

  expect camera.has_glass() == (gap.length() / 28.0 > 0.68)
  expect camera.place_of(heart).length() < if camera.has_glass() { 0.75 } else { 225.0 / 326.0 }
}

expect Camera().framing(Point { x: 200.0, y: 300.0 }, 40.0)
  == Camera(center: Point { x: 200.0, y: 300.0 }, reach: 150.0)

expect Camera(center: Point { x: 500.0, y: 200.0 }, reach: 90.0).filled().center
  == Point { x: 422.0, y: 200.0 }

expect Camera(center: Point {}, reach: most_reach).filled() == Camera(reach: 256.0)
