// Plane geometry for the shapes of grains.
import ../rock/grid { Point }

pub data Polygon { points: List<Point> }

pub fn Polygon.after(self, index: Size) -> Point { @points[(index + 1) % @points.size] }

// It's negative for a loop that runs counterclockwise, as one round a hole does.
pub fn Polygon.area(self) -> F64 {
  var twice = 0.0
  for i, point in @points { twice += point.sideways().dot(@after(i)) }
  twice / 2.0
}

// Where a line crosses the edges of a shape, in order, as distances along it from `start`. The line
// is inside the shape between the first and the second, between the third and the fourth, and so
// on.
pub fn crossings(shape: [Polygon], start: Point, direction: Point) -> List<F64> {
  across = direction.sideways()
  var found = List<F64>()
  for polygon in shape {
    for i, from in polygon.points {
      to = polygon.after(i)
      (before, beyond) = ((from - start).dot(across), (to - start).dot(across))
      if (before > 0.0) != (beyond > 0.0) {
        found.push((from + (to - from) * (before / (before - beyond)) - start).dot(direction))
      }
    }
  }

  found.sorted()
}

pub fn contains(shape: [Polygon], point: Point) -> Bool {
  crossings(shape, point, Point { x: 1.0 }).count(distance => distance > 0.0) % 2 == 1
}
