// Plane geometry for the shapes of grains.
import ../rock/grid { Point }

pub data Polygon { points: List<Point> }

pub fn Polygon.after(self, index: Size) -> Point { @points[(index + 1) % @points.size] }

// It's negative for a loop that runs counterclockwise, as one round a hole does.
pub fn Polygon.area(self) -> F64 {
  var twice = 0.0
  for i, point in @points { twice += point.sideways().dot(@after(i)) }
  twice / 2.0
}

// Where a line crosses the edges of a shape, in order, as distances along it from `start`. The line
// is inside the shape between the first and the second, between the third and the fourth, and so
// on.
pub fn crossings(shape: [Polygon], start: Point, direction: Point) -> List<F64> {
  across = direction.sideways()
  var found = List<F64>()
  for polygon in shape {
    for i, from in polygon.points {
      to = polygon.after(i)
      (before, beyond) = ((from - start).dot(across), (to - start).dot(across))
      if (before > 0.0) != (beyond > 0.0) {
        found.push((from + (to - from) * (before / (before - beyond)) - start).dot(direction))
      }
    }
  }

  found.sorted()
}

pub fn contains(shape: [Polygon], point: Point) -> Bool {
  crossings(shape, point, Point { x: 1.0 }).count(distance => distance > 0.0) % 2 == 1
}

pub data Segment { from: Point, to: Point }

pub fn Segment.at(self, fraction: F64) -> Point { @from + (@to - @from) * fraction }

// The parts of a line that are inside a shape.
pub fn chords(shape: [Polygon], start: Point, direction: Point) -> List<Segment> {
  found = crossings(shape, start, direction)
  List.filled_by(found.size / 2, i => Segment {
    from: start + direction * found[2 * i],
    to: start + direction * found[2 * i + 1],
  })
}

// How far a shape goes from a point, in one direction.
pub fn extent(shape: [Polygon], start: Point, direction: Point) -> F64 {
  shape.flat_map(polygon => polygon.points).map(point => (point - start).dot(direction)).max()
    else 0.0
}

// The part of a shape where a point's offset from `start`, dotted with `across`, is between two
// values.
pub fn strip(shape: [Polygon], start: Point, across: Point, low: F64, high: F64) -> List<Polygon> {
  base = start.dot(across)
  shape
    .map(polygon => polygon.cut(across, base + high).cut(-across, -(base + low)))
    .filter(polygon => polygon.points.size >= 3)
}

// Keeps the part where a point's dot product with `normal` is at most `limit`.
fn Polygon.cut(self, normal: Point, limit: F64) -> Polygon {
  var points = List<Point>()
  for i, from in @points {
    edge = Segment { from, to: @after(i) }
    (before, beyond) = (edge.from.dot(normal) - limit, edge.to.dot(normal) - limit)
    if before <= 0.0 { points.push(from) }
    if (before > 0.0) != (beyond > 0.0) { points.push(edge.at(before / (before - beyond))) }
  }

  Polygon { points }
}

// A point that's deep inside a shape, even a hollow or crooked one. It's the middle of whichever of
// several level chords keeps farthest from the edges.
pub fn heart_of(shape: [Polygon]) -> Point {
  down = Point { y: 1.0 }
  (top, bottom) = (-extent(shape, Point {}, -down), extent(shape, Point {}, down))
  var middles = List<Point>()
  for level in 1..16 {
    start = down * (top + (bottom - top) * F64(level) / 16.0)
    for chord in chords(shape, start, Point { x: 1.0 }) { middles.push(chord.at(0.5)) }
  }

  middles.max_by(middle => clearance(shape, middle)) else panic("a grain has some area")
}

// The distance from a point to the nearest edge.
pub fn clearance(shape: [Polygon], point: Point) -> F64 {
  var nearest = F64.infinity()
  for polygon in shape {
    for i, from in polygon.points {
      step = polygon.after(i) - from
      fraction = ((point - from).dot(step) / step.dot(step)).clamp(0.0, 1.0)
      nearest = min(nearest, (from + step * fraction - point).length())
    }
  }

  nearest
}

// Points about a cell apart along the border between two shapes, which have the same corners there.
pub fn shared_border(shape: [Polygon], other: [Polygon]) -> List<Point> {
  var points = List<Point>()
  for polygon in shape {
    for i, from in polygon.points {
      edge = Segment { from, to: polygon.after(i) }
      if clearance(other, edge.at(0.5)) > 0.01 { continue }
      steps = (edge.to - from).length().ceil().to_int_clamped()
      for step in 0..steps { points.push(edge.at((F64(step) + 0.5) / F64(steps))) }
    }
  }

  points
}
