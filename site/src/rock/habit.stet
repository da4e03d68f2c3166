// The shapes that crystals grow toward.
import ./angle { degree }
import ./grain { Grain }
import ./grid { Point }
import ./minerals { Habit }

// Each pair of opposite faces, as the degrees from the crystal's length to the way that they face,
// and their distance from its middle. The shapes are all about as large as a circle of radius 1.
fn face_pairs(habit: Habit) -> List<(Int, F64)> {
  match habit {
    :lath => [(90, 0.48), (12, 1.62), (-50, 1.28)]
    :prism => [(90, 0.62), (42, 1.2), (-42, 1.2)]
    :hexagon => [(90, 0.88), (30, 1.0), (-30, 1.0)]
    :rhomb => [(58, 0.85), (-58, 0.85), (0, 1.4)]
    :block => [(90, 0.76), (4, 1.1), (48, 1.17)]
  }
}

// A point is on one of a pair's faces when its dot product with the pair's vector is 1 or -1.
pub data Shape { middle: Point, faces: List<Point> }

pub fn Shape.of(grain: Grain) -> Shape {
  faces = face_pairs(grain.mineral.habit).map(((degrees, distance)) => {
    Point.toward(angle.radians(grain.axis + degrees * degree)) / distance
  })

  Shape { middle: grid.middle_of(grain.nucleus), faces }
}

// How large the crystal is when its surface reaches this point.
pub fn Shape.size_at(self, point: Point) -> F64 {
  (x, y) = (point.x - @middle.x, point.y - @middle.y)
  var size = 0.0
  for face in @faces { size = max(size, (face.x * x + face.y * y).abs()) }
  size
}

test "a lath grows about three times as fast along its axis as across it" {
  shape = Shape.of(Grain { mineral: :rimespar, nucleus: 0, axis: 90 * degree })
  expect shape.size_at(Point { x: 0.5, y: 10.5 }).is_near(6.04, 0.01)
  expect shape.size_at(Point { x: 10.5, y: 0.5 }).is_near(20.83, 0.01)
}
