// A slice is a square of tiny cells, which are numbered row by row.

pub const side = 512
pub const cell_count = side * side

pub type Cell = Int where 0 <= it < cell_count

// A position on the slice, in cells from its top left corner, or else a step across it.
pub data Point { x: F64 = 0.0, y: F64 = 0.0 }
pub Point is vector

pub const middle = Point { x: F64(side) / 2.0, y: F64(side) / 2.0 }

pub fn Point.toward(radians: F64) -> Point { Point { x: radians.cos(), y: radians.sin() } }
pub fn Point.dot(self, other: Point) -> F64 { @x * other.x + @y * other.y }
pub fn Point.length(self) -> F64 { @dot(self).sqrt() }
pub fn Point.sideways(self) -> Point { Point { x: -@y, y: @x } }

pub fn Point.turned(self, radians: F64) -> Point {
  self * radians.cos() + @sideways() * radians.sin()
}

pub fn cell_at(x: Int, y: Int) -> Cell? {
  if 0 <= x < side and 0 <= y < side { y * side + x } else { none }
}

pub fn cell_under(point: Point) -> Cell? {
  cell_at(try point.x.floor().to_int(), try point.y.floor().to_int())
}

pub fn middle_of(cell: Cell) -> Point {
  Point { x: F64(cell % side) + 0.5, y: F64(cell / side) + 0.5 }
}

// The four cells that share an edge with this one. At the rim, the cell stands in for one that's
// missing.
pub fn neighbors(cell: Cell) -> [Cell; 4] {
  (x, y) = (cell % side, cell / side)
  [
    cell_at(x + 1, y) else cell,
    cell_at(x, y + 1) else cell,
    cell_at(x - 1, y) else cell,
    cell_at(x, y - 1) else cell,
  ]
}

expect cell_under(Point { x: 2.9, y: 1.0 }) == some(514)
expect cell_under(Point { x: -0.1, y: 1.0 }) is none
expect neighbors(511) == [511, 1023, 510, 511]
