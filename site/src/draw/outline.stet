// Turns the cells of a slice into outlines that stay sharp at any zoom. Two neighbors straighten
// the border between them in just the same way, so the outlines leave no gaps and don't overlap.
import ../rock/grid { Point, cell_count, side }
import ./polygon { Polygon }

// How far, in cells, an outline may stray from the steps of the grid.
const slack = 1.45

const off_the_slice = -1

// A place where four cells meet.
data Corner { x: Int, y: Int }

// A step along a cell's edge, with that cell on its right. Each heading is a right turn from the
// one before it.
table Heading | across: Int | down: Int {
  east        | 1           | 0
  south       | 0           | 1
  west        | -1          | 0
  north       | 0           | -1
}

fn Heading.turned(self, rights: Int) -> Heading { Heading.all[(Int(self) + rights).floor_mod(4)] }

// Each grain's loops: a clockwise one round it, and a counterclockwise one round each hole.
pub fn outlines_of(owners: [Int], grain_count: Size) -> List<List<Polygon>> {
  var outlines = List.filled(grain_count, List<Polygon>())
  var is_traced = List.filled(cell_count, false)
  for cell, owner in owners {
    // Every loop runs along the top of some cell.
    if is_traced[cell] or (cell >= side and owners[cell - side] == owner) { continue }
    corners = walk(owners, Corner { x: cell % side, y: cell / side }, edit is_traced)
    outlines[owner].push(straighten(owners, corners))
  }

  outlines
}

fn owner_at(owners: [Int], x: Int, y: Int) -> Int {
  owners[grid.cell_at(x, y) else return off_the_slice]
}

// The owner of the cell on the right of a step from this corner.
fn owner_beside(owners: [Int], corner: Corner, heading: Heading) -> Int {
  match heading {
    :east => owner_at(owners, corner.x, corner.y)
    :south => owner_at(owners, corner.x - 1, corner.y)
    :west => owner_at(owners, corner.x - 1, corner.y - 1)
    :north => owner_at(owners, corner.x, corner.y - 1)
  }
}

// Follows a grain's edge from the top left corner of one of its cells, until it's back there.
fn walk(owners: [Int], start: Corner, edit is_traced: List<Bool>) -> List<Corner> {
  owner = owner_beside(owners, start, :east)
  var corners = List<Corner>(), corner = start, heading = Heading.east
  loop {
    if heading == :east { is_traced[corner.y * side + corner.x] = true }
    corners.push(corner)
    corner = Corner { x: corner.x + heading.across, y: corner.y + heading.down }
    if owner_beside(owners, corner, heading) != owner {
      heading = heading.turned(1)
    } else if owner_beside(owners, corner, heading.turned(-1)) == owner {
      heading = heading.turned(-1)
    }

    if corner == start and heading == :east { return corners }
  }
}

// Whether three or more borders meet here, or it's a corner of the slice. These never move.
fn is_junction(owners: [Int], corner: Corner) -> Bool {
  borders = Heading.all.count(heading => {
    owner_beside(owners, corner, heading) != owner_beside(owners, corner, heading.turned(1))
  })

  borders > 2 or (corner.x % side == 0 and corner.y % side == 0)
}

// Straightens each stretch of a loop between one junction and the next.
fn straighten(owners: [Int], corners: [Corner]) -> Polygon {
  first = corners.find_where(corner => is_junction(owners, corner)) else topmost(corners)
  var points = List<Point>(), stretch: List<Corner> = [corners[first]]
  for step in 1..=corners.size {
    corner = corners[(first + step) % corners.size]
    stretch.push(corner)
    if step == corners.size or is_junction(owners, corner) {
      add_turning_points(stretch, edit points)
      stretch = [corner]
    }
  }

  Polygon { points }
}

fn topmost(corners: [Corner]) -> Size {
  top = corners.min_by(corner => corner.order()) else panic("a loop has corners")
  corners.find(top) else panic("it came from this list")
}

fn Corner.order(self) -> Int { @y * (side + 1) + @x }

// The Douglas-Peucker method, which adds the start of a stretch but not its end. It's all in whole
// numbers, and breaks ties by position, so it keeps the same corners in either direction.
fn add_turning_points(stretch: [Corner], edit points: List<Point>) {
  (start, end) = (stretch[0], stretch[stretch.size - 1])
  var farthest = 0
  for i in 1..stretch.size - 1 {
    if rank(stretch[i], start, end) > rank(stretch[farthest], start, end) { farthest = i }
  }

  length = F64(end.x - start.x).hypot(F64(end.y - start.y))
  if F64(detour(stretch[farthest], start, end)) <= slack * length {
    points.push(Point { x: F64(start.x), y: F64(start.y) })
    return
  }

  add_turning_points(stretch[..farthest + 1], edit points)
  add_turning_points(stretch[farthest..], edit points)
}

fn rank(corner: Corner, start: Corner, end: Corner) -> (Int, Int) {
  (detour(corner, start, end), corner.order())
}

// A corner's distance from the line between two others, times that line's length. If the two are
// the same, as for an island, it's the square of the distance from them.
fn detour(corner: Corner, start: Corner, end: Corner) -> Int {
  (x, y) = (corner.x - start.x, corner.y - start.y)
  if start == end { x * x + y * y } else { (x * (end.y - start.y) - y * (end.x - start.x)).abs() }
}
