// Turns the cells of a slice into outlines that stay sharp at any zoom. Two neighbors straighten
// the border between them in just the same way, and no two borders are left crossing, so the
// outlines leave no gaps and don't overlap.
import ../rock/grid { Point, cell_count, side }
import ./polygon { Polygon }

// How far, in cells, an outline may stray from the steps of the grid.
const slack = 1.45

const off_the_slice = -1

// A place where four cells meet.
pub data Corner { x: Int, y: Int }

// A step along a cell's edge, with that cell on its right. Each heading is a right turn from the
// one before it.
table Heading | across: Int | down: Int {
  east        | 1           | 0
  south       | 0           | 1
  west        | -1          | 0
  north       | 0           | -1
}

fn Heading.turned(self, rights: Int) -> Heading { Heading.all[(Int(self) + rights).floor_mod(4)] }

// A straight line that stands in for some steps, and the corner of theirs that's farthest from it.
data Edge { start: Corner, end: Corner, farthest: Corner }

// Each grain's loops: a clockwise one round it, and a counterclockwise one round each hole.
pub fn outlines_of(owners: [Int], grain_count: Size) -> List<List<Polygon>> {
  traced = trace_loops(owners, grain_count)

  // Where a grain narrows, its two sides may cross once they're straight. Each is then pinned back
  // to a corner that it had cut off.
  var pinned = Set<Corner>()
  loop {
    outlines = traced.map(loops => loops.map(corners => straighten(owners, corners, pinned)))
    pins_before = pinned.size
    for loops in outlines { pin_crossings(loops.flat_map(edges => edges), edit pinned) }
    if pinned.size == pins_before { return outlines.map(loops => loops.map(polygon_of)) }
  }
}

fn pin_crossings(edges: [Edge], edit pinned: Set<Corner>) {
  for edge in edges {
    if edges.any(other => edge.separates(other) and other.separates(edge)) {
      pinned.add(edge.farthest)
    }
  }
}

// Whether the other's ends are on opposite sides of this edge's line.
fn Edge.separates(self, other: Edge) -> Bool {
  offset(other.start, @start, @end) * offset(other.end, @start, @end) < 0
}

fn polygon_of(edges: List<Edge>) -> Polygon {
  Polygon { points: edges.map(edge => Point { x: F64(edge.start.x), y: F64(edge.start.y) }) }
}

// Each grain's loops, with every step of the grid.
pub fn trace_loops(owners: [Int], grain_count: Size) -> List<List<List<Corner>>> {
  var loops = List.filled(grain_count, List<List<Corner>>())
  var is_traced = List.filled(cell_count, false)
  for cell, owner in owners {
    // Every loop runs along the top of some cell.
    if is_traced[cell] or (cell >= side and owners[cell - side] == owner) { continue }
    loops[owner].push(walk(owners, Corner { x: cell % side, y: cell / side }, edit is_traced))
  }

  loops
}

fn owner_at(owners: [Int], x: Int, y: Int) -> Int {
  owners[grid.cell_at(x, y) else return off_the_slice]
}

// The owner of the cell on the right of a step from this corner.
fn owner_beside(owners: [Int], corner: Corner, heading: Heading) -> Int {
  match heading {
    :east => owner_at(owners, corner.x, corner.y)
    :south => owner_at(owners, corner.x - 1, corner.y)
    :west => owner_at(owners, corner.x - 1, corner.y - 1)
    :north => owner_at(owners, corner.x, corner.y - 1)
  }
}

// Follows a grain's edge from the top left corner of one of its cells, until it's back there.
fn walk(owners: [Int], start: Corner, edit is_traced: List<Bool>) -> List<Corner> {
  owner = owner_beside(owners, start, :east)
  var corners = List<Corner>(), corner = start, heading = Heading.east
  loop {
    if heading == :east { is_traced[corner.y * side + corner.x] = true }
    corners.push(corner)
    corner = Corner { x: corner.x + heading.across, y: corner.y + heading.down }
    if owner_beside(owners, corner, heading) != owner {
      heading = heading.turned(1)
    } else if owner_beside(owners, corner, heading.turned(-1)) == owner {
      heading = heading.turned(-1)
    }

    if corner == start and heading == :east { return corners }
  }
}

// Whether three or more borders meet here, or it's a corner of the slice. These never move.
fn is_junction(owners: [Int], corner: Corner) -> Bool {
  borders = Heading.all.count(heading => {
    owner_beside(owners, corner, heading) != owner_beside(owners, corner, heading.turned(1))
  })

  borders > 2 or (corner.x % side == 0 and corner.y % side == 0)
}

// Straightens each stretch of a loop between one junction and the next.
fn straighten(owners: [Int], corners: [Corner], pinned: Set<Corner>) -> List<Edge> {
  first = corners.find_where(corner => is_junction(owners, corner)) else topmost(corners)
  var edges = List<Edge>(), stretch: List<Corner> = [corners[first]]
  for step in 1..=corners.size {
    corner = corners[(first + step) % corners.size]
    stretch.push(corner)
    if step == corners.size or is_junction(owners, corner) {
      add_edges(stretch, pinned, edit edges)
      stretch = [corner]
    }
  }

  edges
}

fn topmost(corners: [Corner]) -> Size {
  top = corners.min_by(corner => corner.order()) else panic("a loop has corners")
  corners.find(top) else panic("it came from this list")
}

fn Corner.order(self) -> Int { @y * (side + 1) + @x }

// The Douglas-Peucker method. It's all in whole numbers, and breaks ties by position, so it keeps
// the same corners in either direction.
fn add_edges(stretch: [Corner], pinned: Set<Corner>, edit edges: List<Edge>) {
  (start, end) = (stretch[0], stretch[stretch.size - 1])
  var farthest = 0
  for i in 1..stretch.size - 1 {
    if rank(stretch[i], start, end) > rank(stretch[farthest], start, end) { farthest = i }
  }

  length = F64(end.x - start.x).hypot(F64(end.y - start.y))
  is_close = F64(detour(stretch[farthest], start, end)) <= slack * length
  if farthest == 0 or (is_close and not pinned.has(stretch[farthest])) {
    edges.push(Edge { start, end, farthest: stretch[farthest] })
    return
  }

  add_edges(stretch[..farthest + 1], pinned, edit edges)
  add_edges(stretch[farthest..], pinned, edit edges)
}

fn rank(corner: Corner, start: Corner, end: Corner) -> (Int, Int) {
  (detour(corner, start, end), corner.order())
}

// A corner's distance from the line between two others, times that line's length. If the two are
// the same, as for an island, it's the square of the distance from them.
fn detour(corner: Corner, start: Corner, end: Corner) -> Int {
  (x, y) = (corner.x - start.x, corner.y - start.y)
  if start == end { x * x + y * y } else { offset(corner, start, end).abs() }
}

// Its sign says which side of the line the corner is on.
fn offset(corner: Corner, start: Corner, end: Corner) -> Int {
  (corner.x - start.x) * (end.y - start.y) - (corner.y - start.y) * (end.x - start.x)
}
