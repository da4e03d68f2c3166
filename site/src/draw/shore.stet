// The edge of the melt. It's a string that's pulled tight between the middles of the cells on
// either side, so a flat face is straight at any zoom, and yet no cell's middle is on the wrong
// side.
import ../rock/grid { Point, side }
import ./outline { Corner, trace_loops }
import ./polygon { Polygon }

// The string has to pass between these two posts.
data Gate { left: Point, right: Point }

// The loops round what was still liquid when this many cells had frozen.
pub fn shore_of(ranks: [Int], solid: Int) -> List<Polygon> {
  phases = ranks.map(rank => if rank >= solid { 1 } else { 0 })
  trace_loops(phases, 2)[1].map(corners => pull_tight(gates_of(corners)))
}

// The gates along a loop, which begin and end at a post that the string has to touch.
fn gates_of(corners: [Corner]) -> List<Gate> {
  var gates = List<Gate>()
  for i, corner in corners {
    (from, to) = (point_of(corner), point_of(corners[(i + 1) % corners.size]))
    (middle, half) = ((from + to) / 2.0, (to - from).sideways() / 2.0)
    if grid.cell_under(middle - half) is none {
      // The melt goes right up to the slice's edge.
      gates.extend([Gate { left: from, right: from }, Gate { left: to, right: to }])
    } else {
      gates.push(Gate { left: middle - half, right: middle + half })
    }
  }

  top = gates.min_by(gate => gate.order()) else panic("a loop has steps")
  first = gates.find(top) else panic("it came from this list")
  post = if top.left.y > top.right.y { top.left } else { top.right }
  knot = Gate { left: post, right: post }
  [knot] + gates[first + 1..] + gates[..first] + [knot]
}

fn point_of(corner: Corner) -> Point { Point { x: F64(corner.x), y: F64(corner.y) } }

fn Gate.order(self) -> F64 { (@left.y + @right.y) * F64(4 * side) + @left.x + @right.x }

// The shortest way through the gates.
fn pull_tight(gates: [Gate]) -> Polygon {
  var points = List<Point>(), bend = (0, gates[0].left)
  while bend.0 < gates.size - 1 {
    points.push(bend.1)
    bend = next_bend(gates, bend.0, bend.1)
  }

  Polygon { points }
}

// Looks ahead from a post through one gate after another. Once a whole gate is off to one side, the
// string bends at the post that hides it.
fn next_bend(gates: [Gate], start: Int, from: Point) -> (Int, Point) {
  var left = start + 1, right = start + 1
  for i in start + 2..gates.size {
    if is_right_of(gates[i].left, from, gates[right].right) { return (right, gates[right].right) }
    if is_right_of(gates[left].left, from, gates[i].right) { return (left, gates[left].left) }
    if not is_right_of(gates[i].right, from, gates[right].right) { right = i }
    if not is_right_of(gates[left].left, from, gates[i].left) { left = i }
  }

  (gates.size - 1, gates[0].left)
}

fn is_right_of(point: Point, from: Point, to: Point) -> Bool {
  (point - from).dot((to - from).sideways()) > 0.0
}
