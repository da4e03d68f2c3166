// Whether a grain's picture shows the stripes that it's judged by. The tests and
// slow/every_slice.sh ask this. It reads the finished shapes, and knows nothing of how they're
// made.
import ../draw/artwork { Figure }
import ../draw/polygon { Polygon }
import ../rock/angle
import ../rock/grain { Grain }
import ../rock/grid { Point }

const rounding = 0.000_001

pub fn is_true_to(figure: Figure, grain: Grain) -> Bool {
  along = Point.toward(angle.radians(grain.axis))
  match (grain.mineral.stripes, figure.patches.filter(patch => patch.part.is_twin)) {
    (:plain, []) => true
    (:halves, [twin]) => shown(figure, twin.shape, along) == (1, 1)
    (:bands, [twin]) => fewer(shown(figure, twin.shape, along)) >= 2
    (:tartan, [first, second]) => fewer(shown(figure, first.shape, along)) >= 1
      and fewer(shown(figure, second.shape, along.sideways())) >= 1
    else => false
  }
}

fn fewer(counts: (Int, Int)) -> Int { min(counts.0, counts.1) }

// How many stripes that run this way are at least a third of a cell wide, in the twin and out of
// it.
fn shown(figure: Figure, twin: [Polygon], along: Point) -> (Int, Int) {
  across = along.sideways()
  corners = (figure.outline + twin).flat_map(polygon => polygon.points)
  offsets = corners.map(corner => corner.dot(across)).sorted()

  // Nothing changes between one corner and the next, so one line there speaks for all.
  var stripes = List<(Bool, F64)>()
  for i in 1..offsets.size {
    width = offsets[i] - offsets[i - 1]
    if width < rounding { continue }
    is_twin = not polygon.chords(twin, across * (offsets[i] - width / 2.0), along).is_empty()
    if stripes.last()?.0 != some(is_twin) { stripes.push((is_twin, 0.0)) }
    stripes[stripes.size - 1].1 += width
  }

  wide = stripes.filter(((_, width)) => width >= 1.0 / 3.0)
  (wide.count(((is_twin, _)) => is_twin), wide.count(((is_twin, _)) => not is_twin))
}
