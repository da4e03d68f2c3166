// Whether outlines give every point of a slice to one grain. The tests and slow/every_slice.sh ask
// this. Adding up areas wouldn't do, since a twisted outline has a part that counts as negative.
import ../draw/polygon { Polygon, Segment }
import ../rock/grid { Point, side }

// Corners are at whole numbers. So if two borders cross in a row of cells, they're the wrong way
// round just inside either its top or its bottom.
const depths = [0.0001, 0.9999]

const rounding = 0.000_000_001

// A point at the edge of a gap or an overlap, if there is one.
pub fn flaw(outlines: [List<Polygon>]) -> Point? {
  for depth in depths {
    for row, chords in chords_by_row(outlines, depth) {
      var reached = Point { y: F64(row) + depth }
      for chord in chords.sorted_by(it => it.at(0.5).x) {
        if not chord.from.x.is_near(reached.x, rounding) { return reached }
        reached = chord.to
      }

      if not reached.x.is_near(F64(side), rounding) { return reached }
    }
  }

  none
}

// The parts of a level line that are in each outline, at this depth into each row of cells.
fn chords_by_row(outlines: [List<Polygon>], depth: F64) -> List<List<Segment>> {
  var rows = List.filled(side, List<Segment>())
  for outline in outlines {
    top = -polygon.extent(outline, Point {}, Point { y: -1.0 })
    bottom = polygon.extent(outline, Point {}, Point { y: 1.0 })
    for row in top.to_int_clamped()..bottom.to_int_clamped() {
      rows[row].append(polygon.chords(outline, Point { y: F64(row) + depth }, Point { x: 1.0 }))
    }
  }

  rows
}
