// Which labels have room for a tag in the eyepiece. That goes by the zoom, and by nothing else
// about the view, so tags don't come and go as the stage turns or the slice is moved.
import ../rock/grid { Point }
import ../study/labels { Labels }
import ./eyepiece { view_radius }

// A tag has round ends, so it fits in a circle that's this wide.
pub const tag_width = 25.0

// Whether two grains' tags would overlap at some angle of the stage.
fn clash(hearts: [Point], reach: F64, a: Int, b: Int) -> Bool {
  a != b and (hearts[min(a, b)] - hearts[max(a, b)]).length() * view_radius / reach < tag_width
}

pub fn with_room(labels: Labels, hearts: [Point], reach: F64, chosen: Size?) -> Labels {
  claim every id, mineral in result { labels.get(id) == mineral }
  claim every a, _ in result {
    every b, _ in result { not clash(hearts, reach, a, b) }
  }

  // A tag is left off only for one that's shown, and never if it's the chosen grain's.
  claim every id, _ in labels {
    result.has(id) or any other, _ in result { clash(hearts, reach, id, other) }
  }

  claim if chosen is some(id) { result.has(id) == labels.has(id) }

  var shown = Labels()
  if chosen is some(id) and labels.get(id) is some(mineral) { shown[id] = mineral }

  // The tags that are in the way of the fewest others go first, which leaves room for the most.
  rivals =
    Map.of(labels.keys(), id => (id, labels.count((other, _) => clash(hearts, reach, id, other))))
  queue = labels.keys().sorted_by(id => (rivals[id], id))
  for at, id in queue {
    invariant every done in queue[..at] {
      shown.has(done) or any other, _ in shown { clash(hearts, reach, done, other) }
    }

    if not shown.any((other, _) => clash(hearts, reach, id, other)) { shown[id] = labels[id] }
  }

  shown
}
