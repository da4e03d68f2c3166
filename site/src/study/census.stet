// How much of a slice has been given each name, and what was measured there.
import ../rock/grid { cell_count }
import ../rock/minerals { Mineral }
import ../rock/slice { Slice }
import ./labels { Labels }
import ./notes { Note, Notes }

// The grains that have one label, or that have none.
pub data Share { label: Mineral?, grains: Int, cells: Int, measured: Measured? = none }

// The mean of her angles on some grains.
pub data Measured { degrees: Int, grains: Int }

pub fn Share.title(self) -> Text {
  if @label is some(mineral) { mineral.title } else { "Unlabeled" }
}

pub fn Share.percent(self) -> Text { "{(100.0 * F64(@cells) / F64(cell_count)).to_fixed(1)}%" }

// This is empty if there are no angles.
pub fn Share.measurement(self) -> Text {
  mean = @measured else return ""
  "measured {mean.degrees}° on {mean.grains.with_noun("grain", "grains")}"
}

// A share for each of the slice's minerals by name, and then one for any unlabeled grains. These go
// by the labels, whether or not they're right.
pub fn shares(slice: Slice, labels: Labels, notes: Notes) -> List<Share> {
  claim every mineral in slice.suite.minerals { result.any(share => share.label == mineral) }
  claim every share in result { is_tally(share, slice.areas(), labels) }
  claim every share in result {
    share.measured
      == if share.label is some(mineral) { mean_angle(mineral, labels, notes) } else { none }
  }

  // The unlabeled grains aren't left out, and no line is added twice.
  spec has_unlabeled = any id in 0..slice.rock.grains.size { not labels.has(id) }
  claim result.any(share => share.label is none) == has_unlabeled
  claim result.size == slice.suite.minerals.size + if has_unlabeled { 1 } else { 0 }

  areas = slice.areas()
  named = slice.suite.by_name().map(mineral => Share {
    ..share_of(mineral, areas, labels),
    measured: mean_angle(mineral, labels, notes),
  })

  rest = share_of(none, areas, labels)
  if rest.grains == 0 { named } else { named + [rest] }
}

// Whether a share counts just the grains that have its label, and adds up just their areas.
spec fn is_tally(share: Share, areas: [Int], labels: Labels) -> Bool {
  ids = range_list(0, areas.size)
  share.grains == ids.count(id => labels.get(id) == share.label)
    and share.cells == ids.sum(id => if labels.get(id) == share.label { areas[id] } else { 0 })
}

fn share_of(label: Mineral?, areas: [Int], labels: Labels) -> Share {
  claim result.label == label and result.measured is none and is_tally(result, areas, labels)

  var share = Share { label, grains: 0, cells: 0 }
  for id, area in areas {
    if labels.get(id) == label {
      share.grains += 1
      share.cells += area
    }
  }

  share
}

// The mean of her angles, right or wrong, on the grains with this label.
fn mean_angle(mineral: Mineral, labels: Labels, notes: Notes) -> Measured? {
  spec count = notes.keys().count(id => labels.get(id) == mineral and notes[id].dark_at is not none)
  spec sum = notes.keys()
    .sum(id => if labels.get(id) == mineral { Int(notes[id].dark_at else 0) } else { 0 })
  claim (result is none) == (count == 0)

  // The exact mean is from half a degree below this, to less than half a degree above.
  claim if result is some(Measured { degrees, grains }) {
    grains == count and (2 * degrees - 1) * grains <= 2 * sum < (2 * degrees + 1) * grains
  }

  var total = 0, grains = 0
  for id in notes.keys() {
    if labels.get(id) == mineral and notes[id].dark_at is some(degrees) {
      total += degrees
      grains += 1
    }
  }

  if grains == 0 { return none }
  Measured { degrees: (2 * total + grains) / (2 * grains), grains }
}

test "a mean is rounded to the nearest degree, with halves going up" {
  (angles, degrees) =
    each(([0, 0, 0, 1], 0), ([0, 0, 1, 1], 1), ([45, 45, 44, 44], 45), ([0, 45, 1, 1], 12))
  ids = List.filled_by(angles.size, id => id)
  notes = Map.of(ids, id => (id, Note { dark_at: angles[id] }))
  labels = Map.of(ids + [99], id => (id, Mineral.tarnite))
  expect mean_angle(:tarnite, labels, notes) == Measured { degrees, grains: angles.size }
  expect mean_angle(:fernspar, labels, notes) is none
}

test "every grain and every cell is counted once, whatever the labels" (choices: List<u8>) {
  slice = Slice.grow(26)
  var labels = Labels()
  for i, choice in choices { labels[(i * 7) % 146] = slice.suite.minerals[choice % 6] }
  found = shares(slice, labels, Notes())
  expect found.sum(share => share.cells) == cell_count and found.sum(share => share.grains) == 146
}
