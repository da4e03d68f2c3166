// How much of a slice has been given each name.
import ../rock/grid { cell_count }
import ../rock/minerals { Mineral }
import ../rock/slice { Slice }
import ./labels { Labels }

// The grains that have one label, or that have none.
pub data Share { label: Mineral?, grains: Int, cells: Int }

pub fn Share.title(self) -> Text {
  if @label is some(mineral) { mineral.title } else { "Unlabeled" }
}

pub fn Share.percent(self) -> Text { "{(100.0 * F64(@cells) / F64(cell_count)).to_fixed(1)}%" }

// A share for each of the slice's minerals by name, and then one for any unlabeled grains. These go
// by the labels, whether or not they're right.
pub fn shares(slice: Slice, labels: Labels) -> List<Share> {
  claim every mineral in slice.suite.minerals { result.any(share => share.label == mineral) }
  claim every share in result { is_tally(share, slice.areas(), labels) }

  // The unlabeled grains aren't left out, and no line is added twice.
  spec has_unlabeled = any id in 0..slice.rock.grains.size { not labels.has(id) }
  claim result.any(share => share.label is none) == has_unlabeled
  claim result.size == slice.suite.minerals.size + if has_unlabeled { 1 } else { 0 }

  areas = slice.areas()
  named = slice.suite.by_name().map(mineral => share_of(mineral, areas, labels))
  rest = share_of(none, areas, labels)
  if rest.grains == 0 { named } else { named + [rest] }
}

// Whether a share counts just the grains that have its label, and adds up just their areas.
spec fn is_tally(share: Share, areas: [Int], labels: Labels) -> Bool {
  ids = range_list(0, areas.size)
  share.grains == ids.count(id => labels.get(id) == share.label)
    and share.cells == ids.sum(id => if labels.get(id) == share.label { areas[id] } else { 0 })
}

fn share_of(label: Mineral?, areas: [Int], labels: Labels) -> Share {
  claim result.label == label and is_tally(result, areas, labels)

  var share = Share { label, grains: 0, cells: 0 }
  for id, area in areas {
    if labels.get(id) == label {
      share.grains += 1
      share.cells += area
    }
  }

  share
}

test "every grain and every cell is counted once, whatever the labels" (choices: List<u8>) {
  slice = Slice.grow(26)
  var labels = Labels()
  for i, choice in choices { labels[(i * 7) % 146] = slice.suite.minerals[choice % 6] }
  found = shares(slice, labels)
  expect found.sum(share => share.cells) == cell_count and found.sum(share => share.grains) == 146
}
