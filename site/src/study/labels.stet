// Someone's labels for a slice, and how they're checked.
import ../rock/minerals { Mineral }
import ../rock/slice { Slice }
import ../rock/suite { Test }

// After this many grains of a mineral have been named rightly, the rest can be filled in.
pub const practice_needed = 3

// The mineral that has been named for each grain, by the grain's id.
pub type Labels = Map<Int, Mineral>

// A saved label may be for a grain or a mineral that this slice doesn't have.
pub fn usable(slice: Slice, take labels: Labels) -> Labels {
  claim every id, mineral in result {
    0 <= id < slice.rock.grains.size and slice.suite.minerals.has(mineral)
  }

  labels.retain(
    (id, mineral) => 0 <= id < slice.rock.grains.size and slice.suite.minerals.has(mineral)
  )
  labels
}

// The test that shows a label to be wrong. It goes by the tests alone, as a person has to, and yet
// it passes every right label and catches every wrong one.
pub fn objection(slice: Slice, id: Size, label: Mineral) -> Test? {
  require id < slice.rock.grains.size and slice.suite.minerals.has(label)
  claim (result is none) == (label == slice.rock.grains[id].mineral)

  slice.rock.grains[id].reading().rules_out(label)
}

pub data Mistake { id: Size, label: Mineral, failed: Test }

pub fn mistakes(slice: Slice, labels: Labels) -> List<Mistake> {
  var found = List<Mistake>()
  for id, label in labels {
    if objection(slice, id, label) is some(failed) { found.push(Mistake { id, label, failed }) }
  }

  found
}

fn is_learned(slice: Slice, labels: Labels, mineral: Mineral) -> Bool {
  right = labels.count((id, label) => label == mineral and slice.rock.grains[id].mineral == mineral)
  right >= practice_needed
}

// Labels for the grains that have none, and whose minerals have been learned.
pub fn earned(slice: Slice, labels: Labels) -> Labels {
  // These are never wrong, and never replace a label of the person's own.
  claim every id, mineral in result {
    0 <= id < slice.rock.grains.size
      and mineral == slice.rock.grains[id].mineral
      and not labels.has(id)
  }

  learned = slice.suite.minerals.filter(mineral => is_learned(slice, labels, mineral))
  var more = Labels()
  for id, grain in slice.rock.grains {
    if learned.has(grain.mineral) and not labels.has(id) { more[id] = grain.mineral }
  }

  more
}

// The next grain without a label, going from the largest to the smallest and then round again.
pub fn next_unlabeled(slice: Slice, labels: Labels, after: Size?) -> Size? {
  areas = slice.areas()
  by_size = List.filled_by(areas.size, id => Size(id)).sorted_by(id => -areas[id])
  start = if after is some(id) and by_size.find(id) is some(place) { place + 1 } else { 0 }
  (by_size[start..] + by_size[..start]).first_where(id => not labels.has(id))
}
