// Someone's labels for a slice, and how they're checked.
import ../rock/minerals { Mineral }
import ../rock/slice { Slice }
import ../rock/suite { Test }

// After this many grains of a mineral have been named rightly, the rest can be filled in.
pub const practice_needed = 3

// The mineral that has been named for each grain, by the grain's id.
pub type Labels = Map<Int, Mineral>

// A saved label may be for a grain or a mineral that this slice doesn't have.
pub fn usable(slice: Slice, take labels: Labels) -> Labels {
  claim every id, mineral in result {
    0 <= id < slice.rock.grains.size and slice.suite.minerals.has(mineral)
  }

  // No other label is lost or changed, and none is made up.
  claim every id, mineral in old labels {
    if 0 <= id < slice.rock.grains.size and slice.suite.minerals.has(mineral) {
      result.get(id) == mineral
    }
  }

  claim every id, mineral in result { (old labels).get(id) == mineral }

  labels.retain(
    (id, mineral) => 0 <= id < slice.rock.grains.size and slice.suite.minerals.has(mineral)
  )
  labels
}

// Adds the labels that were offered. Another tab may have made some since, and those all stay.
pub fn fill_in(edit labels: Labels, offered: Labels) {
  claim every id: Int {
    labels.get(id) == if (old labels).has(id) { (old labels).get(id) } else { offered.get(id) }
  }

  for id, mineral in offered {
    if not labels.has(id) { labels[id] = mineral }
  }
}

// Takes off just the labels that the person saw, and none that have been made or changed since.
pub fn take_off(edit labels: Labels, seen: Labels) {
  claim every id: Int {
    labels.get(id) == if (old labels).get(id) == seen.get(id) { none } else { (old labels).get(id) }
  }

  labels.retain((id, mineral) => seen.get(id) != mineral)
}

// The test that shows a label to be wrong. It goes by the tests alone, as a person has to, and yet
// it passes every right label and catches every wrong one.
pub fn objection(slice: Slice, id: Size, label: Mineral) -> Test? {
  require id < slice.rock.grains.size and slice.suite.minerals.has(label)
  claim (result is none) == (label == slice.rock.grains[id].mineral)

  slice.rock.grains[id].reading().rules_out(label)
}

spec fn is_right(slice: Slice, id: Int, label: Mineral) -> Bool {
  0 <= id < slice.rock.grains.size and slice.rock.grains[id].mineral == label
}

pub data Mistake { id: Size, label: Mineral, failed: Test }

pub fn mistakes(slice: Slice, labels: Labels) -> List<Mistake> {
  // Every wrong label is reported once, with a test that it does fail, and no right one is.
  claim result.size == labels.count((id, label) => not is_right(slice, id, label))
  claim every id, label in labels {
    is_right(slice, id, label) or result.any(mistake => mistake.id == id)
  }

  claim every mistake in result {
    labels.get(mistake.id) == mistake.label
      and not is_right(slice, mistake.id, mistake.label)
      and slice.rock.grains.get(mistake.id) is some(grain)
      and grain.reading().rules_out(mistake.label) == some(mistake.failed)
  }

  var found = List<Mistake>()
  for id, label in labels {
    if objection(slice, id, label) is some(failed) { found.push(Mistake { id, label, failed }) }
  }

  found
}

spec fn right_count(slice: Slice, labels: Labels, mineral: Mineral) -> Int {
  labels.count((id, label) => label == mineral and is_right(slice, id, label))
}

fn is_learned(slice: Slice, labels: Labels, mineral: Mineral) -> Bool {
  claim result == (right_count(slice, labels, mineral) >= 3)

  right = labels.count((id, label) => label == mineral and slice.rock.grains[id].mineral == mineral)
  right >= practice_needed
}

// Labels for the grains that have none, and whose minerals have been learned.
pub fn earned(slice: Slice, labels: Labels) -> Labels {
  // These are never wrong, and never replace a label of the person's own.
  claim every id, mineral in result {
    0 <= id < slice.rock.grains.size
      and mineral == slice.rock.grains[id].mineral
      and not labels.has(id)
  }

  // Every other grain is offered, just when three labels of its mineral are right.
  claim every id, grain in slice.rock.grains {
    labels.has(id) or result.has(id) == (right_count(slice, labels, grain.mineral) >= 3)
  }

  learned = slice.suite.minerals.filter(mineral => is_learned(slice, labels, mineral))
  rest_of(slice, labels, learned)
}

// The true names of the unlabeled grains of these minerals.
pub fn rest_of(slice: Slice, labels: Labels, learned: [Mineral]) -> Labels {
  claim every id, mineral in result {
    0 <= id < slice.rock.grains.size
      and mineral == slice.rock.grains[id].mineral
      and not labels.has(id)
  }

  claim every id, grain in slice.rock.grains {
    labels.has(id) or result.has(id) == learned.has(grain.mineral)
  }

  var more = Labels()
  for id, grain in slice.rock.grains {
    invariant every other, mineral in more {
      0 <= other < id and mineral == slice.rock.grains[other].mineral and not labels.has(other)
    }

    if learned.has(grain.mineral) and not labels.has(id) { more[id] = grain.mineral }
  }

  more
}

// The next grain without a label, going from the largest to the smallest and then round again.
pub fn next_unlabeled(slice: Slice, labels: Labels, after: Size?) -> Size? {
  claim (result is none) == every id in 0..slice.rock.grains.size { labels.has(id) }
  claim if result is some(id) { id < slice.rock.grains.size and not labels.has(id) }

  areas = slice.areas()
  by_size = List.filled_by(areas.size, id => Size(id)).sorted_by(id => -areas[id])
  start = if after is some(id) and by_size.find(id) is some(place) { place + 1 } else { 0 }
  (by_size[start..] + by_size[..start]).first_where(id => not labels.has(id))
}
