// Someone's labels for a slice. study/answers.stet checks them.
import ../rock/minerals { Mineral }
import ../rock/slice { Slice }

// The mineral that has been named for each grain, by the grain's id.
pub type Labels = Map<Int, Mineral>

// A saved label may be for a grain or a mineral that this slice doesn't have.
pub fn usable(slice: Slice, take labels: Labels) -> Labels {
  claim every id, mineral in result {
    0 <= id < slice.rock.grains.size and slice.suite.minerals.has(mineral)
  }

  // No other label is lost or changed, and none is made up.
  claim every id, mineral in old labels {
    if 0 <= id < slice.rock.grains.size and slice.suite.minerals.has(mineral) {
      result.get(id) == mineral
    }
  }

  claim every id, mineral in result { (old labels).get(id) == mineral }

  labels.retain(
    (id, mineral) => 0 <= id < slice.rock.grains.size and slice.suite.minerals.has(mineral)
  )
  labels
}

// Adds the labels that were offered. Another tab may have made some since, and those all stay.
pub fn fill_in(edit labels: Labels, offered: Labels) {
  claim every id: Int {
    labels.get(id) == if (old labels).has(id) { (old labels).get(id) } else { offered.get(id) }
  }

  for id, mineral in offered {
    if not labels.has(id) { labels[id] = mineral }
  }
}

// Takes off just the labels that the person saw, and none that have been made or changed since.
pub fn take_off(edit labels: Labels, seen: Labels) {
  claim every id: Int {
    labels.get(id) == if (old labels).get(id) == seen.get(id) { none } else { (old labels).get(id) }
  }

  labels.retain((id, mineral) => seen.get(id) != mineral)
}

// The next grain without a label, going from the largest to the smallest and then round again.
pub fn next_unlabeled(slice: Slice, labels: Labels, after: Size?) -> Size? {
  claim (result is none) == every id in 0..slice.rock.grains.size { labels.has(id) }
  claim if result is some(id) { id < slice.rock.grains.size and not labels.has(id) }

  areas = slice.areas()
  by_size = List.filled_by(areas.size, id => Size(id)).sorted_by(id => -areas[id])
  start = if after is some(id) and by_size.find(id) is some(place) { place + 1 } else { 0 }
  (by_size[start..] + by_size[..start]).first_where(id => not labels.has(id))
}
