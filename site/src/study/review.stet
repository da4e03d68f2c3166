// What a check finds and offers when she's measuring for herself.
import ../rock/minerals { Mineral }
import ../rock/slice { Slice }
import ../rock/suite { Test }
import ./labels { Labels, objection, practice_needed, rest_of }
import ./notes { Note, Notes }

pub fn wrong_note_count(slice: Slice, notes: Notes) -> Int {
  claim result == notes.keys()
    .sum(id => Test.all.count(test => notes[id].is_wrong(test, slice.rock.grains[id])))
  claim (result == 0) == every id, note in notes { note.is_right(slice.rock.grains[id]) }

  notes.keys().sum(id => notes[id].wrong_count(slice.rock.grains[id]))
}

// The tests to do again on a grain: that of each wrong note, and the first that its label fails.
pub fn to_redo(slice: Slice, labels: Labels, notes: Notes, id: Size) -> List<Test> {
  require id < slice.rock.grains.size
  spec actual = slice.rock.grains[id]
  claim every test: Test {
    result.has(test)
      == ((notes.get(id) is some(made) and made.is_wrong(test, actual))
        or (labels.get(id) is some(label) and actual.reading().rules_out(label) == some(test)))
  }

  // She's never sent back to a grain that's right, and always has something to do on a wrong one.
  claim result.is_empty() == is_faultless(slice, labels, notes, id)

  (grain, note) = (slice.rock.grains[id], notes.get(id) else Note {})
  failed = if labels.get(id) is some(label) { objection(slice, id, label) } else { none }
  Test.all.filter(test => note.is_wrong(test, grain) or failed == some(test))
}

spec fn is_faultless(slice: Slice, labels: Labels, notes: Notes, id: Int) -> Bool {
  grain = slice.rock.grains[id]
  (if labels.get(id) is some(label) { label == grain.mineral })
    and (if notes.get(id) is some(note) { note.is_right(grain) })
}

// A grain whose label or notes are wrong.
pub fn first_to_redo(slice: Slice, labels: Labels, notes: Notes) -> Size? {
  claim (result is none)
    == every id in 0..slice.rock.grains.size { is_faultless(slice, labels, notes, id) }
  claim if result is some(id) {
    id < slice.rock.grains.size and not is_faultless(slice, labels, notes, id)
  }

  for id in 0..slice.rock.grains.size {
    if not to_redo(slice, labels, notes, id).is_empty() { return id }
  }

  none
}

// Labels for the grains that have none, and whose minerals have been learned by measuring.
pub fn earned_by_measuring(slice: Slice, labels: Labels, notes: Notes) -> Labels {
  claim every id, mineral in result {
    0 <= id < slice.rock.grains.size
      and mineral == slice.rock.grains[id].mineral
      and not labels.has(id)
  }

  // Every other grain is offered, just when nothing is wrong and three of its mineral are measured.
  spec is_all_right = every id in 0..slice.rock.grains.size {
    is_faultless(slice, labels, notes, id)
  }

  claim every id, grain in slice.rock.grains {
    labels.has(id)
      or result.has(id)
        == (is_all_right and measured_count(slice, labels, notes, grain.mineral) >= 3)
  }

  if first_to_redo(slice, labels, notes) is not none { return Labels() }
  learned = slice.suite.minerals.filter(mineral => is_learned(slice, labels, notes, mineral))
  rest_of(slice, labels, learned)
}

fn is_learned(slice: Slice, labels: Labels, notes: Notes, mineral: Mineral) -> Bool {
  claim result == (measured_count(slice, labels, notes, mineral) >= 3)

  measured = labels.count((id, label) => {
    label == mineral and notes.get(id)?.size() == 3 and to_redo(slice, labels, notes, id).is_empty()
  })

  measured >= practice_needed
}

// How many grains of a mineral have its label and three right notes.
spec fn measured_count(slice: Slice, labels: Labels, notes: Notes, mineral: Mineral) -> Int {
  labels.count((id, label) => {
    label == mineral
      and slice.rock.grains.get(id) is some(grain)
      and grain.mineral == mineral
      and notes.get(id) is some(note)
      and note.size() == 3
      and note.is_right(grain)
  })
}
