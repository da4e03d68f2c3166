// What "Check my labels" finds in her labels and notes, and what it offers to fill in.
import ../rock/minerals { Mineral }
import ../rock/slice { Slice }
import ../rock/suite { Test }
import ./labels { Labels }
import ./notes { Note, Notes }

// The switch "Measure it myself". These columns are all the ways in which it changes a check:
// - `reads_notes`: whether her notes are checked as well as her labels.
// - `notes_needed`: how many right notes a grain needs to count toward filling in.
// - `goes_to`: which grain the page goes to, if several are wrong.
// - `gives_answer`: whether she's told what that grain shows, or only which tests to do again.
// - `verdict_returns`: whether undoing a change brings the verdict back.
pub table Setting | reads_notes: Bool | notes_needed: Int | goes_to: Pick | gives_answer: Bool
    | verdict_returns: Bool {
  off | false | 0 | :first_labeled | true  | true
  on  | true  | 3 | :lowest_id     | false | false
}

pub type Pick = first_labeled | lowest_id

// After this many grains of a mineral have been named rightly, the rest can be filled in.
pub const practice_needed = 3

// What she hands in to be checked.
pub type Answers {
  pub readonly setting: Setting,
  pub readonly labels: Labels,
  pub readonly notes: Notes,
}
  claim @setting == :on or @notes.is_empty()

pub fn Answers.new(setting: Setting, labels: Labels, notes: Notes) -> Answers {
  claim result.setting == setting and identical(result.labels, labels)
  claim if setting == :on { identical(result.notes, notes) }

  Answers { setting, labels, notes: if setting.reads_notes { notes } else { Notes() } }
}

pub fn Answers.is_empty(self) -> Bool { @labels.is_empty() and @notes.is_empty() }

// The test that shows a label to be wrong. It goes by the tests alone, as a person has to, and yet
// it passes every right label and catches every wrong one.
fn objection(slice: Slice, id: Size, label: Mineral) -> Test? {
  require id < slice.rock.grains.size and slice.suite.minerals.has(label)
  claim (result is none) == (label == slice.rock.grains[id].mineral)

  slice.rock.grains[id].reading().rules_out(label)
}

spec fn is_right(slice: Slice, id: Int, label: Mineral) -> Bool {
  0 <= id < slice.rock.grains.size and slice.rock.grains[id].mineral == label
}

pub data Mistake { id: Size, label: Mineral, failed: Test }

pub fn Answers.wrong_labels(self, slice: Slice) -> List<Mistake> {
  // Every wrong label is reported once, with a test that it does fail, and no right one is.
  claim result.size == @labels.count((id, label) => not is_right(slice, id, label))
  claim every id, label in @labels {
    is_right(slice, id, label) or result.any(mistake => mistake.id == id)
  }

  claim every mistake in result {
    @labels.get(mistake.id) == mistake.label
      and not is_right(slice, mistake.id, mistake.label)
      and slice.rock.grains.get(mistake.id) is some(grain)
      and grain.reading().rules_out(mistake.label) == some(mistake.failed)
  }

  var found = List<Mistake>()
  for id, label in @labels {
    if objection(slice, id, label) is some(failed) { found.push(Mistake { id, label, failed }) }
  }

  found
}

pub fn Answers.wrong_note_count(self, slice: Slice) -> Int {
  claim result == @notes.keys()
    .sum(id => Test.all.count(test => @notes[id].is_wrong(test, slice.rock.grains[id])))
  claim (result == 0) == every id, note in @notes { note.is_right(slice.rock.grains[id]) }

  @notes.keys().sum(id => @notes[id].wrong_count(slice.rock.grains[id]))
}

spec fn Answers.is_faultless(self, slice: Slice, id: Int) -> Bool {
  grain = slice.rock.grains[id]
  (if @labels.get(id) is some(label) { label == grain.mineral })
    and (if @notes.get(id) is some(note) { note.is_right(grain) })
}

spec fn Answers.are_all_right(self, slice: Slice) -> Bool {
  every id in 0..slice.rock.grains.size { @is_faultless(slice, id) }
}

// The tests to do again on a grain: that of each wrong note, and the first that its label fails.
pub fn Answers.to_redo(self, slice: Slice, id: Size) -> List<Test> {
  require id < slice.rock.grains.size
  spec actual = slice.rock.grains[id]
  claim every test: Test {
    result.has(test)
      == ((@notes.get(id) is some(made) and made.is_wrong(test, actual))
        or (@labels.get(id) is some(label) and actual.reading().rules_out(label) == some(test)))
  }

  // She's never sent back to a grain that's right, and always has something to do on a wrong one.
  claim result.is_empty() == @is_faultless(slice, id)

  (grain, note) = (slice.rock.grains[id], @notes.get(id) else Note {})
  failed = if @labels.get(id) is some(label) { objection(slice, id, label) } else { none }
  Test.all.filter(test => note.is_wrong(test, grain) or failed == some(test))
}

// A grain whose label or notes are wrong.
pub fn Answers.first_wrong(self, slice: Slice) -> Size? {
  claim (result is none) == @are_all_right(slice)
  claim if result is some(id) { id < slice.rock.grains.size and not @is_faultless(slice, id) }

  match @setting.goes_to {
    :first_labeled => @wrong_labels(slice).first()?.id
    :lowest_id => {
      for id in 0..slice.rock.grains.size {
        if not @to_redo(slice, id).is_empty() { return id }
      }

      none
    }
  }
}

// How many grains of a mineral have its label, and with the switch on, three right notes too.
spec fn Answers.practice(self, slice: Slice, mineral: Mineral) -> Int {
  @labels.count((id, label) => {
    label == mineral
      and slice.rock.grains.get(id) is some(grain)
      and grain.mineral == mineral
      and (if @setting == :on {
        @notes.get(id) is some(note) and note.size() == 3 and note.is_right(grain)
      })
  })
}

fn Answers.has_learned(self, slice: Slice, mineral: Mineral) -> Bool {
  claim result == (@practice(slice, mineral) >= 3)

  practiced = @labels.count((id, label) => {
    label == mineral
      and (@notes.get(id) else Note {}).size() == @setting.notes_needed
      and @to_redo(slice, id).is_empty()
  })

  practiced >= practice_needed
}

// Labels for the grains that have none, and whose minerals have been learned.
pub fn Answers.earned(self, slice: Slice) -> Labels {
  // These are never wrong, and never replace a label of the person's own.
  claim every id, mineral in result {
    0 <= id < slice.rock.grains.size
      and mineral == slice.rock.grains[id].mineral
      and not @labels.has(id)
  }

  // Every other grain is offered, just when nothing is wrong and three of its mineral count.
  claim every id, grain in slice.rock.grains {
    @labels.has(id)
      or result.has(id) == (@are_all_right(slice) and @practice(slice, grain.mineral) >= 3)
  }

  if @first_wrong(slice) is not none { return Labels() }
  learned = slice.suite.minerals.filter(mineral => @has_learned(slice, mineral))
  rest_of(slice, @labels, learned)
}

// The true names of the unlabeled grains of these minerals.
fn rest_of(slice: Slice, labels: Labels, learned: [Mineral]) -> Labels {
  claim every id, mineral in result {
    0 <= id < slice.rock.grains.size
      and mineral == slice.rock.grains[id].mineral
      and not labels.has(id)
  }

  claim every id, grain in slice.rock.grains {
    labels.has(id) or result.has(id) == learned.has(grain.mineral)
  }

  var more = Labels()
  for id, grain in slice.rock.grains {
    invariant every other, mineral in more {
      0 <= other < id and mineral == slice.rock.grains[other].mineral and not labels.has(other)
    }

    if learned.has(grain.mineral) and not labels.has(id) { more[id] = grain.mineral }
  }

  more
}
