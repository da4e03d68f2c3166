// This is grain 110 of slice 26, for which the notebook gives Gold, No stripes and 36 degrees.
const gold = Grain { mineral: :orielite, nucleus: 86948, axis: 1766, skew: 126, is_mirrored: true }

test "notes rule a mineral out by the first test that it fails, and a missing one rules out none" {
  expect Mineral.all.all(mineral => Note {}.rules_out(mineral) is none)
  note = Note { hue: :gold, stripes: :bands, dark_at: 10 }
  expect note.rules_out(:tarnite) == some(Test.color)
  expect note.rules_out(:orielite) == some(Test.stripes)
  expect Note { ..note, stripes: none }.rules_out(:orielite) == some(Test.darkening)
  expect Note { ..note, stripes: none }.rules_out(:tansite) is none
}

test "an angle may be 6 degrees from the guide's, but only 3 from the grain's own" {
  degrees = each(0..=45)
  note = Note { dark_at: degrees }
  expect (note.rules_out(:orielite) is none) == (29 <= degrees <= 41)
  expect note.is_right(gold) == (33 <= degrees <= 39)
}

test "each note is judged by itself" {
  note = Note { hue: :blue, stripes: :plain }
  expect Test.all.filter(test => note.is_wrong(test, gold)) == [Test.color]
  expect Note {}.is_right(gold) and not Note { stripes: :halves }.is_right(gold)
}

test "notes are made, changed and erased one at a time, and erasing them all leaves nothing" {
  var notes = Notes()
  jot(edit notes, 110, :dark_at(40))
  jot(edit notes, 110, :hue(:gold))
  jot(edit notes, 110, :dark_at(36))
  expect notes[110] == Note { hue: :gold, dark_at: 36 }
  jot(edit notes, 110, :hue(none))
  jot(edit notes, 110, :dark_at(none))
  expect notes.is_empty()
}

test "saved notes that are empty or don't belong to the slice are dropped" {
  note = Note { hue: :coral }
  saved = Map.of([(-1, note), (0, Note {}), (145, note), (146, note)], it => it)
  expect usable(Slice.grow(26), saved).keys() == [145]
}
