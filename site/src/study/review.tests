// Grains 110, 107 and 108 of slice 26 are Orielite, which has 14. Grain 96 is Honeyspar.
fn three_measured() -> (Labels, Notes) {
  angles = [(110, 36), (107, 38), (108, 37)]
  notes = Map.of(angles, ((id, dark_at)) => (id, Note { hue: :gold, stripes: :plain, dark_at }))
  (Map.of(notes.keys(), id => (id, Mineral.orielite)), notes)
}

test "a grain counts toward filling in only with its label and all three notes" {
  slice = Slice.grow(26)
  var (labels, notes) = three_measured()
  expect earned_by_measuring(slice, labels, notes).values() == List.filled(11, Mineral.orielite)
  match each(0..4) {
    0 => notes[107].hue = none
    1 => notes[107].stripes = none
    2 => notes[107].dark_at = none
    else => _ = labels.swap_remove(107)
  }

  expect first_to_redo(slice, labels, notes) is none
  expect earned_by_measuring(slice, labels, notes).is_empty()
}

test "a label with no notes isn't offered again, and anything wrong stops the offer" {
  slice = Slice.grow(26)
  var (labels, notes) = three_measured()
  labels[earned_by_measuring(slice, labels, notes).keys()[0]] = :orielite
  expect earned_by_measuring(slice, labels, notes).size == 10
  if each(true, false) { labels[96] = :fernspar } else { notes[96] = Note { hue: :green } }
  expect earned_by_measuring(slice, labels, notes).is_empty()
  expect first_to_redo(slice, labels, notes) == some(96)
  expect to_redo(slice, labels, notes, 96) == [Test.color]
}

test "each wrong note is counted, and its test is named along with a wrong label's" {
  slice = Slice.grow(26)
  var (labels, notes) = three_measured()
  labels[110] = :honeyspar
  notes[110].stripes = :bands
  notes[108] = Note { hue: :blue, stripes: :tartan, dark_at: 41 }
  expect wrong_note_count(slice, notes) == 4
  expect to_redo(slice, labels, notes, 110) == [Test.stripes, :darkening]
  expect to_redo(slice, labels, notes, 108) == Test.all and to_redo(slice, labels, notes, 107) == []
}
