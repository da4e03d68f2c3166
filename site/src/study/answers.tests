// Slice 26 has Tarnite, Fernspar, Ashlarine, Honeyspar, Orielite and Vesperine, in that order.
fn grains_of(slice: Slice, mineral: Mineral) -> List<Int> {
  List
    .filled_by(slice.rock.grains.size, id => id)
    .filter(id => slice.rock.grains[id].mineral == mineral)
}

test "each wrong label is reported, with the test that it fails" {
  slice = Slice.grow(26)
  gold = grains_of(slice, :honeyspar)
  var labels = Labels()
  labels[gold[0]] = :honeyspar
  labels[gold[1]] = :orielite
  labels[gold[2]] = :tarnite
  expect Answers(:off, labels, Notes()).wrong_labels(slice).map(it => (it.id, it.failed))
    == [(gold[1], Test.darkening), (gold[2], Test.color)]
}

test "it takes three right labels to earn the rest, and a wrong one doesn't count" {
  slice = Slice.grow(26)
  (blue, green) = (grains_of(slice, :tarnite), grains_of(slice, :fernspar))
  var labels = Map.of([blue[0], blue[1], green[0]], id => (id, Mineral.tarnite))
  labels[blue[2]] = :fernspar
  expect not Mineral.all.any(mineral => Answers(:off, labels, Notes()).has_learned(slice, mineral))
  labels[blue[3]] = :tarnite
  expect Answers(:off, labels, Notes()).has_learned(slice, :tarnite)

  // The offer waits until the wrong ones are mended.
  expect Answers(:off, labels, Notes()).earned(slice).is_empty()
  labels[blue[2]] = :tarnite
  labels[green[0]] = :fernspar
  expect Answers(:off, labels, Notes()).earned(slice).keys() == blue[4..]
}

// Grains 110, 107 and 108 of slice 26 are Orielite, which has 14. Grain 96 is Honeyspar.
fn three_measured() -> (Labels, Notes) {
  angles = [(110, 36), (107, 38), (108, 37)]
  notes = Map.of(angles, ((id, dark_at)) => (id, Note { hue: :gold, stripes: :plain, dark_at }))
  (Map.of(notes.keys(), id => (id, Mineral.orielite)), notes)
}

test "a grain counts toward filling in only with its label and all three notes" {
  slice = Slice.grow(26)
  var (labels, notes) = three_measured()
  expect Answers(:on, labels, notes).earned(slice).values() == List.filled(11, Mineral.orielite)
  match each(0..4) {
    0 => notes[107].hue = none
    1 => notes[107].stripes = none
    2 => notes[107].dark_at = none
    else => _ = labels.swap_remove(107)
  }

  expect Answers(:on, labels, notes).first_wrong(slice) is none
  expect Answers(:on, labels, notes).earned(slice).is_empty()
}

test "a label with no notes isn't offered again, and anything wrong stops the offer" {
  slice = Slice.grow(26)
  var (labels, notes) = three_measured()
  labels[Answers(:on, labels, notes).earned(slice).keys()[0]] = :orielite
  expect Answers(:on, labels, notes).earned(slice).size == 10
  if each(true, false) { labels[96] = :fernspar } else { notes[96] = Note { hue: :green } }
  expect Answers(:on, labels, notes).earned(slice).is_empty()
  expect Answers(:on, labels, notes).first_wrong(slice) == some(96)
  expect Answers(:on, labels, notes).to_redo(slice, 96) == [Test.color]
}

test "each wrong note is counted, and its test is named along with a wrong label's" {
  slice = Slice.grow(26)
  var (labels, notes) = three_measured()
  labels[110] = :honeyspar
  notes[110].stripes = :bands
  notes[108] = Note { hue: :blue, stripes: :tartan, dark_at: 41 }
  answers = Answers(:on, labels, notes)
  expect answers.wrong_note_count(slice) == 4
  expect answers.to_redo(slice, 110) == [Test.stripes, :darkening]
  expect answers.to_redo(slice, 108) == Test.all and answers.to_redo(slice, 107) == []
}
