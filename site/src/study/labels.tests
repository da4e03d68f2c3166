// Slice 26 has Tarnite, Fernspar, Ashlarine, Honeyspar, Orielite and Vesperine, in that order.
fn grains_of(slice: Slice, mineral: Mineral) -> List<Int> {
  List
    .filled_by(slice.rock.grains.size, id => id)
    .filter(id => slice.rock.grains[id].mineral == mineral)
}

test "each wrong label is reported, with the test that it fails" {
  slice = Slice.grow(26)
  gold = grains_of(slice, :honeyspar)
  var labels = Labels()
  labels[gold[0]] = :honeyspar
  labels[gold[1]] = :orielite
  labels[gold[2]] = :tarnite
  expect mistakes(slice, labels).map(it => (it.id, it.failed))
    == [(gold[1], Test.darkening), (gold[2], Test.color)]
}

test "it takes three right labels to earn the rest, and a wrong one doesn't count" {
  slice = Slice.grow(26)
  (blue, green) = (grains_of(slice, :tarnite), grains_of(slice, :fernspar))
  var labels = Map.of([blue[0], blue[1], green[0]], id => (id, Mineral.tarnite))
  labels[blue[2]] = :fernspar
  expect earned(slice, labels).size == 0
  labels[blue[3]] = :tarnite
  expect earned(slice, labels).keys() == blue[4..]
}

test "Next visits every unlabeled grain once, from the largest down" {
  slice = Slice.grow(26)
  var labels = Labels(), last: Size? = none, sizes = List<Int>()
  while next_unlabeled(slice, labels, last) is some(id) {
    labels[id] = :tarnite
    last = id
    sizes.push(slice.rock.owners.count(owner => owner == id))
  }

  expect sizes.size == slice.rock.grains.size and sizes == sizes.sorted().reversed()
}

test "saved labels that don't belong to the slice are dropped" {
  saved = Map.of([(-1, Mineral.tarnite), (0, :fernspar), (1, :jaystone), (999, :tarnite)], it => it)
  expect usable(Slice.grow(26), saved).keys() == [0]
}
