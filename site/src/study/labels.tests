test "Next visits every unlabeled grain once, from the largest down" {
  slice = Slice.grow(26)
  var labels = Labels(), last: Size? = none, sizes = List<Int>()
  while next_unlabeled(slice, labels, last) is some(id) {
    labels[id] = :tarnite
    last = id
    sizes.push(slice.rock.owners.count(owner => owner == id))
  }

  expect sizes.size == slice.rock.grains.size and sizes == sizes.sorted().reversed()
}

test "saved labels that don't belong to the slice are dropped" {
  saved = Map.of([(-1, Mineral.tarnite), (0, :fernspar), (1, :jaystone), (999, :tarnite)], it => it)
  expect usable(Slice.grow(26), saved).keys() == [0]
}
