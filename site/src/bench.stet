// The slice that's on the bench, and which of its grains is chosen.
import ./address
import ./records
import ./rock/slice { Slice, SliceNumber }
import ./turning

pub var slice = Slice.grow(address.slice_number())

// The id of the grain that's being examined.
pub var chosen: Size? = none

// A neighbor of the chosen grain, which is outlined to show how the two meet.
pub var compared: Size? = none

pub fn put_on(number: SliceNumber) {
  choose(none)
  @slice = Slice.grow(number)
}

pub fn choose(id: Size?) {
  @chosen = id
  @compared = none
  records.observe(turning.stage)
}

pub fn compare(id: Size, neighbor: Size) {
  choose(id)
  @compared = neighbor
}

pub fn stop_comparing() { @compared = none }
