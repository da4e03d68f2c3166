// The slice that's on the bench, and which of its grains is chosen.
import browser
import ./address
import ./draw/plate { Plate }
import ./lighting
import ./records
import ./rock/slice { Slice }
import ./turning
import ./viewpoint

pub var slice = Slice.grow(address.slice_number())
pub var plate = Plate(@slice)

// A reset of the GPU wipes every canvas, even one that isn't on the page. Whatever paints a canvas,
// or keeps one, has to start again when this goes up.
pub var restorations = 0

// The id of the grain that's being examined.
pub var chosen: Size? = none

// A neighbor of the chosen grain, which is outlined to show how the two meet.
pub var compared: Size? = none

task follow_address {
  restart on address.slice_number()

  if address.slice_number() == @slice.number { return }
  choose(none)
  @slice = Slice.grow(address.slice_number())
  @plate = Plate(@slice)
  records.start_over()
  lighting.start_over()
  turning.start_over()
  viewpoint.start_over()
}

// A canvas's event doesn't bubble, so it's caught on its way down.
pub fn watch_for_resets() { document.on_contextrestored(_ => recover(), capture: true) }

pub fn recover() {
  @plate = Plate(@slice)
  @restorations += 1
}

pub fn choose(id: Size?) {
  @chosen = id
  @compared = none
  records.observe(turning.stage)
}

pub fn compare(id: Size, neighbor: Size) {
  choose(id)
  @compared = neighbor
}

pub fn stop_comparing() { @compared = none }
