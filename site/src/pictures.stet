// The pictures that the page makes once and paints from again and again: the plate and the magma.
// A reset of the GPU wipes every canvas, including theirs, so all recovery from one begins here.
import browser
import ./bench
import ./draw/magma { Magma }
import ./draw/plate { Plate }

pub var plate = Plate(bench.slice)

// This is made for the first replay, so that it doesn't hold up the page.
var magma: Magma? = none

// This goes up with each new plate, whether that's for another slice or after a reset. A task that
// paints a canvas on the page has to restart on it.
pub var edition = 0

pub fn start_over() {
  @plate = Plate(bench.slice)
  @edition += 1
}

fn recover() {
  @magma = none
  start_over()
}

// A canvas's event doesn't bubble, so it's caught on its way down.
pub fn watch_for_resets() { document.on_contextrestored(_ => recover(), capture: true) }

// The plate for a picture that's painted just once, and so can't wait for the end of a reset.
pub fn intact_plate() -> Plate {
  if @plate.is_wiped() { recover() }
  @plate
}

// Paints the melt as it was when `solid` cells had frozen, with a pen that has been aimed.
pub fn paint_melt(pen: CanvasRenderingContext2D, solid: Int) {
  if @magma is none { @magma = Magma() }
  if @magma is some(magma) { magma.paint(pen, bench.slice.rock.ranks, solid) }
}
