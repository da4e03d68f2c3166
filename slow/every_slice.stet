// Grows every slice that the page can open, and prints any flaw in how one would be drawn or read.
// It also checks that none has changed, since saved labels and shared links rely on that.
import parallel
import ../site/src/draw/artwork { Figure }
import ../site/src/draw/polygon { Polygon }
import ../site/src/for_tests/fingerprint
import ../site/src/for_tests/striping
import ../site/src/for_tests/tiling
import ../site/src/rock/grid { cell_count }
import ../site/src/rock/slice { Slice, SliceNumber, last_number }
import ../site/src/study/order { Swap, best_evidence }

// The fingerprint of all the slices' fingerprints. See for_tests/fingerprint.tests before changing
// it.
const published = "a2b0b6dfe7965c37"

data Report { fingerprint: Text, flaw: Text? }

fn area(shape: [Polygon]) -> F64 { shape.sum(polygon => polygon.area()) }

fn is_well_drawn(figure: Figure) -> Bool {
  polygon.contains(figure.outline, figure.heart)
    and not figure.cleavage.is_empty()
    and figure.patches.all(patch => {
      not patch.part.is_twin or 0.04 < area(patch.shape) / area(figure.outline) < 0.96
    })
}

fn flaw(slice: Slice) -> Text? {
  number = slice.number
  figures = artwork.figures_of(slice)
  if not figures.all(is_well_drawn) { return "{number} has a grain that's badly drawn" }
  for id, figure in figures {
    if not striping.is_true_to(figure, slice.rock.grains[id]) {
      return "{number} doesn't show the stripes of grain {id}"
    }
  }

  if figures.sum(figure => area(figure.outline)) != F64(cell_count) {
    return "{number} has outlines that don't add up to the slice"
  }

  if tiling.flaw(figures.map(figure => figure.outline)) is some(point) {
    return "{number} has a gap or an overlap at {point.x.to_fixed(1)}, {point.y.to_fixed(1)}"
  }

  for i, earlier in slice.suite.minerals {
    if slice.rock.grains.count(grain => grain.mineral == earlier) < 7 {
      return "{number} has too little {earlier.title}"
    }

    for later in slice.suite.minerals[i + 1..] {
      if best_evidence(slice, Swap { earlier, later }) is none {
        return "{number} has no place where {earlier.title} meets {later.title}"
      }
    }
  }

  none
}

fn report_on(number: SliceNumber) -> Report {
  slice = Slice.grow(number)
  Report { fingerprint: fingerprint.of_slice(slice), flaw: flaw(slice) }
}

fn main() -> u8 {
  reports = parallel.map(List.filled_by(last_number, i => i + 1), number => report_on(number))
  flaws = reports.filter_map(report => report.flaw)
  for found in flaws { Console.print("Slice {found}.") }
  Console.print("{last_number} slices were grown, and {flaws.size} had a flaw.")

  is_unchanged =
    fingerprint.of_bytes(reports.map(report => report.fingerprint).join("")) == published
  Console.print(if is_unchanged { "All are as published." } else { "Some have changed." })
  if flaws.is_empty() and is_unchanged { 0 } else { 1 }
}
