// Grows every slice that the page can open, and prints any flaw in how one would be drawn or read.
import parallel
import ../site/src/draw/artwork { Figure }
import ../site/src/draw/polygon { Polygon }
import ../site/src/rock/grid { cell_count }
import ../site/src/rock/slice { Slice, SliceNumber, last_number }
import ../site/src/study/order { Swap, best_evidence }

fn area(shape: [Polygon]) -> F64 { shape.sum(polygon => polygon.area()) }

fn is_well_drawn(figure: Figure) -> Bool {
  polygon.contains(figure.outline, figure.heart)
    and not figure.cleavage.is_empty()
    and figure.patches.all(patch => {
      not patch.part.is_twin or 0.04 < area(patch.shape) / area(figure.outline) < 0.96
    })
}

fn flaw(number: SliceNumber) -> Text? {
  slice = Slice.grow(number)
  figures = artwork.figures_of(slice)
  if not figures.all(is_well_drawn) { return "{number} has a grain that's badly drawn" }
  if figures.sum(figure => area(figure.outline)) != F64(cell_count) {
    return "{number} has outlines that don't add up to the slice"
  }

  for i, earlier in slice.suite.minerals {
    if slice.rock.grains.count(grain => grain.mineral == earlier) < 7 {
      return "{number} has too little {earlier.title}"
    }

    for later in slice.suite.minerals[i + 1..] {
      if best_evidence(slice, Swap { earlier, later }) is none {
        return "{number} has no place where {earlier.title} meets {later.title}"
      }
    }
  }

  none
}

fn main() -> u8 {
  flaws = parallel
    .map(List.filled_by(last_number, i => i + 1), number => flaw(number))
    .filter_map(it => it)
  for found in flaws { Console.print("Slice {found}.") }
  Console.print("{last_number} slices were grown, and {flaws.size} had a flaw.")
  if flaws.is_empty() { 0 } else { 1 }
}
