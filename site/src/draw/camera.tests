import ../rock/slice { Slice }
import ../study/order { Swap, best_evidence }
import ./artwork
import ./polygon

test "evidence always has its grain, and most of the border with the other, in view" {
  slice = Slice.grow(each(2, 26, 9999))
  figures = artwork.figures_of(slice)
  var filled = 0
  for i, earlier in slice.suite.minerals {
    for later in slice.suite.minerals[i + 1..] {
      (first, second) = best_evidence(slice, Swap { earlier, later }) else panic("they don't touch")
      (heart, outline) = (figures[first].heart, figures[first].outline)
      radius = outline.flat_map(it => it.points).map(it => (it - heart).length()).max() else 0.0
      camera =
        Camera().comparing(heart, radius, polygon.shared_border(outline, figures[second].outline))
      if not camera.has_glass() { filled += 1 }

      // This finds the border afresh, from the cells.
      owners = slice.rock.owners
      border = List.filled_by(owners.size, cell => cell).filter(cell => {
        owners[cell] == first and grid.neighbors(cell).any(near => owners[near] == second)
      })

      seen = border.count(cell => camera.place_of(grid.middle_of(cell)).length() < 1.0)
      expect camera.place_of(heart).length() < 0.75 and 4 * seen >= 3 * border.size
    }
  }

  // On slice 2, one border runs out to the slice's edge.
  expect filled == if slice.number == 2 { 14 } else { 15 }
}
