import random
import ../rock/grid { cell_count }
import ../rock/slice { Slice }
import ./polygon

// The cells whose middles are on the wrong side of the shore, and not just on it.
fn misplaced(ranks: [Int], solid: Int) -> List<Int> {
  shore = shore_of(ranks, solid)
  var found = List<Int>()
  for row in 0..side {
    crossings = polygon.crossings(shore, Point { y: F64(row) + 0.5 }, Point { x: 1.0 })
    for cell in row * side..(row + 1) * side {
      middle = grid.middle_of(cell)
      is_molten = crossings.partition_point(x => x < middle.x) % 2 == 1
      if is_molten != (ranks[cell] >= solid) and polygon.clearance(shore, middle) > 0.001 {
        found.push(cell)
      }
    }
  }

  found
}

test "the melt covers just the cells that are still liquid, from the first to the last" {
  set_time_limit(2m)
  ranks = Slice.grow(each(26, 9999)).rock.ranks
  for solid in [0, 1, 40, 30_000, 131_072, 215_000, 260_000, cell_count - 1] {
    expect (solid, misplaced(ranks, solid)) == (solid, [])
  }
}

test "so it does with specks, threads and cells that only touch at a corner" {
  set_time_limit(2m)
  var rng = random.new(each(0..4))
  ranks = List.filled_by(cell_count, cell => if cell % side < 24 and cell / side < 24 {
    rng.below(4)
  } else {
    0
  })

  for solid in 1..=3 { expect (solid, misplaced(ranks, solid)) == (solid, []) }
}

test "a flat face is straight at any slope, with no steps in it" {
  across = Point.toward(F64(each(0, 1, 4, 11, 27, 45, 70, 89)).to_radians())
  ranks = List.filled_by(
    cell_count,
    cell => if (grid.middle_of(cell) - grid.middle).dot(across) > 0.0 { 1 } else { 0 },
  )
  [loop_round] = shore_of(ranks, 1) else panic("the melt is in one piece")

  // Away from its ends, the shore keeps within two degrees of the face's direction.
  for i, from in loop_round.points {
    step = loop_round.after(i) - from
    if (from + step / 2.0 - grid.middle).length() < 240.0 {
      expect step.dot(across).abs() < 0.035 * step.length()
    }
  }
}
