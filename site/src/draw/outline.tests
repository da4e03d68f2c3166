import random
import ../for_tests/tiling
import ../rock/slice { Slice, SliceNumber }

test "an island is a loop of its own, and a hole in its host" {
  owners = List.filled_by(cell_count, cell => {
    if 10 <= cell % side < 30 and 10 <= cell / side < 20 { 1 } else { 0 }
  })

  outlines = outlines_of(owners, 2)
  expect outlines[0].map(polygon => polygon.area()) == [512.0 * 512.0, -200.0]
  expect outlines[1].map(polygon => (polygon.points.size, polygon.area())) == [(4, 200.0)]
}

test "a staircase becomes one straight edge" {
  owners =
    List.filled_by(cell_count, cell => if cell % side * 3 + cell / side < 300 { 1 } else { 0 })
  expect outlines_of(owners, 2)[1][0].points.size == 3
}

test "the outlines cover the slice, with each point in just one" {
  slice = Slice.grow(each(1, 2, 3, 4))
  outlines = outlines_of(slice.rock.owners, slice.rock.grains.size)
  areas = outlines.map(outline => outline.sum(polygon => polygon.area()))
  expect areas.sum() == 512.0 * 512.0 and areas.all(area => area > 20.0)

  var rng = random.new(1), agreements = 0
  for _ in 0..2000 {
    point = Point { x: 512.0 * rng.float(), y: 512.0 * rng.float() }
    expect outlines.count(outline => polygon.contains(outline, point)) == 1
    own = outlines[slice.rock.owners[grid.cell_under(point) else 0]]
    if polygon.contains(own, point) {
      agreements += 1
    } else {
      expect polygon.clearance(own, point) <= 1.5
    }
  }

  // Only a point within a cell or so of a border can be drawn on the other side of it.
  expect agreements > 1940
}

test "no outline strays from its cells by more than a cell and a half" {
  slice = Slice.grow(each(1, 2, 7))
  outlines = outlines_of(slice.rock.owners, slice.rock.grains.size)
  for cell, owner in slice.rock.owners {
    for near in grid.neighbors(cell) {
      if slice.rock.owners[near] == owner { continue }
      border = (grid.middle_of(cell) + grid.middle_of(near)) / 2.0
      expect polygon.clearance(outlines[owner], border) <= 1.5
    }
  }
}

test "borders don't cross where a grain narrows to a neck" {
  slice = Slice.grow(61)
  outlines = outlines_of(slice.rock.owners, slice.rock.grains.size)
  expect outlines.count(outline => polygon.contains(outline, Point { x: 205.1, y: 492.5 })) == 1
}

fn flaw_in(number: SliceNumber) -> Point? {
  slice = Slice.grow(number)
  tiling.flaw(outlines_of(slice.rock.owners, slice.rock.grains.size))
}

test "any slice's outlines have no gap or overlap, however small" (number: SliceNumber) {
  set_time_limit(2m)
  expect flaw_in(number) is none
}

test "nor do those of slices whose borders come closest together" {
  expect flaw_in(each(61, 370, 692, 1741, 7236, 8138)) is none
}
