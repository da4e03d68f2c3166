import ./habit { Shape }

fn stage_of(slice: Slice, id: Int) -> Int {
  slice.suite.minerals.find(slice.rock.grains[id].mineral) else panic("a stray mineral")
}

// How many cells can be reached from a grain's nucleus without leaving the grain.
fn joined_cells(slice: Slice, id: Int, edit seen: List<Bool>) -> Int {
  var waiting: List<Cell> = [slice.rock.grains[id].nucleus]
  var count = 0
  while waiting.pop() is some(cell) {
    if seen[cell] or slice.rock.owners[cell] != id { continue }
    seen[cell] = true
    count += 1
    waiting.extend(grid.neighbors(cell))
  }

  count
}

test "every grain is in one piece, and large enough to examine" {
  number = each(1, 2, 3, 2967, 3847, 9999)
  slice = Slice.grow(number)
  var seen = List.filled(cell_count, false)
  areas = List.filled_by(slice.rock.grains.size, id => joined_cells(slice, id, edit seen))
  expect areas.sum() == cell_count
  expect areas.all(area => area >= 30)
}

test "the minerals grow in the suite's order, with several grains each" {
  number = each(4, 5, 6)
  slice = Slice.grow(number)
  stages = List.filled_by(slice.rock.grains.size, id => stage_of(slice, id))
  expect stages == stages.sorted()
  for stage in 0..6 { expect stages.count(other => other == stage) >= 7 }
}

test "each mineral stops growing before the next begins, apart from the last few pockets" {
  slice = Slice.grow(each(1, 2, 7))
  stages = List.filled_by(slice.rock.grains.size, id => stage_of(slice, id))
  starts = List.filled_by(6, stage => {
    slice.rock.ranks[slice.rock.grains[stages.find(stage) else panic("no such grain")].nucleus]
  })

  for cell, rank in slice.rock.ranks {
    stage = stages[slice.rock.owners[cell]]
    expect rank >= starts[stage]
    expect stage == 5 or rank < starts[stage + 1] or rank > cell_count * 95 / 100
  }

  for stage in 1..6 {
    expect slice.growing_at(starts[stage] - 1) == slice.suite.minerals[stage - 1]
    expect slice.growing_at(starts[stage]) == slice.suite.minerals[stage]
  }
}

test "a slice is the same each time that it's grown" {
  expect Slice.grow(7) == Slice.grow(7)
  expect Slice.grow(7).rock.owners != Slice.grow(8).rock.owners
}

test "a crystal with room takes exactly its mineral's shape" {
  var rock = Melt()
  grain = Grain { mineral: :tansite, nucleus: 256 * side + 256, axis: 1700 }
  crystallize(edit rock, [Seed { grain, speed: 1.0, is_ragged: false }], 5000)

  // Every hexagon has about the area of its circle, so this one's size is about 40.
  shape = Shape.of(grain)
  for cell in 0..cell_count {
    size = shape.size_at(grid.middle_of(cell))
    if size < 38.0 { expect not rock.is_liquid(cell) }
    if size > 40.0 { expect rock.is_liquid(cell) }
  }
}

test "a later crystal grows all the way round an earlier one" {
  var rock = Melt()
  early = Grain { mineral: :tansite, nucleus: 256 * side + 256, axis: 0 }
  crystallize(edit rock, [Seed { grain: early, speed: 1.0, is_ragged: false }], 2000)
  early_area = rock.solid_count

  late = Grain { mineral: :tarnite, nucleus: 256 * side + 200, axis: 0 }
  crystallize(edit rock, [Seed { grain: late, speed: 1.0, is_ragged: false }], cell_count)
  expect rock.owners.count(owner => owner == 0) == early_area
  expect rock.owners.count(owner => owner == 1) == cell_count - early_area
}

// How much of its ideal shape the average grain of one stage fills, where 1 is about all of it.
fn neatness(slice: Slice, stage: Int) -> F64 {
  shapes = slice.rock.grains.map(grain => Shape.of(grain))
  var sizes = List.filled(shapes.size, 0.0)
  for cell, id in slice.rock.owners {
    sizes[id] = max(sizes[id], shapes[id].size_at(grid.middle_of(cell)))
  }

  areas = slice.areas()
  ids = List.filled_by(shapes.size, id => id).filter(id => stage_of(slice, id) == stage)
  ids.sum(id => F64(areas[id]) / (3.14 * sizes[id] * sizes[id])) / F64(ids.size)
}

test "early crystals take neat shapes, and later ones make do with the gaps" {
  slice = Slice.grow(each(1, 2, 7, 26))
  expect neatness(slice, 0) > 0.75 and neatness(slice, 5) < 0.4
  expect neatness(slice, 0) > neatness(slice, 3) > neatness(slice, 5)
}
