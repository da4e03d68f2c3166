// Molten rock that's turning solid. This is the only code that can give a cell to a grain.
import ./grain { Grain }
import ./grid { Cell, cell_count }

// The owner of a cell that's still liquid.
pub const liquid = -1

// `owners` has each cell's place in `grains`, and `ranks` has how many cells froze before it.
pub type Melt {
  pub readonly grains: List<Grain>,
  pub readonly owners: List<Int>,
  pub readonly ranks: List<Int>,
  pub readonly solid_count: Int,
}
  claim @owners.size == cell_count and @ranks.size == cell_count
  claim every cell in 0..cell_count { liquid <= @owners[cell] < @grains.size }
  claim every method { displaces_nothing(old self, self) }

  // The solid cells are ranked 0, 1, 2 and so on, with no gaps and no ties.
  claim @solid_count == @owners.count(owner => owner != liquid)
  claim every cell in 0..cell_count { @owners[cell] == liquid or 0 <= @ranks[cell] < @solid_count }
  claim every a in 0..cell_count {
    every b in 0..a {
      @owners[a] == liquid or @owners[b] == liquid or @ranks[a] != @ranks[b]
    }
  }

  // A grain starts at its nucleus, and the grains are numbered in the order in which they start.
  claim every id, grain in @grains { @owners[grain.nucleus] == id }
  claim every cell in 0..cell_count {
    @owners[cell] == liquid or @ranks[@grains[@owners[cell]].nucleus] <= @ranks[cell]
  }
  claim every later in 0..@grains.size {
    every earlier in 0..later {
      @ranks[@grains[earlier].nucleus] < @ranks[@grains[later].nucleus]
    }
  }

// Every earlier grain is just as it was, and still has every cell that it had, with the same rank.
pub spec fn displaces_nothing(before: Melt, after: Melt) -> Bool {
  after.grains.size >= before.grains.size
    and (every id in 0..before.grains.size { after.grains[id] == before.grains[id] })
    and every cell in 0..cell_count {
      before.owners[cell] == liquid
        or (after.owners[cell] == before.owners[cell] and after.ranks[cell] == before.ranks[cell])
    }
}

pub fn Melt.new() -> Melt {
  Melt {
    grains: [],
    owners: List.filled(cell_count, liquid),
    ranks: List.filled(cell_count, 0),
    solid_count: 0,
  }
}

pub fn Melt.is_liquid(self, cell: Cell) -> Bool { @owners[cell] == liquid }

// Starts a grain at its nucleus, and returns its id.
pub fn Melt.nucleate(edit self, grain: Grain) -> Size {
  require @is_liquid(grain.nucleus)
  claim @grains == old @grains + [grain] and result == old @grains.size
  claim @owners[grain.nucleus] == result

  // This can't call `freeze`, which expects every grain to have its nucleus already.
  @owners[grain.nucleus] = @grains.size
  @ranks[grain.nucleus] = @solid_count
  @solid_count += 1
  @grains.push(grain)
  @grains.size - 1
}

// Gives a cell to a grain, unless another got there first. Returns whether it did.
pub fn Melt.freeze(edit self, cell: Cell, id: Size) -> ignorable Bool {
  require id < @grains.size
  claim result == old @is_liquid(cell) and @grains == old @grains
  claim if result { @owners[cell] == id } else { identical(self, old self) }
  claim if result {
    @ranks[cell] == old @solid_count and @solid_count == old @solid_count + 1
  }

  if not @is_liquid(cell) { return false }
  @owners[cell] = id
  @ranks[cell] = @solid_count
  @solid_count += 1
  true
}

test "a cell stays with the grain that reached it first" {
  var melt = Melt()
  early = melt.nucleate(Grain { mineral: :tansite, nucleus: 0, axis: 0 })
  late = melt.nucleate(Grain { mineral: :tarnite, nucleus: 2, axis: 0 })
  expect melt.freeze(1, early) and not melt.freeze(1, late) and not melt.freeze(0, late)
  expect melt.owners[..4] == [early, early, late, liquid]
  expect melt.ranks[..3] == [0, 2, 1] and melt.solid_count == 3
}
