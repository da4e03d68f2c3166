// Grows a batch of crystals side by side, each spreading from its nucleus through the liquid.
import ./grain { Grain }
import ./grid { Cell, Point }
import ./habit { Shape }
import ./melt { Melt, displaces_nothing }

// A crystal of ordinary speed gains about a cell in this many ticks.
const ticks_per_cell = 4.0

// A `ragged` crystal has no room left to form faces, so its edge wanders.
pub data Seed { grain: Grain, speed: F64, is_ragged: Bool }

data Crystal { id: Size, shape: Shape, speed: F64, is_ragged: Bool }

// A cell that's next to a crystal, which will take it unless another does so first.
data Advance { cell: Cell, crystal: Size }

// `due` has the advances for each tick.
type Front { crystals: List<Crystal> = [], due: List<List<Advance>> = [], tick: Size = 0 }

// Grows the seeds until `goal` cells of the melt are solid, or they have nowhere left to go.
pub fn crystallize(edit melt: Melt, seeds: [Seed], goal: Int) {
  claim displaces_nothing(old melt, melt)
  claim every id in old melt.grains.size..melt.grains.size {
    seeds.any(seed => seed.grain == melt.grains[id])
  }

  claim if seeds.first() is some(first) { not melt.is_liquid(first.grain.nucleus) }

  var front = Front {}
  for seed in seeds {
    if not melt.is_liquid(seed.grain.nucleus) { continue }
    id = melt.nucleate(seed.grain)
    shape = Shape.of(seed.grain)
    front.crystals.push(Crystal { id, shape, speed: seed.speed, is_ragged: seed.is_ragged })
    front.reach_out(melt, Advance { cell: seed.grain.nucleus, crystal: front.crystals.size - 1 })
  }

  // Growth stops only between ticks, which leaves every free face flat.
  while front.tick < front.due.size and melt.solid_count < goal {
    while front.due[front.tick].pop() is some(advance) {
      if melt.freeze(advance.cell, front.crystals[advance.crystal].id) {
        front.reach_out(melt, advance)
      }
    }

    front.tick += 1
  }
}

// Schedules the liquid cells around one that has just frozen.
fn Front.reach_out(edit self, melt: Melt, from: Advance) {
  for cell in grid.neighbors(from.cell) {
    if not melt.is_liquid(cell) { continue }

    // A crystal that has come round an obstacle catches up, but a tick at a time.
    tick = max(@crystals[from.crystal].arrival(grid.middle_of(cell)), @tick + 1)
    while @due.size <= tick { @due.push([]) }
    @due[tick].push(Advance { cell, crystal: from.crystal })
  }
}

// The tick at which the crystal would reach this point if nothing were in its way.
fn Crystal.arrival(self, point: Point) -> Int {
  size = if @is_ragged { @ragged_size_at(point) } else { @shape.size_at(point) }
  (size * ticks_per_cell / @speed).to_int_clamped(0)
}

fn Crystal.ragged_size_at(self, point: Point) -> F64 {
  offset = point - @shape.middle
  ripple = (offset.x * 0.21 + 2.0 * (offset.y * 0.13).sin()).sin() + (offset.y * 0.27).cos()
  offset.length() * (1.0 + 0.09 * ripple)
}
