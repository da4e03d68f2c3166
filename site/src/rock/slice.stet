// A finished slice, and how it's grown from its number.
import random { Rng }
import ./front { Seed, crystallize }
import ./grain { Grain }
import ./grid { Cell, Point, cell_count, side }
import ./melt { Melt, displaces_nothing, liquid }
import ./minerals { Mineral }
import ./suite { Suite, suite_size }

pub const last_number = 9999

pub type SliceNumber = Int where 1 <= it <= last_number

// `nuclei` is how many crystals each mineral starts, from the first to grow to the last.
pub table Texture | title: Str          | nuclei: [Int; suite_size] {
  even            | "Even-grained rock" | [16, 19, 22, 24, 26, 30]
  spotted         | "Spotted rock"      | [7, 11, 20, 32, 42, 44]
  studded         | "Studded rock"      | [30, 30, 24, 17, 14, 16]
}

// The percentage of the melt that's solid when each mineral stops growing, give or take two.
const solid_percents = [12, 26, 42, 60, 79]

// A pocket with fewer cells than this would be too small to examine as a grain of its own.
const smallest_pocket = 70

// A slice is kept only if it meets these limits, which are in cells.
const smallest_grain = 30
const shortest_border = 20

// Grains are numbered in the order in which they began to grow.
pub type Slice {
  pub readonly number: SliceNumber,
  pub readonly texture: Texture,
  pub readonly suite: Suite,
  pub readonly rock: Melt,
}
  // Every point belongs to a grain. A cell has room for only one owner, so it's never two.
  claim every cell in 0..cell_count { 0 <= @rock.owners[cell] < @rock.grains.size }
  // Every grain is of a mineral that the tests can tell from all the others here.
  claim every grain in @rock.grains { @suite.minerals.has(grain.mineral) }
  // The suite's order is the true one: no grain began after a grain of a later mineral.
  claim are_in_order(@rock.grains, @suite)

// Whether the grains' minerals follow the suite's order.
pub spec fn are_in_order(grains: [Grain], suite: Suite) -> Bool {
  every later in 0..grains.size {
    every earlier in 0..later {
      suite.place(grains[earlier].mineral) <= suite.place(grains[later].mineral)
    }
  }
}

// The replay draws from the ranks. It shows one more cell at each step, and ends with them all.
pub proof fn ranks_number_the_cells(slice: Slice, a: Cell, b: Cell) {
  claim 0 <= slice.rock.ranks[a] < cell_count
  claim (slice.rock.ranks[a] == slice.rock.ranks[b]) == (a == b)
}

// How many cells each grain has.
pub fn Slice.areas(self) -> List<Int> {
  claim result.size == @rock.grains.size and result.sum() == cell_count
  claim every id, area in result { area == @rock.owners.count(owner => owner == id) }

  var areas = List.filled(@rock.grains.size, 0)
  for owner in @rock.owners { areas[owner] += 1 }
  areas
}

// The mineral that was growing when this many cells had frozen.
pub fn Slice.growing_at(self, solid: Int) -> Mineral {
  // Its grains have begun, unless it's the first, and those of every later mineral haven't.
  claim result == @suite.minerals[0] or any grain in @rock.grains {
    grain.mineral == result and @rock.ranks[grain.nucleus] <= solid
  }

  claim every grain in @rock.grains {
    @rock.ranks[grain.nucleus] > solid or @suite.place(grain.mineral) <= @suite.place(result)
  }

  latest = @rock.grains.last_where(grain => @rock.ranks[grain.nucleus] <= solid)
  latest?.mineral else @suite.minerals[0]
}

// The same number always gives the same slice.
pub fn Slice.grow(number: SliceNumber) -> Slice {
  // Work is saved under this number, so with another it would land on a different rock.
  claim result.number == number

  var rng = random.new(number)
  suite = Suite.choose(edit rng)
  texture = Texture.all[rng.below(Texture.all.size)]

  // Now and then a rock can't be read, and is melted down for another try.
  loop {
    slice = Slice { number, texture, suite, rock: cool(suite, texture, edit rng) }
    if slice.is_legible() { return slice }
  }
}

// Whether every grain can be examined, and every two minerals meet somewhere to show their order.
fn Slice.is_legible(self) -> Bool {
  stages =
    @rock.grains.map(grain => @suite.minerals.find(grain.mineral) else panic("a stray mineral"))
  var borders = List.filled(suite_size * suite_size, 0)
  for cell, owner in @rock.owners {
    for near in grid.neighbors(cell) {
      if @rock.owners[near] > owner {
        borders[stages[owner] * suite_size + stages[@rock.owners[near]]] += 1
      }
    }
  }

  @areas().all(area => area >= smallest_grain) and every later in 0..suite_size {
    every earlier in 0..later { borders[earlier * suite_size + later] >= shortest_border }
  }
}

fn cool(suite: Suite, texture: Texture, edit rng: Rng) -> Melt {
  claim every cell in 0..cell_count { not result.is_liquid(cell) }
  claim every grain in result.grains { suite.minerals.has(grain.mineral) }
  claim are_in_order(result.grains, suite)

  var rock = Melt()
  for stage, mineral in suite.minerals {
    // The grains so far are all of earlier minerals, so adding this one's keeps them in order.
    invariant every grain in rock.grains { 0 <= suite.place(grain.mineral) < stage }
    invariant are_in_order(rock.grains, suite)

    is_last = stage == suite_size - 1
    percent = if is_last { 100 } else { solid_percents[stage] + rng.between(-2, 2) }
    seeds = scatter(rock, mineral, texture.nuclei[stage], is_last, edit rng)
    crystallize(edit rock, seeds, cell_count * percent / 100)
  }

  fill_pockets(edit rock, suite.minerals[suite_size - 1], edit rng)
  rock
}

fn scatter(rock: Melt, mineral: Mineral, count: Int, is_ragged: Bool, edit rng: Rng) -> List<Seed> {
  claim every seed in result { seed.grain.mineral == mineral }

  var seeds = List<Seed>()
  for _ in 0..count {
    nucleus = roomy_cell(rock, seeds, edit rng) else continue
    speed = 0.6 + 0.8 * rng.float()
    seeds.push(Seed { grain: Grain.new(mineral, nucleus, edit rng), speed, is_ragged })
  }

  seeds
}

// Tries some cells at random, and picks the clear one that's farthest from the other seeds.
fn roomy_cell(rock: Melt, seeds: [Seed], edit rng: Rng) -> Cell? {
  var clear = List<Cell>()
  for _ in 0..200 {
    cell = rng.below(cell_count)
    if is_clearing(rock, cell) { clear.push(cell) }
    if clear.size == 5 { break }
  }

  clear.max_by(cell => seeds.map(seed => distance_squared(cell, seed.grain.nucleus)).min() else 0)
}

fn distance_squared(a: Cell, b: Cell) -> Int {
  (a % side - b % side).pow(2) + (a / side - b / side).pow(2)
}

// Whether there's nothing but liquid for five cells in each direction.
fn is_clearing(rock: Melt, cell: Cell) -> Bool {
  for down in -5..=5 {
    for across in -5..=5 {
      near = grid.cell_at(cell % side + across, cell / side + down) else return false
      if not rock.is_liquid(near) { return false }
    }
  }

  true
}

// The last mineral starts afresh in each pocket of liquid that was sealed off from its crystals.
fn fill_pockets(edit rock: Melt, mineral: Mineral, edit rng: Rng) {
  claim displaces_nothing(old rock, rock)
  claim every cell in 0..cell_count { not rock.is_liquid(cell) }
  claim every id in old rock.grains.size..rock.grains.size { rock.grains[id].mineral == mineral }

  for cell in 0..cell_count {
    if not rock.is_liquid(cell) { continue }
    pocket = pocket_from(rock, cell)
    if pocket.size < smallest_pocket and youngest_beside(rock, pocket) is some(id) {
      rock.freeze(cell, id)
      for other in pocket { rock.freeze(other, id) }
    } else {
      seed = Seed { grain: Grain.new(mineral, cell, edit rng), speed: 1.0, is_ragged: true }
      crystallize(edit rock, [seed], cell_count)
    }
  }
}

// The liquid cells that are joined to this one, as far as it takes to see that there are enough.
fn pocket_from(rock: Melt, start: Cell) -> List<Cell> {
  var pocket: List<Cell> = [start]
  var next = 0
  while next < pocket.size and pocket.size < smallest_pocket {
    for cell in grid.neighbors(pocket[next]) {
      if rock.is_liquid(cell) and not pocket.has(cell) { pocket.push(cell) }
    }

    next += 1
  }

  pocket
}

fn youngest_beside(rock: Melt, pocket: [Cell]) -> Size? {
  var youngest = liquid
  for cell in pocket {
    for near in grid.neighbors(cell) { youngest = max(youngest, rock.owners[near]) }
  }

  Size.of(youngest)
}
