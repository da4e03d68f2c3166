// The three tests, and the choice of minerals that they can tell apart.
import random { Rng }
import ./angle { Tilt, degree }
import ./minerals { Hue, Mineral, Stripes }

pub const suite_size = 6

// A grain's darkening angle may differ this much from the one in the catalog.
pub const natural_spread = 3 * degree

// Someone who judges the darkest moment by eye may be this far off.
pub const reading_error = 3 * degree

const tolerance = natural_spread + reading_error

pub type Test = color | stripes | darkening

// What the three tests say about one grain.
pub data Reading { hue: Hue, stripes: Stripes, dark_at: Tilt }

// The first test by which this reading can't have come from this mineral.
pub fn Reading.rules_out(self, mineral: Mineral) -> Test? {
  if @hue != mineral.hue { return :color }
  if @stripes != mineral.stripes { return :stripes }
  if (@dark_at - mineral.dark_at * degree).abs() > tolerance { return :darkening }
  none
}

pub fn can_tell_apart(a: Mineral, b: Mineral) -> Bool {
  a.hue != b.hue or a.stripes != b.stripes or (a.dark_at - b.dark_at).abs() * degree > 2 * tolerance
}

// The minerals of one slice, in the order in which they grow.
pub type Suite { pub readonly minerals: List<Mineral> }
  claim every i in 0..@minerals.size {
    every j in 0..@minerals.size { i == j or can_tell_apart(@minerals[i], @minerals[j]) }
  }

// A mineral's place in the order of growth.
pub spec fn Suite.place(self, mineral: Mineral) -> Int { @minerals.find(mineral) else -1 }

// Nobody is left to guess: whatever the tests read, it fits at most one of a slice's minerals.
pub proof fn no_reading_is_ambiguous(suite: Suite, reading: Reading, a: Mineral, b: Mineral) {
  require suite.minerals.has(a) and suite.minerals.has(b)
  claim a == b or reading.rules_out(a) is not none or reading.rules_out(b) is not none
}

fn Suite.admit(edit self, mineral: Mineral) {
  if @minerals.all(other => can_tell_apart(other, mineral)) { @minerals.push(mineral) }
}

// Two of the minerals share a hue, so that color alone is never enough, and the rest don't.
pub fn Suite.choose(edit rng: Rng) -> Suite {
  var candidates = Mineral.all.map(mineral => mineral)
  rng.shuffle(edit candidates)
  var hues = Hue.all.map(hue => hue)
  rng.shuffle(edit hues)

  var picked = Suite { minerals: [] }
  for i, hue in hues[..suite_size - 1] {
    for mineral in candidates {
      if mineral.hue == hue and picked.minerals.size < i + 2 { picked.admit(mineral) }
    }
  }

  picked.shuffled(edit rng)
}

fn Suite.shuffled(self, edit rng: Rng) -> Suite {
  var order = copy @minerals
  rng.shuffle(edit order)
  var suite = Suite { minerals: [] }
  for mineral in order { suite.admit(mineral) }
  suite
}

// The field guide lists the minerals by name, which gives nothing away about their order.
pub fn Suite.by_name(self) -> List<Mineral> {
  claim is_permutation(result, @minerals)

  @minerals.sorted_by(mineral => mineral.title)
}
