// The three tests, and the choice of minerals that they can tell apart.
import random { Rng }
import ./angle { Tilt, degree }
import ./minerals { Hue, Mineral, Stripes }

pub const suite_size = 6

// A grain's darkening angle may differ this much from the one in the catalog.
pub const natural_spread = 3 * degree

// Someone who judges the darkest moment by eye may be this far off.
pub const reading_error = 3 * degree

pub const tolerance = natural_spread + reading_error

pub table Test | noun: Str {
  color        | "color"
  stripes      | "stripes"
  darkening    | "angle"
}

// What the three tests say about one grain.
pub data Reading { hue: Hue, stripes: Stripes, dark_at: Tilt }

// The first test by which this reading can't have come from this mineral.
pub fn Reading.rules_out(self, mineral: Mineral) -> Test? {
  if @hue != mineral.hue { return :color }
  if @stripes != mineral.stripes { return :stripes }
  if (@dark_at - mineral.dark_at * degree).abs() > tolerance { return :darkening }
  none
}

pub fn can_tell_apart(a: Mineral, b: Mineral) -> Bool {
  a.hue != b.hue or a.stripes != b.stripes or (a.dark_at - b.dark_at).abs() * degree > 2 * tolerance
}

// The minerals of one slice, in the order in which they grow.
pub type Suite { pub readonly minerals: List<Mineral> }
  claim @minerals.size == suite_size and can_tell_all_apart(@minerals)

pub spec fn can_tell_all_apart(minerals: [Mineral]) -> Bool {
  every i in 0..minerals.size {
    every j in 0..minerals.size { i == j or can_tell_apart(minerals[i], minerals[j]) }
  }
}

// A mineral's place in the order of growth.
pub spec fn Suite.place(self, mineral: Mineral) -> Int { @minerals.find(mineral) else -1 }

// Nobody is left to guess: whatever the tests read, it fits at most one of a slice's minerals.
pub proof fn no_reading_is_ambiguous(suite: Suite, reading: Reading, a: Mineral, b: Mineral) {
  require suite.minerals.has(a) and suite.minerals.has(b)
  claim a == b or reading.rules_out(a) is not none or reading.rules_out(b) is not none
}

// Two of the minerals share a hue, so that color alone is never enough, and the rest don't.
pub fn Suite.choose(edit rng: Rng) -> Suite {
  var candidates = Mineral.all.map(mineral => mineral)
  rng.shuffle(edit candidates)
  var hues = Hue.all.map(hue => hue)
  rng.shuffle(edit hues)
  prove every mineral: Mineral { candidates.has(mineral) }
  prove every a in 0..hues.size {
    every b in 0..a { hues[a] != hues[b] }
  }

  var picked = List<Mineral>()
  for i, hue in hues[..suite_size - 1] {
    invariant picked.size == if i == 0 { 0 } else { i + 1 }
    invariant can_tell_all_apart(picked)
    invariant every mineral in picked { hues[..i].has(mineral.hue) }

    prove every mineral in picked { mineral.hue != hue }
    prove fits(example_of(hue), hue, picked)
    admit_first(edit picked, candidates, hue)
    if i == 0 {
      prove fits(partner_of(picked[0]), hue, picked)
      admit_first(edit picked, candidates, hue)
    }
  }

  rng.shuffle(edit picked)
  Suite { minerals: picked }
}

// Picks the first of the candidates that fits.
fn admit_first(edit picked: List<Mineral>, candidates: [Mineral], hue: Hue) {
  proved require can_tell_all_apart(picked)
  proved require any mineral in candidates { fits(mineral, hue, picked) }
  claim can_tell_all_apart(picked) and picked.size == old picked.size + 1
  claim picked[..picked.size - 1] == old picked and picked[picked.size - 1].hue == hue

  if candidates.first_where(mineral => fits(mineral, hue, picked)) is some(mineral) {
    picked.push(mineral)
  }
}

fn fits(mineral: Mineral, hue: Hue, picked: [Mineral]) -> Bool {
  mineral.hue == hue and picked.all(other => can_tell_apart(other, mineral))
}

// The catalog never runs short. It has every hue, and a partner for every mineral.
spec fn example_of(hue: Hue) -> Mineral {
  claim result.hue == hue

  Mineral.all.first_where(mineral => mineral.hue == hue) else :rimespar
}

spec fn partner_of(mineral: Mineral) -> Mineral {
  claim result.hue == mineral.hue and can_tell_apart(mineral, result)

  Mineral.all.first_where(other => other.hue == mineral.hue and can_tell_apart(mineral, other))
    else mineral
}

// The field guide lists the minerals by name, which gives nothing away about their order.
pub fn Suite.by_name(self) -> List<Mineral> {
  claim is_permutation(result, @minerals)

  @minerals.sorted_by(mineral => mineral.title)
}
