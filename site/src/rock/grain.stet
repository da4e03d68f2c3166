// One crystal, as it's decided at the moment that it starts to grow.
import random { Rng }
import ./angle { Angle, degree, full_turn }
import ./grid { Cell }
import ./minerals { Mineral }
import ./suite { Reading, natural_spread }

// A grain's delay may differ by this many nanometers from its hue's.
pub const delay_spread = 9

pub type Skew = Int where -natural_spread <= it <= natural_spread
pub type ExtraDelay = Int where -delay_spread <= it <= delay_spread

// `axis` is the direction of its length and of its cleavage lines. No two grains of a mineral are
// quite alike, so `skew` adds to the darkening angle, and `extra_delay` shifts the color.
pub data Grain {
  mineral: Mineral,
  nucleus: Cell,
  axis: Angle,
  skew: Skew = 0,
  is_mirrored: Bool = false,
  extra_delay: ExtraDelay = 0,
}

pub fn Grain.new(mineral: Mineral, nucleus: Cell, edit rng: Rng) -> Grain {
  Grain {
    mineral,
    nucleus,
    axis: rng.below(full_turn),
    skew: rng.between(-natural_spread, natural_spread),
    is_mirrored: rng.chance(0.5),
    extra_delay: rng.between(-delay_spread, delay_spread),
  }
}

// The angle from the cleavage lines to the direction in which the crystal lets light vibrate.
pub fn Grain.lean(self) -> Int {
  size = @mineral.dark_at * degree + @skew
  if @is_mirrored { -size } else { size }
}

// What a perfect observer would read from this grain.
pub fn Grain.reading(self) -> Reading {
  claim result.rules_out(@mineral) is none

  Reading { hue: @mineral.hue, stripes: @mineral.stripes, dark_at: angle.tilt(@lean()) }
}

// Even an imperfect observer never rules out the true mineral.
pub proof fn a_careful_reading_fits(grain: Grain, seen: Reading) {
  require seen.hue == grain.mineral.hue and seen.stripes == grain.mineral.stripes
  require (seen.dark_at - grain.reading().dark_at).abs() <= suite.reading_error
  claim seen.rules_out(grain.mineral) is none
}
