// What color each part of a grain shows. The drawing gets every grain's colors from `light`.
import ./angle { Angle, Tilt, degree, quarter_turn }
import ./grain { Grain }
import ./spectrum { Rgb }

pub type Filters = plain | crossed

// A grain's growth rings and its thickness move its delay by up to this many nanometers.
pub const shading_spread = 15

pub type Shading = Int where -shading_spread <= it <= shading_spread

// A part of a grain. A twin is a mirror image, so its lean is the other way from its host's.
pub data Part { is_twin: Bool = false, shading: Shading = 0 }

// Real filters leak a little, which lets a dark grain keep a ghost of its shape.
const leak = 0.06

pub fn light(grain: Grain, part: Part, filters: Filters, stage: Angle) -> Rgb {
  delay = grain.mineral.hue.delay + grain.extra_delay + part.shading
  match filters {
    :plain => gray(grain, part)
    :crossed => spectrum.color_of(delay).scaled(glow(from_dark(grain, part.is_twin, stage)))
  }
}

// Each grain's appearance repeats exactly every quarter turn.
pub proof fn repeats_every_quarter_turn(grain: Grain, part: Part, stage: Angle) {
  claim light(grain, part, :crossed, angle.wrap(stage + quarter_turn))
    == light(grain, part, :crossed, stage)
}

// How far the stage is from the nearest place where this part of the grain is dark.
pub fn from_dark(grain: Grain, is_twin: Bool, stage: Angle) -> Tilt {
  angle.tilt(stage + grain.axis + if is_twin { -grain.lean() } else { grain.lean() })
}

// The tilt of the grain's cleavage lines from the nearer crosshair.
pub fn cleavage_tilt(grain: Grain, stage: Angle) -> Tilt { angle.tilt(stage + grain.axis) }

// The darkening test can be trusted: whichever stripes are dark, and in whichever quarter of the
// turn, the cleavage lines have the tilt that the grain's reading gives.
pub proof fn darkens_at_its_angle(grain: Grain, is_twin: Bool, stage: Angle) {
  require from_dark(grain, is_twin, stage) == 0
  claim cleavage_tilt(grain, stage) == grain.reading().dark_at
}

// The stripes test can be trusted: when one set of stripes is dark, the other is well lit.
pub proof fn stripes_show(grain: Grain, is_twin: Bool, stage: Angle) {
  require grain.mineral.stripes != :plain and from_dark(grain, is_twin, stage) == 0
  claim from_dark(grain, not is_twin, stage) >= 18 * degree
}

// How bright a grain looks, from `leak` to 1. The light that passes is the square of this sine, and
// a screen's levels go roughly as the square root of light.
pub fn glow(from_dark: Tilt) -> F64 { leak + (1.0 - leak) * angle.radians(2 * from_dark).sin() }

// With one filter out, no test works. Grains differ only by a shade of gray.
fn gray(grain: Grain, part: Part) -> Rgb {
  level = 214 - grain.mineral.hue.delay / 40 + 2 * grain.extra_delay + part.shading / 3
  Rgb { red: level + 3, green: level + 1, blue: level - 4 }
}
