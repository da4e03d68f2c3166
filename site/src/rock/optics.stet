// What color each part of a grain shows. The drawing gets every grain's colors from `light`.
import ./angle { Angle, Tilt, degree, quarter_turn }
import ./grain { Grain }
import ./spectrum { Rgb }
import ./suite { Reading }

pub type Filters = plain | crossed

// A grain's growth rings and its thickness move its delay by up to this many nanometers.
pub const shading_spread = 15

pub type Shading = Int where -shading_spread <= it <= shading_spread

// A part of a grain. A twin is a mirror image, so its lean is the other way from its host's.
pub data Part { is_twin: Bool = false, shading: Shading = 0 }

// Real filters leak a little, which lets a dark grain keep a ghost of its shape.
const leak = 0.06

pub fn light(grain: Grain, part: Part, filters: Filters, stage: Angle) -> Rgb {
  delay = grain.mineral.hue.delay + grain.extra_delay + part.shading
  match filters {
    :plain => gray(grain, part)
    :crossed => spectrum.color_of(delay).scaled(glow(from_dark(grain, part.is_twin, stage)))
  }
}

// Each grain's appearance repeats exactly every quarter turn.
pub proof fn repeats_every_quarter_turn(grain: Grain, part: Part, stage: Angle) {
  claim light(grain, part, :crossed, angle.wrap(stage + quarter_turn))
    == light(grain, part, :crossed, stage)
}

// How far the stage is from the nearest place where this part of the grain is dark.
pub fn from_dark(grain: Grain, is_twin: Bool, stage: Angle) -> Tilt {
  angle.tilt(stage + grain.axis + if is_twin { -grain.lean() } else { grain.lean() })
}

// The tilt of the grain's cleavage lines from the nearer crosshair.
pub fn cleavage_tilt(grain: Grain, stage: Angle) -> Tilt { angle.tilt(stage + grain.axis) }

// The darkening test can be trusted: whichever stripes are dark, and in whichever quarter of the
// turn, the cleavage lines have the tilt that the grain's reading gives.
pub proof fn darkens_at_its_angle(grain: Grain, is_twin: Bool, stage: Angle) {
  require from_dark(grain, is_twin, stage) == 0
  claim cleavage_tilt(grain, stage) == grain.reading().dark_at
}

// The stripes test can be trusted: when one set of stripes is dark, the other is well lit.
pub proof fn stripes_show(grain: Grain, is_twin: Bool, stage: Angle) {
  require grain.mineral.stripes != :plain and from_dark(grain, is_twin, stage) == 0
  claim from_dark(grain, not is_twin, stage) >= 18 * degree
}

// The claims below are about the colors themselves, whose levels run from 0 to 255.
pub spec fn looks_black(grain: Grain, part: Part, stage: Angle) -> Bool {
  light(grain, part, :crossed, stage).brightness() <= 20
}

// There's always something to see. Within any quarter turn, every part of a grain goes black, and
// an eighth of a turn after that it blazes with the whole of its own color.
pub proof fn goes_black_and_blazes(grain: Grain, part: Part, start: Angle) {
  spec color = spectrum.color_of(grain.mineral.hue.delay + grain.extra_delay + part.shading)
  spec turn = turn_to_dark(grain, part.is_twin, start)
  spec dark = angle.wrap(start + turn)
  spec bright = angle.wrap(start + turn + 45 * degree)
  claim 0 <= turn < quarter_turn and looks_black(grain, part, dark)
  claim light(grain, part, :crossed, bright) == color and color.brightness() >= 140

  prove from_dark(grain, part.is_twin, dark) == 0
  prove from_dark(grain, part.is_twin, bright) == 45 * degree
  brightness_follows_the_stage(grain, part, dark)
}

spec fn turn_to_dark(grain: Grain, is_twin: Bool, start: Angle) -> Int {
  (-start - grain.axis - if is_twin { -grain.lean() } else { grain.lean() }).floor_mod(quarter_turn)
}

// Nobody is misled by her eyes. If she measures the cleavage lines whenever any part of the grain
// looks black, what she reads fits its true mineral.
pub proof fn black_gives_the_angle(grain: Grain, part: Part, stage: Angle) {
  require looks_black(grain, part, stage)

  spec seen = Reading { ..grain.reading(), dark_at: cleavage_tilt(grain, stage) }
  claim seen.rules_out(grain.mineral) is none

  brightness_follows_the_stage(grain, part, stage)
}

// While one set of stripes looks black, the other is more than three times as bright.
pub proof fn black_stripes_stand_out(grain: Grain, dark: Part, lit: Part, stage: Angle) {
  require grain.mineral.stripes != :plain and dark.is_twin != lit.is_twin
  require looks_black(grain, dark, stage)
  claim light(grain, lit, :crossed, stage).brightness() >= 70

  brightness_follows_the_stage(grain, dark, stage)
  brightness_follows_the_stage(grain, lit, stage)
  prove from_dark(grain, lit.is_twin, stage) >= 15 * degree
}

pub proof fn brightness_follows_the_stage(grain: Grain, part: Part, stage: Angle) {
  spec away = from_dark(grain, part.is_twin, stage)
  claim if away <= degree / 2 { looks_black(grain, part, stage) }
  claim if away > 3 * degree { not looks_black(grain, part, stage) }
  claim if away >= 15 * degree { light(grain, part, :crossed, stage).brightness() >= 70 }

  spec color = spectrum.color_of(grain.mineral.hue.delay + grain.extra_delay + part.shading)
  prove 140 <= color.brightness() <= 255
  glow_rises(away)
}

proof fn glow_rises(away: Tilt) {
  claim 0 <= glow(away) <= 1000
  claim away > degree / 2 or glow(away) <= 77
  claim away <= 3 * degree or glow(away) >= 150
  claim away < 15 * degree or glow(away) >= 500
}

// How bright a grain looks, in thousandths, from `leak` to all of its color.
pub fn glow(from_dark: Tilt) -> Int { glows[from_dark] }

// The light that passes is the square of this sine, and a screen's levels go roughly as the square
// root of light. It's a table because a proof can read one, and can't follow a sine.
const glows: List<Int> = List.filled_by(45 * degree + 1, tilt => {
  (1000.0 * (leak + (1.0 - leak) * angle.radians(2 * tilt).sin())).round().to_int_clamped()
})

// With one filter out, no test works. Grains differ only by a shade of gray.
fn gray(grain: Grain, part: Part) -> Rgb {
  level = 214 - grain.mineral.hue.delay / 40 + 2 * grain.extra_delay + part.shading / 3
  Rgb { red: level + 3, green: level + 1, blue: level - 4 }
}
