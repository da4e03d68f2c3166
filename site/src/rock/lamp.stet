// What dimming the lamp does to a picture. A color's level is its brightest channel.
import ./angle { Angle, degree }
import ./grain { Grain }
import ./optics { Part }
import ./spectrum { Rgb }

pub type Level = Int where 0 <= it <= 255

// Levels up to this one are left alone. If they fell too, a grain would look black well before the
// angle at which it goes dark, and a lit stripe would be hard to tell from a dark one.
const glare_from = 70

// What the highest level falls to.
const ceiling = 135

fn dimmed_level(level: Level) -> Level {
  if level <= glare_from { return level }
  glare_from + (level - glare_from) * (ceiling - glare_from) / (255 - glare_from)
}

// How much of each level is kept, in 1024ths. It's a table because every pixel of a frame asks.
const shares: List<u32> = List.filled_by(256, level => {
  if level == 0 { 1024 } else { u32(1024 * dimmed_level(level) / level) }
})

// A pixel has four bytes, of which the last is its opacity. The other three all fall by the same
// share, which keeps the hue.
pub fn dim(edit pixels: [u8]) {
  claim every pixel in 0..pixels.size / 4 {
    dims_to(color_of(old pixels, pixel), color_of(pixels, pixel))
      and pixels[4 * pixel + 3] == (old pixels)[4 * pixel + 3]
  }

  for pixel in 0..pixels.size / 4 {
    at = 4 * pixel
    (red, green, blue) = (pixels[at], pixels[at + 1], pixels[at + 2])
    share = shares[max(red, max(green, blue))]
    proof one_share_dims(red, green, blue)
    pixels[at] = scaled(red, share)
    pixels[at + 1] = scaled(green, share)
    pixels[at + 2] = scaled(blue, share)
  }
}

fn scaled(channel: u8, share: u32) -> u8 { u8((share * channel + 512) >> 10) }

spec fn color_of(pixels: [u8], pixel: Int) -> Rgb {
  Rgb { red: pixels[4 * pixel], green: pixels[4 * pixel + 1], blue: pixels[4 * pixel + 2] }
}

// Whether a color at full is seen as this one with the lamp dimmed.
pub spec fn dims_to(full: Rgb, seen: Rgb) -> Bool {
  (from, to) = (full.brightness(), seen.brightness())
  0 <= from <= 255
    and to == dimmed_level(from)
    and keeps_its_share(full.red, from, seen.red, to)
    and keeps_its_share(full.green, from, seen.green, to)
    and keeps_its_share(full.blue, from, seen.blue, to)
}

// A channel is no brighter than it was, and is less than 1 from the same share of the level.
spec fn keeps_its_share(channel: Int, level: Int, new_channel: Int, new_level: Int) -> Bool {
  0 <= new_channel <= channel
    and (level == 0 or (new_channel * level - channel * new_level).abs() < level)
}

proof fn one_share_dims(red: u8, green: u8, blue: u8) {
  spec level = max(red, max(green, blue))
  spec share = shares[level]
  claim share <= 1024
  claim dims_to(
    Rgb { red, green, blue },
    Rgb { red: scaled(red, share), green: scaled(green, share), blue: scaled(blue, share) },
  )

  scales_a_channel(red, level)
  scales_a_channel(green, level)
  scales_a_channel(blue, level)
}

proof fn scales_a_channel(channel: u8, level: u8) {
  require channel <= level

  spec seen = scaled(channel, shares[level])
  claim shares[level] <= 1024
  claim keeps_its_share(channel, level, seen, dimmed_level(level))
  claim seen <= dimmed_level(level) and (channel < level or seen == dimmed_level(level))
}

// Nothing glares, and the brightest things are about half as bright. Bare glass has a level of 241.
pub proof fn halves_the_glare(full: Rgb, seen: Rgb) {
  require dims_to(full, seen)
  claim seen.brightness() <= 140
  claim if full.brightness() >= 190 { seen.brightness() >= 110 }
  claim if full.brightness() <= 70 { seen == full }
}

pub proof fn silver_and_gold_are_half_as_bright(grain: Grain, part: Part, stage: Angle, seen: Rgb) {
  require grain.mineral.hue is :silver | :gold
  require optics.from_dark(grain, part.is_twin, stage) == 45 * degree
  require dims_to(optics.light(grain, part, :crossed, stage), seen)
  claim 110 <= seen.brightness() <= 140
}

// As a grain brightens, its dimmed level never falls, jumps or stalls.
pub proof fn rises_smoothly(darker: Rgb, darker_seen: Rgb, lighter: Rgb, lighter_seen: Rgb) {
  spec rise = lighter.brightness() - darker.brightness()

  require dims_to(darker, darker_seen) and dims_to(lighter, lighter_seen) and rise >= 0

  claim rise / 3 <= lighter_seen.brightness() - darker_seen.brightness() <= rise
}

// Dimming never misleads her. A grain looks black just when it does at full.
pub proof fn black_at_the_same_angles(grain: Grain, part: Part, stage: Angle, seen: Rgb) {
  require dims_to(optics.light(grain, part, :crossed, stage), seen)
  claim (seen.brightness() <= 20) == optics.looks_black(grain, part, stage)
}

pub proof fn black_stripes_still_stand_out(
  grain: Grain,
  dark: Part,
  lit: Part,
  stage: Angle,
  dark_seen: Rgb,
  lit_seen: Rgb,
) {
  require grain.mineral.stripes != :plain and dark.is_twin != lit.is_twin
  require dims_to(optics.light(grain, dark, :crossed, stage), dark_seen)
  require dims_to(optics.light(grain, lit, :crossed, stage), lit_seen)
  require dark_seen.brightness() <= 20
  claim lit_seen.brightness() >= 70

  optics.black_stripes_stand_out(grain, dark, lit, stage)
}
