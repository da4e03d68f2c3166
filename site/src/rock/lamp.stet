// What dimming the lamp does to a picture. A color's level is its brightest channel.

pub type Level = Int where 0 <= it <= 255

// Levels up to this one are left alone. If they fell too, a grain would look black well before the
// angle at which it goes dark, and a lit stripe would be hard to tell from a dark one.
const glare_from = 70

// What the highest level falls to.
const ceiling = 135

fn dimmed_level(level: Level) -> Level {
  if level <= glare_from { return level }
  glare_from + (level - glare_from) * (ceiling - glare_from) / (255 - glare_from)
}

// How much of each level is kept, in 1024ths. It's a table because every pixel of a frame asks.
const shares: List<u32> = List.filled_by(256, level => {
  if level == 0 { 1024 } else { u32(1024 * dimmed_level(level) / level) }
})

// A pixel has four bytes, of which the last is its opacity. The other three all fall by the same
// share, which keeps the hue.
pub fn dim(edit pixels: [u8]) {
  for pixel in 0..pixels.size / 4 {
    at = 4 * pixel
    (red, green, blue) = (pixels[at], pixels[at + 1], pixels[at + 2])
    share = shares[max(red, max(green, blue))]
    pixels[at] = scaled(red, share)
    pixels[at + 1] = scaled(green, share)
    pixels[at + 2] = scaled(blue, share)
  }
}

fn scaled(channel: u8, share: u32) -> u8 { u8((share * channel + 512) >> 10) }
