import ./grain { delay_spread }
import ./minerals { Hue }

// Tarnite is blue, and goes dark when its cleavage lines lean 30 degrees.
const tarnite = Grain { mineral: :tarnite, nucleus: 0, axis: 10 * degree }

fn at(degrees: Int, filters: Filters = :crossed) -> Rgb {
  light(tarnite, Part {}, filters, degrees * degree)
}

fn distance(a: Rgb, b: Rgb) -> Int {
  (a.red - b.red).pow(2) + (a.green - b.green).pow(2) + (a.blue - b.blue).pow(2)
}

test "a grain goes dark four times in a turn, and blazes halfway between" {
  expect List.filled_by(360, i => i).filter(degrees => at(degrees).blue < 17) == [50, 140, 230, 320]
  expect at(5) == spectrum.color_of(665) and at(5).blue > 220
  for degrees in 5..50 { expect at(degrees + 1).blue <= at(degrees).blue }
}

test "in plain light a grain is gray, however it's turned" (degrees: u8) {
  expect at(degrees, filters: :plain) == at(0, filters: :plain)
  expect (at(0, filters: :plain).red - at(0, filters: :plain).blue).abs() < 10
}

test "however a grain is shaded, its color is much nearer its own hue's than another's" {
  spread = delay_spread + shading_spread
  for hue in Hue.all {
    for shift in -spread..=spread {
      color = spectrum.color_of(hue.delay + shift)
      own = distance(color, spectrum.color_of(hue.delay))
      for other in Hue.all {
        expect other == hue or 2 * own < distance(color, spectrum.color_of(other.delay))
      }
    }
  }
}

test "each hue has the color that its name says" {
  silver = spectrum.color_of(Hue.silver.delay)
  expect silver.red > 200 and (silver.red - silver.blue).abs() < 30
  gold = spectrum.color_of(Hue.gold.delay)
  expect gold.red > 230 and gold.green > 170 and gold.blue < gold.green - 60
  violet = spectrum.color_of(Hue.violet.delay)
  expect violet.blue > violet.red > violet.green
  blue = spectrum.color_of(Hue.blue.delay)
  expect blue.blue > blue.green > blue.red
  coral = spectrum.color_of(Hue.coral.delay)
  expect coral.red > coral.green > coral.blue and coral.green < gold.green
  magenta = spectrum.color_of(Hue.magenta.delay)
  expect magenta.red > magenta.blue > magenta.green
  green = spectrum.color_of(Hue.green.delay)
  expect green.green > green.red + 80 and green.green > green.blue + 50
}
