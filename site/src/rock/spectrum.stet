// Interference colors. A delay cancels some wavelengths of white light and strengthens others, and
// this works out what the eye makes of the remainder.
import math { pi }

pub data Rgb { red: Int, green: Int, blue: Int }

pub fn Rgb.css(self) -> Text { "rgb({@red} {@green} {@blue})" }

pub fn Rgb.brightness(self) -> Int { max(@red, max(@green, @blue)) }

pub fn Rgb.scaled(self, thousandths: Int) -> Rgb {
  Rgb {
    red: (@red * thousandths + 500) / 1000,
    green: (@green * thousandths + 500) / 1000,
    blue: (@blue * thousandths + 500) / 1000,
  }
}

fn channel(level: F64) -> Int { level.round().to_int_clamped(0, 255) }

const longest_delay = 1400

const chart: List<Rgb> = List.filled_by(longest_delay + 1, delay => mix(F64(delay)))

// The color that a delay of this many nanometers gives, at its brightest.
pub fn color_of(delay: Int) -> Rgb { chart[delay.clamp(0, longest_delay)] }

data Light { red: F64 = 0.0, green: F64 = 0.0, blue: F64 = 0.0 }
Light is vector

fn mix(delay: F64) -> Rgb {
  var passed = Light {}, white = Light {}
  for nanometers in 390..=710 by 10 {
    wavelength = F64(nanometers)
    seen = response_to(wavelength)
    passed += seen * (pi * delay / wavelength).sin().powi(2)
    white += seen
  }

  // The lamp is a little warm, as a real one is.
  Rgb {
    red: encode(1.06 * passed.red / white.red),
    green: encode(passed.green / white.green),
    blue: encode(0.86 * passed.blue / white.blue),
  }
}

// A screen's levels aren't linear. A little stray light keeps the purest colors from looking harsh.
fn encode(share: F64) -> Int {
  channel(255.0 * (0.035 + 0.9 * max(share, 0.0)).pow(1.0 / 2.2))
}

// The CIE 1931 observer, as fitted by Wyman, Sloan and Shirley (2013), in linear sRGB.
fn response_to(wavelength: F64) -> Light {
  x = 1.056 * bell(wavelength, 599.8, 37.9, 31.0)
    + 0.362 * bell(wavelength, 442.0, 16.0, 26.7)
    - 0.065 * bell(wavelength, 501.1, 20.4, 26.2)
  y = 0.821 * bell(wavelength, 568.8, 46.9, 40.5) + 0.286 * bell(wavelength, 530.9, 16.3, 31.1)
  z = 1.217 * bell(wavelength, 437.0, 11.8, 36.0) + 0.681 * bell(wavelength, 459.0, 26.0, 13.8)
  Light {
    red: 3.2406 * x - 1.5372 * y - 0.4986 * z,
    green: -0.9689 * x + 1.8758 * y + 0.0415 * z,
    blue: 0.0557 * x - 0.204 * y + 1.057 * z,
  }
}

fn bell(at: F64, peak: F64, left_width: F64, right_width: F64) -> F64 {
  width = if at < peak { left_width } else { right_width }
  (-0.5 * ((at - peak) / width).powi(2)).exp()
}
