// Angles are whole hundredths of a degree, so that adding a quarter turn never rounds. They run
// clockwise, as they do on a canvas.
import math { tau }

pub const degree = 100
pub const quarter_turn = 90 * degree
pub const full_turn = 360 * degree

pub type Angle = Int where 0 <= it < full_turn

// How far a line leans from the nearer of two lines that cross at right angles.
pub type Tilt = Int where 0 <= it <= 45 * degree

pub fn wrap(hundredths: Int) -> Angle { hundredths.floor_mod(full_turn) }

// The tilt of a line from the nearer crosshair.
pub fn tilt(direction: Int) -> Tilt {
  claim (direction - result) % quarter_turn == 0 or (direction + result) % quarter_turn == 0

  past = direction.floor_mod(quarter_turn)
  min(past, quarter_turn - past)
}

// The shorter way round from one angle to another, which is negative if it's counterclockwise.
pub fn turn_between(from: Angle, to: Angle) -> Int {
  claim wrap(from + result) == to and result.abs() <= full_turn / 2

  wrap(to - from + full_turn / 2) - full_turn / 2
}

pub fn radians(hundredths: Int) -> F64 { F64(hundredths) * tau / F64(full_turn) }

pub fn from_radians(radians: F64) -> Angle {
  wrap((radians / tau * F64(full_turn)).round().to_int_clamped())
}

pub fn whole_degrees(angle: Angle) -> Int { (angle + degree / 2) / degree % 360 }

expect tilt(20 * degree) == 20 * degree and tilt(70 * degree) == 20 * degree
expect tilt(-5 * degree) == 5 * degree and tilt(180 * degree) == 0
expect turn_between(350 * degree, 10 * degree) == 20 * degree
expect from_radians(-tau / 4.0) == 270 * degree
expect whole_degrees(1249) == 12 and whole_degrees(1250) == 13 and whole_degrees(35_990) == 0
