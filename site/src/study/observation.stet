// What someone has seen of one grain so far. The notebook says no more than this.
import ../rock/angle { Angle, degree }
import ../rock/grain { Grain }
import ../rock/optics { Part }

// Whether the grain has been watched between crossed filters, at each whole degree of the stage.
pub type Observation { pub readonly seen: [Bool; 360] }

pub fn Observation.new() -> Observation { Observation { seen: [false; 360] } }

// Notes every angle that the stage passes, on the shorter way from one to the other.
pub fn Observation.watch(edit self, from: Angle, to: Angle) {
  turn = angle.turn_between(from, to)
  for passed in min(from, from + turn)..=max(from, from + turn) by degree {
    @seen[angle.whole_degrees(angle.wrap(passed))] = true
  }

  @seen[angle.whole_degrees(from)] = true
  @seen[angle.whole_degrees(to)] = true
}

// A color can be judged once the grain has been well lit.
pub fn Observation.has_seen_color(self, grain: Grain) -> Bool {
  any degrees in 0..360 {
    @seen[degrees] and optics.from_dark(grain, false, degrees * degree) >= 25 * degree
  }
}

// The darkest moment gives the angle, and it's also when any stripes stand out most.
pub fn Observation.has_seen_dark(self, grain: Grain) -> Bool {
  // The notebook gives nothing away until some part that the grain really has was seen to go black.
  claim if result {
    any degrees in 0..360 { @seen[degrees] and shows_black(grain, degrees * degree) }
  }

  // And it holds nothing back once the grain has been seen within half a degree of its darkest.
  claim result or every degrees in 0..360 {
    not @seen[degrees] or optics.from_dark(grain, false, degrees * degree) > 50
  }

  prove every degrees in 0..360 {
    every is_twin: Bool {
      not is_dark(grain, is_twin, degrees)
        or optics.looks_black(grain, Part { is_twin }, degrees * degree)
    }
  } by {
    optics.brightness_follows_the_stage(grain, Part { is_twin }, degrees * degree)
  }

  has_twins = grain.mineral.stripes != :plain
  any degrees in 0..360 {
    @seen[degrees]
      and (is_dark(grain, false, degrees) or (has_twins and is_dark(grain, true, degrees)))
  }
}

spec fn shows_black(grain: Grain, stage: Angle) -> Bool {
  optics.looks_black(grain, Part {}, stage)
    or (grain.mineral.stripes != :plain
      and optics.looks_black(grain, Part { is_twin: true }, stage))
}

fn is_dark(grain: Grain, is_twin: Bool, degrees: Int) -> Bool {
  optics.from_dark(grain, is_twin, degrees * degree) <= degree / 2
}

test "any quarter turn, either way, shows all that there is to see" (grain: Grain, start: Angle) {
  var observation = Observation()
  observation.watch(start, angle.wrap(start + each(-1, 1) * angle.quarter_turn))
  expect observation.has_seen_color(grain) and observation.has_seen_dark(grain)
}

test "nothing is known until it has been seen" {
  // This grain is dark with the stage at 50 degrees.
  grain = Grain { mineral: :tarnite, nucleus: 0, axis: 10 * degree }
  var observation = Observation()
  observation.watch(30 * degree, 49 * degree)
  expect not observation.has_seen_color(grain) and not observation.has_seen_dark(grain)
  observation.watch(49 * degree, 50 * degree)
  expect not observation.has_seen_color(grain) and observation.has_seen_dark(grain)
  observation.watch(50 * degree, 75 * degree)
  expect observation.has_seen_color(grain)
}

test "a turn through zero goes the short way" {
  var observation = Observation()
  observation.watch(2 * degree, 357 * degree)
  expect observation.seen.count(is_seen => is_seen) == 6 and observation.seen[359]
}
