// What someone has measured for herself, and how that's judged.
import json { Json }
import ../rock/angle { Angle, degree }
import ../rock/grain { Grain }
import ../rock/lamp
import ../rock/minerals { Hue, Mineral, Stripes }
import ../rock/optics { Part }
import ../rock/slice { Slice }
import ../rock/spectrum { Rgb }
import ../rock/suite { Test, reading_error, tolerance }

// A number that the protractor can show.
pub type Degrees = Int where 0 <= it <= 45

// Her notes on one grain, of which any may be missing.
pub data Note { hue: Hue? = none, stripes: Stripes? = none, dark_at: Degrees? = none }
pub Note is Json

// The notes on each grain that has any, by the grain's id.
pub type Notes = Map<Int, Note>

// One note to make, change or erase.
pub type Jotting = hue(Hue?) | stripes(Stripes?) | dark_at(Degrees?)

// Another tab may have made the grain's other notes since this one looked, and those stay.
pub fn jot(edit notes: Notes, id: Int, jotting: Jotting) {
  spec before = (old notes).get(id) else Note {}
  spec after = match jotting {
    :hue(hue) => Note { ..before, hue }
    :stripes(stripes) => Note { ..before, stripes }
    :dark_at(dark_at) => Note { ..before, dark_at }
  }

  claim if after == (Note {}) { not notes.has(id) } else { notes.get(id) == after }
  claim every other: Int { other == id or notes.get(other) == (old notes).get(other) }

  edit note = notes.get_or_insert(id, Note {})
  match jotting {
    :hue(hue) => note.hue = hue
    :stripes(stripes) => note.stripes = stripes
    :dark_at(degrees) => note.dark_at = degrees
  }

  if note == (Note {}) { _ = notes.swap_remove(id) }
}

// A saved note may be empty, or for a grain that this slice doesn't have.
pub fn usable(slice: Slice, take notes: Notes) -> Notes {
  claim every id: Int {
    result.get(id)
      == if 0 <= id < slice.rock.grains.size and (old notes).get(id) != (Note {}) {
        (old notes).get(id)
      } else {
        none
      }
  }

  notes.retain((id, note) => 0 <= id < slice.rock.grains.size and note != (Note {}))
  notes
}

// The number that the protractor shows on this grain.
pub fn lean_of(grain: Grain, stage: Angle) -> Degrees {
  claim result == (angle.tilt(stage + grain.axis) + 50) / 100

  angle.whole_degrees(optics.cleavage_tilt(grain, stage))
}

// The first test by which these notes rule a mineral out. It's never told which grain they're on.
pub fn Note.rules_out(self, mineral: Mineral) -> Test? {
  spec color_fits = @hue is none or @hue == mineral.hue
  spec stripes_fit = @stripes is none or @stripes == mineral.stripes
  spec angle_fits = if @dark_at is some(degrees) { -6 <= degrees - mineral.dark_at <= 6 }
  claim (result == some(Test.color)) == not color_fits
  claim (result == some(Test.stripes)) == (color_fits and not stripes_fit)
  claim (result is none) == (color_fits and stripes_fit and angle_fits)

  if @hue is some(hue) and hue != mineral.hue { return :color }
  if @stripes is some(stripes) and stripes != mineral.stripes { return :stripes }
  if @dark_at is some(degrees) and (degrees - mineral.dark_at).abs() * degree > tolerance {
    return :darkening
  }

  none
}

// Whether this test's note is wrong for the grain. A missing one isn't.
pub fn Note.is_wrong(self, test: Test, grain: Grain) -> Bool {
  claim result == is_mistaken(self, test, grain)

  reading = grain.reading()
  match test {
    :color => @hue is some(hue) and hue != reading.hue
    :stripes => @stripes is some(stripes) and stripes != reading.stripes
    :darkening => @dark_at is some(degrees)
      and (degrees - angle.whole_degrees(reading.dark_at)).abs() * degree > reading_error
  }
}

spec fn is_mistaken(note: Note, test: Test, grain: Grain) -> Bool {
  whole = (grain.reading().dark_at + 50) / 100
  match test {
    :color => note.hue is not none and note.hue != grain.mineral.hue
    :stripes => note.stripes is not none and note.stripes != grain.mineral.stripes
    :darkening => note.dark_at is some(degrees) and not (whole - 3 <= degrees <= whole + 3)
  }
}

pub fn Note.wrong_count(self, grain: Grain) -> Int {
  claim result == Test.all.count(test => is_mistaken(self, test, grain))

  Test.all.count(test => @is_wrong(test, grain))
}

pub fn Note.is_right(self, grain: Grain) -> Bool {
  claim result == every test: Test { not is_mistaken(self, test, grain) }

  @wrong_count(grain) == 0
}

// How many of the three notes have been made.
pub fn Note.size(self) -> Int {
  claim (result == 3) == (@hue is not none and @stripes is not none and @dark_at is not none)

  [@hue is not none, @stripes is not none, @dark_at is not none].count(is_made => is_made)
}

// Careful work is never punished. An angle that's marked while any part is black is right.
pub proof fn a_mark_on_black_is_right(grain: Grain, part: Part, stage: Angle) {
  require optics.looks_black(grain, part, stage)
  claim Note { dark_at: lean_of(grain, stage) }.is_right(grain)

  optics.brightness_follows_the_stage(grain, part, stage)
}

// The same goes for a part that looks black with the lamp dimmed.
pub proof fn a_mark_on_dimmed_black_is_right(grain: Grain, part: Part, stage: Angle, seen: Rgb) {
  require lamp.dims_to(optics.light(grain, part, :crossed, stage), seen) and seen.brightness() <= 20
  claim Note { dark_at: lean_of(grain, stage) }.is_right(grain)

  a_mark_on_black_is_right(grain, part, stage)
}

// Right notes never dim the true mineral, and three of them dim all the others.
pub proof fn right_notes_lead_to_the_mineral(
  slice: Slice,
  grain: Grain,
  note: Note,
  other: Mineral,
) {
  require slice.rock.grains.has(grain) and slice.suite.minerals.has(other) and note.is_right(grain)
  claim note.rules_out(grain.mineral) is none
  claim if note.size() == 3 and other != grain.mineral { note.rules_out(other) is not none }
}
