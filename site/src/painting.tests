// A slow, plain model of what a view of the rock should show, for page tests to compare with. It
// works one point at a time, and uses none of the code that aims the pen or paints.
import random
import test_tabs { TestColor }
import ./draw/polygon { Polygon }
import ./helpers { Setting, Specimen }
import ./rock/grid { Point }
import ./rock/optics
import ./rock/spectrum { Rgb }

// The color of a point of a grain, before any lines or wear are drawn over it.
pub fn own_color(specimen: Specimen, id: Int, point: Point, setting: Setting) -> Rgb {
  var color = Rgb { red: 0, green: 0, blue: 0 }
  for patch in specimen.figures[id].patches {
    if not polygon.contains(patch.shape, point) { continue }
    over = optics.light(
      specimen.slice.rock.grains[id],
      patch.part,
      setting.filters,
      setting.degrees * 100,
    )
    color = Rgb {
      red: blend(color.red, over.red, patch.opacity),
      green: blend(color.green, over.green, patch.opacity),
      blue: blend(color.blue, over.blue, patch.opacity),
    }
  }

  color
}

fn blend(under: Int, over: Int, opacity: F64) -> Int {
  (F64(under) + F64(over - under) * opacity).round().to_int_clamped()
}

// Whether a point is well inside a grain, and this many cells from the edge of any patch of it.
pub fn is_even(specimen: Specimen, id: Int, point: Point, margin: F64) -> Bool {
  figure = specimen.figures[id]
  polygon.contains(figure.outline, point)
    and polygon.clearance(figure.outline, point) > 1.6 + margin
    and figure.patches.all(patch => polygon.clearance(patch.shape, point) > margin)
}

fn is_off_the_lines(specimen: Specimen, id: Int, point: Point, margin: F64) -> Bool {
  lines = specimen.figures[id].cleavage.map(line => Polygon { points: [line.from, line.to] })
  polygon.clearance(lines, point) > 0.25 + margin
}

// Whether a place is clear of the crosshairs, and of the shade round the edge of the lens.
pub fn is_unmarked(place: Point) -> Bool {
  place.length() < 275.0 and min(place.x.abs(), place.y.abs()) > 3.0
}

pub data Spot { id: Int, place: Point, color: Rgb }

// Places all over the view that have an even color for `margin` units around.
pub fn spots(specimen: Specimen, setting: Setting, count: Int, margin: F64 = 1.0) -> List<Spot> {
  var rng = random.new(setting.degrees), spots = List<Spot>()
  cells = margin / setting.units_per_cell()
  while spots.size < count {
    place = Point { x: F64(rng.below(550)) - 274.5, y: F64(rng.below(550)) - 274.5 }
    point = setting.point_at(place)
    id = specimen.slice.rock.owners[grid.cell_under(point) else continue]
    if is_unmarked(place)
        and is_even(specimen, id, point, cells)
        and is_off_the_lines(specimen, id, point, cells) {
      spots.push(Spot { id, place, color: own_color(specimen, id, point, setting) })
    }
  }

  spots
}

// Whether a color that was seen is this one, under some amount of the rock's clouding. That's a
// gray near the middle, which is overlaid on all three channels alike.
pub fn is_clouded(seen: TestColor, color: Rgb, tolerance: Int = 3) -> Bool {
  any gray in 90..=166 {
    (seen.r - overlay(color.red, gray)).abs() <= tolerance
      and (seen.g - overlay(color.green, gray)).abs() <= tolerance
      and (seen.b - overlay(color.blue, gray)).abs() <= tolerance
  }
}

fn overlay(level: Int, gray: Int) -> Int {
  if level < 128 { 2 * level * gray / 255 } else { 255 - 2 * (255 - level) * (255 - gray) / 255 }
}
