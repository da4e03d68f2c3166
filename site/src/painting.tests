// A slow, plain model of what a view of the rock should show, for page tests to compare with. It
// works one point at a time, and uses none of the code that aims the pen or paints.
import random
import test_tabs { BrowserTab, TestColor, wait }
import ./draw/artwork { Figure }
import ./draw/polygon { Polygon }
import ./helpers { eyepiece, turn_to }
import ./rock/grid { Point }
import ./rock/optics { Filters }
import ./rock/slice { Slice }
import ./rock/spectrum { Rgb }

// How the microscope is set. A place in the view is in units from its middle, and its edge is
// at 326.
pub data Setting {
  center: Point = Point { x: 256.0, y: 256.0 },
  reach: F64 = 240.0,
  degrees: Int = 0,
  filters: Filters = :crossed,
}

pub fn Setting.units_per_cell(self) -> F64 { 326.0 / @reach }

pub fn Setting.place_of(self, point: Point) -> Point {
  (point - @center).turned(F64(@degrees).to_radians()) * @units_per_cell()
}

pub fn Setting.point_at(self, place: Point) -> Point {
  @center + place.turned(F64(-@degrees).to_radians()) / @units_per_cell()
}

// The eyepiece of a tab from `open_bench`, where a unit is a pixel, and how it should now be set.
pub data Scope { tab: BrowserTab, setting: Setting = Setting {} }

pub fn Scope.color_at(self, place: Point) -> TestColor {
  @tab.color_at(eyepiece, 360.0 + place.x, 360.0 + place.y)
}

pub fn Scope.color_of(self, point: Point) -> TestColor { @color_at(@setting.place_of(point)) }

pub fn Scope.turn_to(edit self, degrees: Int) {
  @setting.degrees = degrees.floor_mod(360)
  turn_to(@tab, @setting.degrees)
}

pub fn Scope.zoom_in(edit self) {
  @press("Zoom in")
  @setting.reach = max(@setting.reach / 1.6, 28.0)
}

pub fn Scope.zoom_out(edit self) {
  @press("Zoom out")
  @setting.reach = min(@setting.reach * 1.6, 376.0)
}

pub fn Scope.set_filters(edit self, filters: Filters) {
  @press(if filters == :plain { "Plain light" } else { "Crossed filters" })
  @setting.filters = filters
}

// Drags a point that's in view to the crosshairs, to the nearest pixel.
pub fn Scope.center_on(edit self, point: Point) {
  exact = @setting.place_of(point)
  place = Point { x: exact.x.round(), y: exact.y.round() }
  @tab.point_at(eyepiece, 360.0 + place.x, 360.0 + place.y)
  @tab.pointer_down()
  @tab.point_at(eyepiece, 360.0, 360.0)
  @tab.pointer_up()
  wait(50ms)
  @setting.center = @setting.point_at(place)
}

fn Scope.press(self, button: Str) {
  @tab.click(button)
  wait(50ms)
}

pub data Painting { slice: Slice, figures: List<Figure> }

pub fn Painting.new(number: Int) -> Painting {
  slice = Slice.grow(number)
  Painting { slice, figures: artwork.figures_of(slice) }
}

// The color of a point of a grain, before any lines or wear are drawn over it.
pub fn Painting.color_of(self, id: Int, point: Point, setting: Setting) -> Rgb {
  var color = Rgb { red: 0, green: 0, blue: 0 }
  for patch in @figures[id].patches {
    if not polygon.contains(patch.shape, point) { continue }
    over = optics.light(@slice.rock.grains[id], patch.part, setting.filters, setting.degrees * 100)
    color = Rgb {
      red: blend(color.red, over.red, patch.opacity),
      green: blend(color.green, over.green, patch.opacity),
      blue: blend(color.blue, over.blue, patch.opacity),
    }
  }

  color
}

fn blend(under: Int, over: Int, opacity: F64) -> Int {
  (F64(under) + F64(over - under) * opacity).round().to_int_clamped()
}

// Whether a point is well inside a grain, and this many cells from the edge of any patch of it.
pub fn Painting.is_even(self, id: Int, point: Point, margin: F64) -> Bool {
  figure = @figures[id]
  polygon.contains(figure.outline, point)
    and polygon.clearance(figure.outline, point) > 1.6 + margin
    and figure.patches.all(patch => polygon.clearance(patch.shape, point) > margin)
}

pub fn Painting.is_off_the_lines(self, id: Int, point: Point, margin: F64) -> Bool {
  lines = @figures[id].cleavage.map(line => Polygon { points: [line.from, line.to] })
  polygon.clearance(lines, point) > 0.25 + margin
}

// Whether a place is clear of the crosshairs, and of the shade round the edge of the lens.
pub fn is_unmarked(place: Point) -> Bool {
  place.length() < 275.0 and min(place.x.abs(), place.y.abs()) > 3.0
}

pub data Spot { id: Int, place: Point, color: Rgb }

// Places all over the view that have an even color for `margin` units around.
pub fn Painting.spots(self, setting: Setting, count: Int, margin: F64 = 1.0) -> List<Spot> {
  var rng = random.new(setting.degrees), spots = List<Spot>()
  cells = margin / setting.units_per_cell()
  while spots.size < count {
    place = Point { x: F64(rng.below(550)) - 274.5, y: F64(rng.below(550)) - 274.5 }
    point = setting.point_at(place)
    id = @slice.rock.owners[grid.cell_under(point) else continue]
    if is_unmarked(place) and @is_even(id, point, cells) and @is_off_the_lines(id, point, cells) {
      spots.push(Spot { id, place, color: @color_of(id, point, setting) })
    }
  }

  spots
}

// Whether a color that was seen is this one, under some amount of the rock's clouding. That's a
// gray near the middle, which is overlaid on all three channels alike.
pub fn is_clouded(seen: TestColor, color: Rgb, tolerance: Int = 3) -> Bool {
  any gray in 90..=166 {
    (seen.r - overlay(color.red, gray)).abs() <= tolerance
      and (seen.g - overlay(color.green, gray)).abs() <= tolerance
      and (seen.b - overlay(color.blue, gray)).abs() <= tolerance
  }
}

fn overlay(level: Int, gray: Int) -> Int {
  if level < 128 { 2 * level * gray / 255 } else { 255 - 2 * (255 - level) * (255 - gray) / 255 }
}
