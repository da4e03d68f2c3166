// Steps that the page tests share. Each test grows its own copy of the slice, to know the answers.
import json
import test_tabs { BrowserTab, TestColor, TestFile, css, open_blank_tab, role, wait }
import ./address { first_slice }
import ./draw/artwork { Figure }
import ./rock/grid { Point }
import ./rock/minerals { Mineral }
import ./rock/optics { Filters }
import ./rock/slice { Slice }

pub const eyepiece = css("#eyepiece")

// The middle of the eyepiece, which is 720 units wide.
const middle = Point { x: 360.0, y: 360.0 }

// A slice, the shapes of its grains, and their hearts. painting.tests works out its colors.
pub data Specimen { slice: Slice, figures: List<Figure>, hearts: List<Point> }

pub fn Specimen.new(number: Int = first_slice) -> Specimen {
  slice = Slice.grow(number)
  figures = artwork.figures_of(slice)
  Specimen { slice, figures, hearts: figures.map(figure => figure.heart) }
}

// The grains of a mineral that are in the first view, clear of its edge and its crosshairs.
pub fn Specimen.in_view(self, mineral: Mineral) -> List<Int> {
  List.filled_by(@hearts.size, id => id).filter(id => {
    offset = @hearts[id] - Point { x: 256.0, y: 256.0 }
    @slice.rock.grains[id].mineral == mineral
      and offset.length() < 190.0
      and min(offset.x.abs(), offset.y.abs()) > 6.0
  })
}

// The nearest whole degree to where a grain's host is darkest, in the first quarter turn.
pub fn Specimen.darkest(self, id: Int) -> Int {
  grain = @slice.rock.grains[id]
  (50 - grain.axis - grain.lean()).floor_mod(9000) / 100
}

// What's saved once every grain has its right label.
pub fn Specimen.all_labeled(self) -> Text {
  grains = @slice.rock.grains
  labels = List.filled_by(grains.size, id => (id, grains[id].mineral))
  `{"by_slice":[[` + "{@slice.number}" + `,{"labels":` + json.encode(labels) + "}]]}"
}

// What's saved for someone who worked on slice 2, which is a spotted rock.
pub const saved_earlier =
  `{"by_slice":[[2,{"labels":[[7,"damaskite"],[22,"tarnite"],[112,"kindlespar"]],`
    + `"order":["tansite","damaskite","tarnite","tealine","embrite","kindlespar"],`
    + `"title":"Harbor Wall"}]],"author":"Mary Anning"}`

// Opens the page for someone who has asked for no motion, so that it holds still.
pub fn open_bench(address: Str = "/", saved: Str? = none) -> BrowserTab {
  tab = open_blank_tab()
  if saved is some(text) { tab.store(:local, "surveys", text) }
  tab.set_reduced_motion(true)
  tab.resize(1280, 800)
  tab.visit(address)
  wait(50ms)
  tab
}

// Opens the page with its animations on, but with the stage at rest.
pub fn open_gliding_bench() -> BrowserTab {
  tab = open_bench()
  tab.set_reduced_motion(false)
  tab.set_frame_rate(10)
  tab
}

pub const measure_switch = "Measure it myself"

// Opens the page as `open_bench` does, and turns the switch on.
pub fn open_measuring(saved: Str? = none) -> BrowserTab {
  tab = open_bench(saved: saved)
  tab.click(measure_switch)
  tab
}

pub fn open_touch_screen(width: Int, height: Int) -> BrowserTab {
  tab = open_blank_tab()
  tab.add_touch_screen()
  tab.set_reduced_motion(true)
  tab.resize(width, height)
  tab.visit("/")
  tab
}

pub fn open_slice(tab: BrowserTab, number: Int) {
  tab.click(css(".specimen"))
  tab.type("Slice number", "{number}")
  tab.click("Open")
  wait(50ms)
}

// How the microscope is set. A place in the view is in units from its middle, and its edge is
// at 326.
pub data Setting {
  center: Point = Point { x: 256.0, y: 256.0 },
  reach: F64 = 240.0,
  degrees: Int = 0,
  filters: Filters = :crossed,
}

pub fn Setting.units_per_cell(self) -> F64 { 326.0 / @reach }

pub fn Setting.place_of(self, point: Point) -> Point {
  (point - @center).turned(F64(@degrees).to_radians()) * @units_per_cell()
}

pub fn Setting.point_at(self, place: Point) -> Point {
  @center + place.turned(F64(-@degrees).to_radians()) / @units_per_cell()
}

// Where a point of the slice is drawn, in pixels from the canvas's corner, if the slice hasn't been
// moved or zoomed.
pub fn pixel_of(tab: BrowserTab, point: Point, degrees: Int = 0) -> Point {
  place = Setting { degrees }.place_of(point)
  (middle + place) * (tab.bounding_box(eyepiece).width / 720.0)
}

pub fn color_of(tab: BrowserTab, point: Point, degrees: Int = 0) -> TestColor {
  pixel = pixel_of(tab, point, degrees: degrees)
  tab.color_at(eyepiece, pixel.x, pixel.y)
}

pub fn brightness(color: TestColor) -> Int { max(color.r, max(color.g, color.b)) }

pub fn difference(a: TestColor, b: TestColor) -> Int {
  max((a.r - b.r).abs(), max((a.g - b.g).abs(), (a.b - b.b).abs()))
}

pub fn turn_to(tab: BrowserTab, degrees: Int) {
  tab.type("Stage angle", "{degrees}")
  wait(50ms)
}

// Points on a canvas are in pixels from its corner.
pub fn click_at(tab: BrowserTab, canvas: Str, at: Point) {
  tab.point_at(canvas, at.x, at.y)
  tab.pointer_down()
  tab.pointer_up()
}

pub fn drag_across(tab: BrowserTab, from: Point, to: Point) {
  tab.point_at(eyepiece, from.x, from.y)
  tab.pointer_down()
  tab.point_at(eyepiece, to.x, to.y)
  tab.pointer_up()
  wait(50ms)
}

pub fn text_of(tab: BrowserTab, selector: Str) -> Text { tab.texts(css(selector)).join(" | ") }

pub fn click_grain(tab: BrowserTab, specimen: Specimen, id: Int, degrees: Int = 0) {
  click_at(tab, eyepiece, pixel_of(tab, specimen.hearts[id], degrees: degrees))
}

pub fn label(tab: BrowserTab, specimen: Specimen, id: Int, mineral: Mineral) {
  click_grain(tab, specimen, id)
  tab.click(mineral.title)
}

// The colors of an even grid of 24 by 24 pixels across a canvas.
pub fn colors_on(tab: BrowserTab, canvas: Str) -> List<TestColor> {
  box = tab.bounding_box(canvas)
  List.filled_by(24 * 24, i => {
    (across, down) = (F64(i % 24) + 0.5, F64(i / 24) + 0.5)
    tab.color_at(canvas, box.width * across / 24.0, box.height * down / 24.0)
  })
}

// Moves a mineral to the top of the order under History.
pub fn move_to_top(tab: BrowserTab, name: Str) {
  tab.press_in("Move {name}", "space")
  for key in ["home", "space"] { tab.press(key) }
}

// Presses "Download" in the poster's dialog, and returns the file.
pub fn downloaded(tab: BrowserTab) -> TestFile {
  earlier = tab.downloads().size
  tab.click("Download")

  // The browser encodes the picture in real time, which one long wait would skip over.
  for _ in 0..8000 {
    if tab.downloads().size == earlier { wait(10ms) } else { break }
  }

  [file] = tab.downloads()[earlier..] else panic("there should be one download")
  file
}

pub const lamp_button = role(:button, name: "Dim the lamp")

pub fn press_lamp_button(tab: BrowserTab) {
  tab.click(lamp_button)
  wait(50ms)
}

pub fn is_lamp_dimmed(tab: BrowserTab) -> Bool {
  tab.attribute(lamp_button, "aria-pressed") == some("true")
}

// Chooses a grain by a click on the map, which reaches it wherever the view is.
pub fn go_to(tab: BrowserTab, specimen: Specimen, id: Int) {
  tab.click("Map")
  click_at(tab, css("#map"), specimen.hearts[id] * (tab.bounding_box(css("#map")).width / 512.0))
  tab.click("Identify")
}

pub fn mark_at(tab: BrowserTab, degrees: Int) {
  turn_to(tab, degrees)
  tab.click("Mark it dark")
}

// "Next grain" chooses grain 110, which is black with the stage at 18 degrees.
pub fn note_first_grain(tab: BrowserTab) {
  for button in ["Next grain", "Gold", "No stripes"] { tab.click(button) }
  mark_at(tab, 18)
}

// The chosen grain's color and stripes, if they're noted, and then its angle.
pub fn noted(tab: BrowserTab) -> Text { text_of(tab, ".choice[aria-pressed=true], .marked") }

// Each mineral that the guide dims, and the test that it gives for that.
pub fn ruled_out(tab: BrowserTab) -> Text {
  words = tab.texts(css(".dimmed strong, .why")).filter(text => not text.is_empty())
  words.join(", ").replace(", Ruled out by", " by")
}

// Labels 110 and 108 Orielite, with angles of 36 and 37 degrees. 107 has 38 degrees, and no label.
pub fn measure_three_grains(tab: BrowserTab, specimen: Specimen) {
  for (id, stage) in [(107, 79), (110, 18), (108, 53)] {
    go_to(tab, specimen, id)
    mark_at(tab, stage)
    if id != 107 { tab.click("Orielite") }
  }
}

// The eyepiece of a tab from `open_bench`, where a unit is a pixel, and how it should now be set.
pub data Scope { tab: BrowserTab, setting: Setting = Setting {} }

pub fn Scope.color_at(self, place: Point) -> TestColor {
  @tab.color_at(eyepiece, middle.x + place.x, middle.y + place.y)
}

pub fn Scope.color_of(self, point: Point) -> TestColor { @color_at(@setting.place_of(point)) }

pub fn Scope.click_at(self, place: Point) { click_at(@tab, eyepiece, middle + place) }

pub fn Scope.turn_to(edit self, degrees: Int) {
  @setting.degrees = degrees.floor_mod(360)
  turn_to(@tab, @setting.degrees)
}

pub fn Scope.zoom_in(edit self) {
  @press("Zoom in")
  @setting.reach = max(@setting.reach / 1.6, 28.0)
}

pub fn Scope.zoom_out(edit self) {
  @press("Zoom out")
  @setting.reach = min(@setting.reach * 1.6, 376.0)
}

pub fn Scope.set_filters(edit self, filters: Filters) {
  @press(if filters == :plain { "Plain light" } else { "Crossed filters" })
  @setting.filters = filters
}

// Drags a point that's in view to the crosshairs, to the nearest pixel.
pub fn Scope.center_on(edit self, point: Point) {
  exact = @setting.place_of(point)
  place = Point { x: exact.x.round(), y: exact.y.round() }
  drag_across(@tab, middle + place, middle)
  @setting.center = @setting.point_at(place)
}

fn Scope.press(self, button: Str) {
  @tab.click(button)
  wait(50ms)
}
