// The lamp in the eyepiece. The dimmed canvas is compared with itself at full.
import test_tabs { BrowserTab, TestColor, css, wait }
import ../helpers {
  Scope, Setting, Specimen, brightness, click_grain, color_of, colors_on, eyepiece, is_lamp_dimmed,
  open_bench, pixel_of, press_lamp_button, turn_to,
}
import ../painting { is_unmarked }

with test_tabs

fn is_half_bright(color: TestColor) -> Bool { 110 <= brightness(color) <= 140 }

fn press_l(tab: BrowserTab) {
  tab.press("l")
  wait(50ms)
}

// Places all over the view, right out to its edge. None is under the crosshairs.
const places: List<Point> = List
  .filled_by(21 * 21, i => {
    Point { x: F64(i % 21 * 31 - 313), y: F64(i / 21 * 31 - 307) }
  })
  .filter(place => place.length() < 322.0)

fn Scope.colors(self, at: [Point]) -> List<TestColor> { at.map(place => @color_at(place)) }

test "the button dims a gold grain to about half, and L brings the eyepiece back as it was" {
  set_time_limit(2m)
  (tab, heart) = (open_bench(), Specimen().hearts[110])
  turn_to(tab, 63)
  before = colors_on(tab, eyepiece)
  expect not is_lamp_dimmed(tab) and brightness(color_of(tab, heart, degrees: 63)) > 240

  press_lamp_button(tab)
  gold = color_of(tab, heart, degrees: 63)
  expect is_lamp_dimmed(tab) and is_half_bright(gold)
  expect (F64(gold.g) / F64(gold.r)).is_near(0.86, 0.02)
  expect (F64(gold.b) / F64(gold.r)).is_near(0.5, 0.03)

  press_l(tab)
  expect not is_lamp_dimmed(tab) and colors_on(tab, eyepiece) == before
}

test "dimmed glass is half as bright in plain light, among gray grains, and black when crossed" {
  set_time_limit(2m)
  var scope = Scope { tab: open_bench(), setting: Setting { reach: 376.0 } }
  scope.tab.click("Show the whole slice")
  scope.set_filters(:plain)
  glass = Point { x: 40.0, y: -250.0 }
  expect scope.color_at(glass) == TestColor { r: 241, g: 238, b: 230, a: 255 }

  press_lamp_button(scope.tab)
  expect is_half_bright(scope.color_at(glass))
  for spot in painting.spots(Specimen(), scope.setting, 200) {
    color = scope.color_at(spot.place)
    expect brightness(color) <= 140 and brightness(color) - min(color.r, min(color.g, color.b)) < 10
  }

  scope.set_filters(:crossed)
  expect brightness(scope.color_at(glass)) <= 8
}

// These slices have every hue and kind of stripes.
test "no dimmed rock is above 140 or brighter than at full, and what's dark stays as it is" {
  set_time_limit(2m)
  var scope = Scope { tab: open_bench(address: "/?slice={each(2, 7, 26)}") }
  scope.turn_to(37)
  before = scope.colors(places)
  expect before.any(it => brightness(it) > 220) and before.any(it => brightness(it) <= 20)

  press_lamp_button(scope.tab)
  for i, color in scope.colors(places) {
    full = before[i]
    expect brightness(color) <= 140
    expect color.r <= full.r and color.g <= full.g and color.b <= full.b

    // Under the shade of the lens, bright rock looks dark too.
    if is_unmarked(places[i]) and brightness(full) <= 70 { expect color == full }
  }
}

test "the melt and its glowing edge are dimmed, and come back at the same moment of the replay" {
  set_time_limit(2m)
  scope = Scope { tab: open_bench() }
  ranks = Specimen().slice.rock.ranks

  // These are cells that have only just frozen.
  edge = List
    .filled_by(
      200,
      i => grid.middle_of(
        ranks.find(grid.cell_count / 2 - 1 - i) else panic("every rank has a cell")
      ),
    )
    .map(point => scope.setting.place_of(point))
    .filter(is_unmarked)
  scope.tab.click("History")
  scope.tab.type("Time", "50")
  wait(50ms)
  (before, glow) = (scope.colors(places), scope.colors(edge))
  expect before.count(color => color.r > 200 and color.b < 45) > 30
  expect glow.count(color => color.r > 200 and color.g > 112) > 30

  press_lamp_button(scope.tab)
  expect scope.colors(places + edge).all(color => brightness(color) <= 140)
  press_l(scope.tab)
  expect scope.colors(places + edge) == before + glow and scope.tab.value("Time") == "50"
}

fn row_of(tab: BrowserTab, left: Point, size: Int) -> List<TestColor> {
  List.filled_by(size, i => tab.color_at(eyepiece, left.x + F64(i), left.y))
}

fn level_in(tab: BrowserTab, corner: Point, width: Int, height: Int) -> Int {
  rows = List.filled_by(height, y => row_of(tab, corner + Point { y: F64(y) }, width))
  rows.flat_map(row => row).map(brightness).max() else 0
}

// How bright the outline, the protractor's number and the letters of the tag are on grain 110, with
// the stage at 63 degrees.
fn levels_of_marks(tab: BrowserTab, heart: Point) -> List<Int> {
  [
    level_in(tab, heart - Point { x: 70.0 }, 50, 2),
    level_in(tab, heart - Point { x: 13.0, y: 90.0 }, 12, 6),
    level_in(tab, heart - Point { x: 7.0, y: 2.0 }, 14, 6),
  ]
}

test "the lamp leaves the rim, the marks, the map and her work as they were" {
  set_time_limit(2m)
  (tab, specimen) = (open_bench(), Specimen())
  turn_to(tab, 63)
  click_grain(tab, specimen, 110, degrees: 63)
  for button in ["Orielite", "Map"] { tab.click(button) }
  wait(50ms)
  heart = pixel_of(tab, specimen.hearts[110], degrees: 63)
  (rim, marks) = (row_of(tab, Point { x: 1.0, y: 352.0 }, 35), levels_of_marks(tab, heart))
  (map, saved) = (colors_on(tab, css("#map")), tab.stored(:local, "surveys"))
  expect rim.any(color => brightness(color) > 200) and marks[0] == 255 and marks.all(it => it > 180)

  press_lamp_button(tab)
  expect row_of(tab, Point { x: 1.0, y: 352.0 }, 35) == rim

  expect levels_of_marks(tab, heart) == marks
  expect colors_on(tab, css("#map")) == map and tab.stored(:local, "surveys") == saved
}

// The colors across each of the four arms of the crosshairs, at these pixels from the middle.
fn across_the_hairs(tab: BrowserTab, ratio: F64, offsets: [F64]) -> List<TestColor> {
  middle = tab.bounding_box(eyepiece).width / 2.0
  [-0.5, 0.5].flat_map(side => {
    offsets.flat_map(offset => {
      (along, across) = (middle + side * middle, middle + offset / ratio)
      [tab.color_at(eyepiece, along, across), tab.color_at(eyepiece, across, along)]
    })
  })
}

test "the crosshairs stay just as bright, and the rock right beside them is dimmed" {
  (width, height, ratio) = each((1280, 800, 1.0), (390, 800, 2.0), (667, 375, 2.0))
  tab = open_bench()
  tab.resize(width, height, pixel_ratio: ratio)
  tab.click("Plain light")
  wait(100ms)
  hairs = across_the_hairs(tab, ratio, [-0.5, 0.5])
  press_lamp_button(tab)
  expect across_the_hairs(tab, ratio, [-0.5, 0.5]) == hairs
  expect across_the_hairs(tab, ratio, [-1.5, 1.5]).all(color => brightness(color) <= 140)
}
