import test_tabs { BrowserTab, TestColor, open_tab, wait }
import ./helpers {
  Specimen, brightness, color_of, difference, drag_across, eyepiece, open_bench, open_touch_screen,
  text_of, turn_to,
}
import ./rock/angle
import ./rock/grid { Point }

with test_tabs

// The colors at 24 places in the view, which follow the stage round through whole quarter turns.
fn samples(tab: BrowserTab, quarters: Int) -> List<TestColor> {
  last = tab.bounding_box(eyepiece).width.floor() - 1.0
  List.filled_by(24, i => {
    var x = F64(170 + i % 6 * 73), y = F64(190 + i / 6 * 109)
    for _ in 0..quarters { (x, y) = (last - y, x) }
    tab.color_at(eyepiece, x + 0.5, y + 0.5)
  })
}

test "the picture is the same after each quarter turn, and not after an eighth" {
  tab = open_bench()
  turn_to(tab, 20)
  first = samples(tab, 0)
  for quarters in 1..4 {
    turn_to(tab, 20 + 90 * quarters)
    for i, color in samples(tab, quarters) { expect difference(color, first[i]) <= 12 }
  }

  turn_to(tab, 65)
  expect text_of(tab, ".degrees") == "65°"
  eighth = samples(tab, 0)
  expect List.filled_by(24, i => difference(eighth[i], first[i])).count(it => it > 30) > 15
}

test "a grain is gray in plain light, and goes from its color to black between crossed filters" {
  specimen = Specimen()
  id = specimen.in_view(:tarnite)[0]
  (heart, dark) = (specimen.hearts[id], specimen.darkest(id))

  tab = open_bench()
  turn_to(tab, dark)
  expect brightness(color_of(tab, heart, degrees: dark)) < 35
  turn_to(tab, dark + 45)
  lit = color_of(tab, heart, degrees: dark + 45)
  expect lit.b > 170 and lit.r < 100

  tab.click("Plain light")
  wait(50ms)
  gray = color_of(tab, heart, degrees: dark + 45)
  expect gray.r > 120 and (gray.r - gray.b).abs() < 16
}

// A place on the rim, at so many degrees clockwise from the top.
fn on_rim(tab: BrowserTab, degrees: F64) -> Point {
  half = tab.bounding_box(eyepiece).width / 2.0
  Point { x: half, y: half } + Point.toward((degrees - 90.0).to_radians()) * (0.95 * half)
}

test "dragging the rim turns the stage, either way and through zero" {
  tab = open_bench()
  drag_across(tab, on_rim(tab, 80.0), on_rim(tab, 110.0))
  expect text_of(tab, ".degrees") == "30°"
  drag_across(tab, on_rim(tab, 20.0), on_rim(tab, -30.0))
  expect text_of(tab, ".degrees") == "340°"
}

test "dragging inside the view carries the slice along, even on a turned stage" {
  tab = open_bench()
  turn_to(tab, 70)

  // These places keep clear of the crosshairs, which stay where they are.
  before = List.filled_by(6, i => tab.color_at(eyepiece, F64(175 + 40 * i), 300.0))
  drag_across(tab, Point { x: 300.0, y: 300.0 }, Point { x: 340.0, y: 420.0 })
  for i, color in before {
    expect difference(color, tab.color_at(eyepiece, F64(215 + 40 * i), 420.0)) <= 12
  }

  expect text_of(tab, ".degrees") == "70°"
}

test "a touch that's interrupted lets go of the rim" {
  tab = open_touch_screen(1280, 800)
  (from, to) = (on_rim(tab, 90.0), on_rim(tab, 100.0))
  tab.finger_down(eyepiece, from.x, from.y)
  tab.finger_move(eyepiece, to.x, to.y)
  tab.cancel_touch()
  expect text_of(tab, ".degrees") == "10°"

  tab.finger_down(eyepiece, from.x, from.y, finger: 2)
  tab.finger_move(eyepiece, to.x, to.y, finger: 2)
  expect text_of(tab, ".degrees") == "20°"
}

test "the buttons and the wheel zoom as far as the limits" {
  tab = open_bench()
  tab.click("Show the whole slice")
  wait(50ms)
  expect tab.is_disabled("Zoom out")
  expect brightness(tab.color_at(eyepiece, 340.0, 80.0)) < 20

  for _ in 0..6 { tab.click("Zoom in") }
  expect tab.is_disabled("Zoom in") and tab.is_enabled("Zoom out")
  tab.scroll_by(eyepiece, 0.0, 200.0)
  expect tab.is_enabled("Zoom in")
}

test "the stage turns by itself until it's touched" {
  tab = open_tab("/")
  tab.set_frame_rate(10)
  wait(2s)
  tab.click(eyepiece)
  stopped_at = text_of(tab, ".degrees")
  expect stopped_at is "17°" | "18°"
  wait(1s)
  expect text_of(tab, ".degrees") == stopped_at and tab.is_visible("Keep turning")
}

test "spreading two fingers zooms in, and chooses no grain" {
  tab = open_touch_screen(1280, 800)
  tab.finger_down(eyepiece, 300.0, 300.0)
  tab.finger_down(eyepiece, 320.0, 300.0, finger: 2)
  tab.finger_move(eyepiece, 520.0, 300.0, finger: 2)
  tab.finger_up(finger: 2)
  tab.finger_up()
  expect tab.is_disabled("Zoom in") and tab.is_visible("Click any grain")
}

test "a striped grain shows dark and lit stripes side by side" {
  specimen = Specimen()
  id = specimen.in_view(:ashlarine)[0]
  grain = specimen.slice.rock.grains[id]
  dark = specimen.darkest(id)
  across = Point.toward(angle.radians(grain.axis)).sideways()

  tab = open_bench()
  turn_to(tab, dark)
  levels = List.filled_by(13, i => {
    brightness(color_of(tab, specimen.hearts[id] + across * F64(i - 6), degrees: dark))
  })

  expect levels.any(level => level < 45) and levels.any(level => level > 170)
}
