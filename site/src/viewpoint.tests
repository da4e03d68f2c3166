import random
import test_tabs { BrowserTab, TestColor, becomes_true, css, role, wait }
import ./helpers {
  Specimen, click_at, colors_on, difference, drag_across, eyepiece, go_to, open_bench,
  open_gliding_bench, text_of, turn_to,
}
import ./rock/grid { Point }

with test_tabs

test "zooming in on the way to the next grain still arrives at it" {
  tab = open_gliding_bench()

  // The first grain is near an edge, so it's kept off center. The second goes under the crosshairs.
  tab.click("Next grain")
  for _ in 0..3 {
    tab.click(role(:button, "Zoom in"))
    wait(1s)
  }

  tab.click("Next grain")
  tab.click(role(:button, "Zoom in"))
  wait(1s)
  tab.click("Tarnite")
  tab.press_in(eyepiece, "enter")
  expect text_of(tab, ".species[aria-pressed=true] strong") == "Tarnite"
}

// The colors in the eyepiece once any glide has ended.
fn view_at_rest(tab: BrowserTab) -> List<TestColor> {
  wait(1s)
  colors_on(tab, eyepiece)
}

test "presses that interrupt each other's glides end on the same view as they do with none" {
  set_time_limit(3m)
  buttons = ["Next grain", "Next grain", "Zoom in", "Zoom in", "Zoom out", "Show the whole slice"]
  var rng = random.new(1), bursts = List<(List<Text>, List<TestColor>)>()
  still = open_bench()
  for _ in 0..8 {
    var pressed = List<Text>()
    for _ in 0..3 {
      button = role(:button, buttons[rng.below(buttons.size)])
      if still.is_disabled(button) { continue }
      still.click(button)
      pressed.push(button)
    }

    bursts.push((pressed, view_at_rest(still)))
  }

  gliding = open_gliding_bench()
  for (pressed, colors) in bursts {
    for button in pressed {
      // A zoom button that was at its limit comes back only once the view has begun to move.
      expect becomes_true(1s, () => gliding.is_enabled(button))
      gliding.click(button)
      wait(100ms * rng.below(4))
    }

    expect view_at_rest(gliding) == colors
  }
}

// Bare glass is cream in plain light. The lens shades the outermost ring, but the poster knows of
// even a sliver there.
fn shows_glass(tab: BrowserTab) -> Bool {
  tab.click("Plain light")
  wait(1s)
  cream = TestColor { r: 0xf1, g: 0xee, b: 0xe6, a: 255 }
  ring = List.filled_by(36, i => Point.toward(F64(10 * i + 5).to_radians()) * 278.0)
  creamy =
    ring.count(at => difference(tab.color_at(eyepiece, 360.0 + at.x, 360.0 + at.y), cream) <= 1)
  tab.click("Poster")
  has_sliver = tab.is_visible("Keep my exact view")
  tab.click("Close")
  creamy > 1 or has_sliver
}

test "Next grain fills the view with rock, with a glide or without" {
  set_time_limit(2m)
  tab = if each(true, false) { open_gliding_bench() } else { open_bench() }
  for _ in 0..6 {
    tab.click("Next grain")
    expect not shows_glass(tab)
  }
}

test "the evidence for an order fills the view with rock" {
  tab = open_bench(address: "/?slice=9999")
  for button in ["History", "Check my order"] { tab.click(button) }
  expect text_of(tab, ".ruling").starts_with("Not yet: Jaystone came before Fernspar.")
  expect not shows_glass(tab)
}

test "the glass beside a grain at the very edge goes with the next grain, though that's in view" {
  // Grain 143 is 6 cells from the bottom edge, and the crosshairs stop 75 cells from that.
  (specimen, outer, beside) = (Specimen(), 143, Point { x: 129.0, y: 437.0 })
  inner = List.filled_by(146, id => id).min_by(id => (specimen.hearts[id] - beside).length())
    else panic("there are grains")
  tab = open_bench()
  go_to(tab, specimen, outer)
  expect shows_glass(tab)
  go_to(tab, specimen, inner)
  expect not shows_glass(tab)
}

test "the page stays put for a grain that's in a view of rock, or of the whole slice" {
  tab = open_bench()
  if each(true, false) { tab.click("Show the whole slice") }
  before = view_at_rest(tab)
  go_to(tab, Specimen(), 124)
  tab.press("escape")
  expect view_at_rest(tab) == before
}

// The ninth press of N goes to grain 116, which is far from the eighth.
fn set_off_for_ninth_grain() -> BrowserTab {
  tab = open_bench()
  for _ in 0..8 { tab.press("n") }
  tab.set_reduced_motion(false)
  tab.set_frame_rate(20)
  tab.press("n")
  wait(100ms)
  tab
}

test "pressing D on the way to the next grain is just like pressing it once there" {
  set_time_limit(2m)
  patient = set_off_for_ninth_grain()
  wait(1s)
  patient.press("d")
  expected = view_at_rest(patient)

  hasty = set_off_for_ninth_grain()
  hasty.press("d")
  has_arrived = view_at_rest(hasty) == expected
  expect has_arrived and text_of(hasty, ".degrees") == "1°"
  hasty.press("1")
  expect (hasty.stored(:local, "surveys") else "").contains(`[[116,"ashlarine"]]`)
}

test "pressing A on the way to the evidence for an order is just like pressing it once there" {
  set_time_limit(2m)
  views = [1s, 100ms].map(delay => {
    tab = open_gliding_bench()
    for button in ["History", "Check my order"] { tab.click(button) }
    wait(delay)
    tab.press("a")
    view_at_rest(tab)
  })

  has_arrived = views[1] == views[0]
  expect has_arrived
}

type Journey = next_grain | map_click | wrong_label | evidence | next_grain_zoomed

// Starts from the opening view, and leaves the page partway to a grain.
fn set_off(tab: BrowserTab, journey: Journey) {
  tab.set_reduced_motion(true)
  tab.reload()
  tab.set_reduced_motion(false)
  match journey {
    :next_grain => tab.click("Next grain")
    :next_grain_zoomed => for button in ["Next grain", "Zoom in"] { tab.click(button) }
    :wrong_label => tab.click("Check my labels")
    :evidence => for button in ["History", "Check my order"] { tab.click(button) }
    :map_click => {
      tab.click("Map")
      click_at(tab, css("#map"), Point { x: 340.0, y: 40.0 })
    }
  }

  wait(200ms)
}

type Turn = key | slider | rim | rim_by_touch | quarter | spin

fn turn_by(tab: BrowserTab, way: Turn) {
  match way {
    :key => tab.press("a")
    :slider => tab.type("Stage angle", "7")
    :rim => drag_across(tab, Point { x: 702.0, y: 360.0 }, Point { x: 697.0, y: 420.0 })
    :rim_by_touch => {
      tab.finger_down(eyepiece, 702.0, 360.0)
      tab.finger_move(eyepiece, 697.0, 420.0)
      tab.finger_up()
    }
    :quarter => tab.press("q")
    :spin => tab.click("Keep turning")
  }
}

test "wherever the page is going, it gets there, however she turns the stage" {
  set_time_limit(6m)
  journey = each(Journey.all)
  tab = open_bench(saved: `{"by_slice":[[26,{"labels":[[116,"tarnite"]]}]]}`)
  tab.set_frame_rate(10)
  turn_to(tab, 30)
  start = view_at_rest(tab)
  set_off(tab, journey)
  wait(1s)
  turn_to(tab, 30)
  end = view_at_rest(tab)
  expect end != start

  for way in Turn.all {
    set_off(tab, journey)
    turn_by(tab, way)
    wait(600ms)
    expect text_of(tab, ".degrees") != "0°"
    turn_to(tab, 30)
    expect (way, view_at_rest(tab) == end) == (way, true)
  }
}

type Move = drag | pinch | scroll | arrow | click | poster

test "touching the rock or opening the poster stops the page, and the view stays where it is" {
  set_time_limit(2m)
  tab = open_bench()
  tab.set_frame_rate(10)
  set_off(tab, :next_grain)
  match each(Move.all) {
    :drag => drag_across(tab, Point { x: 300.0, y: 300.0 }, Point { x: 330.0, y: 320.0 })
    :pinch => {
      tab.finger_down(eyepiece, 300.0, 300.0)
      tab.finger_down(eyepiece, 400.0, 300.0, finger: 2)
      tab.finger_move(eyepiece, 420.0, 300.0, finger: 2)
    }
    :scroll => tab.scroll_by(eyepiece, 0.0, 40.0)
    :arrow => tab.press_in(eyepiece, "left")
    :click => {
      click_at(tab, eyepiece, Point { x: 300.0, y: 300.0 })
      wait(100ms)
    }
    :poster => tab.click("Poster")
  }

  left_at = colors_on(tab, eyepiece)
  expect view_at_rest(tab) == left_at
}
