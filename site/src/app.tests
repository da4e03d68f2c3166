import test_tabs { BoundingBox, css, wait }
import ./helpers {
  brightness, downloaded, eyepiece, is_lamp_dimmed, lamp_button, measure_switch, move_to_top, noted,
  open_bench, open_gliding_bench, open_measuring, open_touch_screen, ruled_out, text_of,
}
import ./rock/grid { Point }

with test_tabs

// The stage is spinning when the page opens, as it is for a newcomer.
test "the example in README.md goes from a first grain to a map and a poster" {
  set_time_limit(3m)
  tab = open_gliding_bench()
  tab.set_frame_rate(4)
  tab.reload()
  for (presses, degrees) in [(1, 36), (5, 38), (1, 37)] {
    for _ in 0..presses { tab.press("n") }
    tab.press("q")
    wait(6s)
    expect text_of(tab, ".findings dd") == "Gold | No stripes | {degrees}°"
    tab.press("4")
  }

  tab.click("Check my labels")
  expect text_of(tab, ".verdict p") == "All 3 labels are right."
  for button in ["Label 11 more like them", "Map"] { tab.click(button) }
  expect text_of(tab, ".shares tbody :is(td, th)").contains("Orielite | 14 | 19.1%")

  tab.click("History")
  for name in ["Fernspar", "Tarnite"] { move_to_top(tab, name) }
  tab.click("Check my order")
  expect text_of(tab, ".ruling") == "That's the order in which they grew."
  for button in ["Watch it grow", "Poster"] { tab.click(button) }
  tab.type("Title", "Ore")
  tab.type("Your name", "Mary")
  expect tab.attribute(css("#poster"), "aria-label")
      ?.starts_with("Ore. 14 of 146 grains labeled by Mary. In order of growth")
    == true
  expect downloaded(tab).name == "slice-of-stone-26.jpg"
}

test "every tab fits a phone" {
  tab = open_bench()
  tab.resize(360, 740)
  for name in ["Identify", "Map", "History", "Poster"] {
    tab.click(name)
    expect not tab.overflows_horizontally(css("html"))
  }

  poster = tab.bounding_box(css("#poster"))
  expect poster.x >= 0.0 and poster.x + poster.width <= 360.0
}

test "random use breaks nothing" {
  set_time_limit(3m)
  tab = open_bench()
  tab.set_frame_rate(4)
  tab.run_random_steps(60)
}

test "on a phone the view stays in sight while the replay is started" {
  tab = open_bench()
  tab.resize(360, 740)
  tab.click("History")
  tab.click("Watch it grow")
  expect tab.bounding_box(css("#eyepiece")).y >= 0.0
}

test "every canvas on the bench has a pixel for each of the screen's, whatever the window does" {
  tab = open_bench()
  tab.click("Map")
  expect tab.count(css("canvas")) == 2
  for (width, height, ratio) in [
    (360, 740, 2.0), (740, 360, 2.0), (820, 900, 1.0), (1500, 900, 1.0),
  ] {
    tab.resize(width, height, pixel_ratio: ratio)
    wait(100ms)
    for canvas in [css("#eyepiece"), css("#map")] {
      pixels = tab.attribute(canvas, "width")?.to_float() else panic("it was never painted")
      expect pixels.is_near(tab.bounding_box(canvas).width * ratio, 1.0)
    }
  }
}

fn is_in_sight(box: BoundingBox, width: Int, height: Int) -> Bool {
  box.x >= 0.0
    and box.x + box.width <= F64(width)
    and box.y >= 0.0
    and box.y + box.height <= F64(height)
}

test "on a phone held sideways the view is large, and stays in sight while a grain is named" {
  (width, height, least) = each((800, 390, 293.0), (667, 375, 282.0))
  tab = open_bench()
  tab.resize(width, height)
  expect tab.bounding_box(eyepiece).width >= least
  for button in ["Next grain", "Give it a quarter turn", "Vesperine"] {
    tab.click(button)
    expect is_in_sight(tab.bounding_box(eyepiece), width, height)
    expect not tab.overflows_horizontally(css("html"))
  }

  expect text_of(tab, ".tally") == "Vs 1"
}

test "an upright phone has the view above the panel, and a desktop has it beside" {
  tab = open_bench()
  (view, panel) = (tab.bounding_box(eyepiece), tab.bounding_box(css(".panel")))
  expect (view.x.round(), view.width.round(), panel.x, panel.width) == (76.0, 720.0, 872.0, 408.0)

  tab.resize(390, 800)
  (phone_view, phone_panel) = (tab.bounding_box(eyepiece), tab.bounding_box(css(".panel")))
  expect (phone_view.width.round(), phone_panel.x, phone_panel.width) == (372.0, 0.0, 390.0)
  expect phone_panel.y > phone_view.y + phone_view.height
}

test "on any phone held sideways, every control can be reached beside a large view" {
  set_time_limit(3m)
  (width, height) = each((568, 320), (667, 375), (800, 390), (932, 430))
  tab = open_bench()
  tab.resize(width, height)
  tab.press("n")
  tab.press("1")
  for (name, controls) in [
    ("Identify", ["New slice", "Plain light", "Stage angle", "Show my labels", "Check my labels"]),
    ("Map", ["How it works", "Keep turning", "Zoom out", "Poster", "Clear my labels"]),
    ("History", ["Move Ashlarine", "Move Vesperine", "Check my order", "Watch it grow", "Time"]),
  ] {
    tab.click(name)
    expect not tab.overflows_horizontally(css("html, .controls, .panel, .panel-body > *"))
    for control in controls {
      tab.hover(control)
      (view, box) = (tab.bounding_box(eyepiece), tab.bounding_box(control))
      expect view.height >= 0.75 * F64(height) and is_in_sight(view, width, height)
      expect box.x >= view.x + view.width and is_in_sight(box, width, height)
    }
  }

  tab.click("Zoom out")
  tab.click("Poster")
  for control in ["Keep my exact view", "Your name", "Download", "Close"] {
    tab.hover(control)
    expect is_in_sight(tab.bounding_box(control), width, height)
  }
}

test "on a phone held either way a grain is measured by touch, with the whole view in sight" {
  set_time_limit(3m)
  (width, height) = each((390, 800), (667, 375), (568, 320))
  tab = open_touch_screen(width, height)
  for control in [
    measure_switch, "Next grain", "Give it a quarter turn", "Gold", "No stripes", "Mark it dark",
    "Plain light", "Cross the filters to test it", "Orielite", "Check my labels", "Erase the angle",
  ] {
    // A finger takes the rim back from 90 degrees to 18.
    if control == "Mark it dark" {
      half = tab.bounding_box(eyepiece).width / 2.0
      [from, to] = [0.0, -72.0].map(
        degrees => Point { x: half, y: half } + Point.toward(degrees.to_radians()) * (0.95 * half)
      ) else panic("there are two")
      tab.finger_down(eyepiece, from.x, from.y)
      tab.finger_move(eyepiece, to.x, to.y)
      tab.finger_up()
      expect text_of(tab, ".degrees") == "18°"
    } else if control == "Erase the angle" {
      expect noted(tab) == "Gold | No stripes | 36°" and tab.count(css(".dimmed")) == 5
      expect ruled_out(tab).contains("Honeyspar by angle")
        and text_of(tab, ".verdict p").starts_with("Your label is right.")
    }

    // With no time to scroll, a tap on the same spot as the last would be half of a double tap.
    wait(1s)
    tab.tap(control)
    expect is_in_sight(tab.bounding_box(eyepiece), width, height)
    expect not tab.overflows_horizontally(css("html, .panel, .panel-body > *, .note, .species"))
  }
}

test "random use breaks nothing while she's measuring" {
  set_time_limit(3m)
  tab = open_measuring()
  tab.press("n")
  tab.set_frame_rate(4)
  tab.run_random_steps(60)
}

test "on a phone held either way the lamp is dimmed by touch, and the view stays large" {
  (width, height, least) = each((390, 800, 372.0), (667, 375, 297.0))
  tab = open_touch_screen(width, height)
  for button in ["Plain light", lamp_button] { tab.tap(button) }
  wait(50ms)
  view = tab.bounding_box(eyepiece)
  expect is_lamp_dimmed(tab) and 70 < brightness(tab.color_at(eyepiece, 120.0, 120.0)) <= 140
  expect view.width.round() >= least and is_in_sight(view, width, height)
  expect not tab.overflows_horizontally(css("html, .controls"))
}

// This is about the narrowest window in which they have to fit.
test "in a small desktop window the controls keep to one row, which leaves the view its height" {
  tab = open_bench()
  tab.resize(1040, 600)
  expect tab.bounding_box(css(".controls")).height < 40.0
}
