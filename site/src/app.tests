import test_tabs { BoundingBox, css, wait }
import ./helpers { eyepiece, open_bench, text_of }

with test_tabs

test "every tab fits a phone" {
  tab = open_bench()
  tab.resize(360, 740)
  for name in ["Identify", "Map", "History", "Poster"] {
    tab.click(name)
    expect not tab.overflows_horizontally(css("html"))
  }

  poster = tab.bounding_box(css("#poster"))
  expect poster.x >= 0.0 and poster.x + poster.width <= 360.0
}

test "random use breaks nothing" {
  set_time_limit(3m)
  tab = open_bench()
  tab.set_frame_rate(4)
  tab.run_random_steps(60)
}

test "on a phone the view stays in sight while the replay is started" {
  tab = open_bench()
  tab.resize(360, 740)
  tab.click("History")
  tab.click("Watch it grow")
  expect tab.bounding_box(css("#eyepiece")).y >= 0.0
}

test "every canvas on the bench has a pixel for each of the screen's, whatever the window does" {
  tab = open_bench()
  tab.click("Map")
  expect tab.count(css("canvas")) == 2
  for (width, height, ratio) in [
    (360, 740, 2.0), (740, 360, 2.0), (820, 900, 1.0), (1500, 900, 1.0),
  ] {
    tab.resize(width, height, pixel_ratio: ratio)
    wait(100ms)
    for canvas in [css("#eyepiece"), css("#map")] {
      pixels = tab.attribute(canvas, "width")?.to_float() else panic("it was never painted")
      expect pixels.is_near(tab.bounding_box(canvas).width * ratio, 1.0)
    }
  }
}

fn is_in_sight(box: BoundingBox, width: Int, height: Int) -> Bool {
  box.x >= 0.0
    and box.x + box.width <= F64(width)
    and box.y >= 0.0
    and box.y + box.height <= F64(height)
}

test "on a phone held sideways the view is large, and stays in sight while a grain is named" {
  (width, height, least) = each((800, 390, 293.0), (667, 375, 282.0))
  tab = open_bench()
  tab.resize(width, height)
  expect tab.bounding_box(eyepiece).width >= least
  for button in ["Next grain", "Give it a quarter turn", "Vesperine"] {
    tab.click(button)
    expect is_in_sight(tab.bounding_box(eyepiece), width, height)
    expect not tab.overflows_horizontally(css("html"))
  }

  expect text_of(tab, ".tally") == "Vs 1"
}

test "an upright phone has the view above the panel, and a desktop has it beside" {
  tab = open_bench()
  (view, panel) = (tab.bounding_box(eyepiece), tab.bounding_box(css(".panel")))
  expect (view.x.round(), view.width.round(), panel.x, panel.width) == (76.0, 720.0, 872.0, 408.0)

  tab.resize(390, 800)
  (phone_view, phone_panel) = (tab.bounding_box(eyepiece), tab.bounding_box(css(".panel")))
  expect (phone_view.width.round(), phone_panel.x, phone_panel.width) == (372.0, 0.0, 390.0)
  expect phone_panel.y > phone_view.y + phone_view.height
}

test "on any phone held sideways, every control can be reached beside a large view" {
  set_time_limit(3m)
  (width, height) = each((568, 320), (667, 375), (800, 390), (932, 430))
  tab = open_bench()
  tab.resize(width, height)
  tab.press("n")
  tab.press("1")
  for (name, controls) in [
    ("Identify", ["New slice", "Plain light", "Stage angle", "Show my labels", "Check my labels"]),
    ("Map", ["How it works", "Keep turning", "Zoom out", "Poster", "Clear my labels"]),
    ("History", ["Move Ashlarine", "Move Vesperine", "Check my order", "Watch it grow", "Time"]),
  ] {
    tab.click(name)
    expect not tab.overflows_horizontally(css("html, .controls, .panel, .panel-body > *"))
    for control in controls {
      tab.hover(control)
      (view, box) = (tab.bounding_box(eyepiece), tab.bounding_box(control))
      expect view.height >= 0.75 * F64(height) and is_in_sight(view, width, height)
      expect box.x >= view.x + view.width and is_in_sight(box, width, height)
    }
  }

  tab.click("Zoom out")
  tab.click("Poster")
  for control in ["Keep my exact view", "Your name", "Download", "Close"] {
    tab.hover(control)
    expect is_in_sight(tab.bounding_box(control), width, height)
  }
}
