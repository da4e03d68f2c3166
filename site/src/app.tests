import test_tabs { css, wait }
import ./helpers { open_bench }

with test_tabs

test "every tab fits a phone" {
  tab = open_bench()
  tab.resize(360, 740)
  for name in ["Identify", "Map", "History", "Poster"] {
    tab.click(name)
    expect not tab.overflows_horizontally(css("html"))
  }

  poster = tab.bounding_box(css("#poster"))
  expect poster.x >= 0.0 and poster.x + poster.width <= 360.0
}

test "random use breaks nothing" {
  set_time_limit(3m)
  tab = open_bench()
  tab.set_frame_rate(4)
  tab.run_random_steps(60)
}

test "on a phone the view stays in sight while the replay is started" {
  tab = open_bench()
  tab.resize(360, 740)
  tab.click("History")
  tab.click("Watch it grow")
  expect tab.bounding_box(css("#eyepiece")).y >= 0.0
}

test "every canvas on the bench has a pixel for each of the screen's, whatever the window does" {
  tab = open_bench()
  tab.click("Map")
  expect tab.count(css("canvas")) == 2
  for (width, height, ratio) in [
    (360, 740, 2.0), (740, 360, 2.0), (820, 900, 1.0), (1500, 900, 1.0),
  ] {
    tab.resize(width, height, pixel_ratio: ratio)
    wait(100ms)
    for canvas in [css("#eyepiece"), css("#map")] {
      pixels = tab.attribute(canvas, "width")?.to_float() else panic("it was never painted")
      expect pixels.is_near(tab.bounding_box(canvas).width * ratio, 1.0)
    }
  }
}
