import test_tabs { css, wait }
import ./helpers { open_bench }

with test_tabs

test "every tab fits a phone" {
  tab = open_bench()
  tab.resize(360, 740)
  for name in ["Identify", "Map", "History", "Poster"] {
    tab.click(name)
    expect not tab.overflows_horizontally(css("html"))
  }

  poster = tab.bounding_box(css("#poster"))
  expect poster.x >= 0.0 and poster.x + poster.width <= 360.0
}

test "random use breaks nothing" {
  set_time_limit(3m)
  tab = open_bench()
  tab.set_frame_rate(4)
  tab.run_random_steps(60)
}

test "on a phone the view stays in sight while the replay is started" {
  tab = open_bench()
  tab.resize(360, 740)
  tab.click("History")
  tab.click("Watch it grow")
  expect tab.bounding_box(css("#eyepiece")).y >= 0.0
}
