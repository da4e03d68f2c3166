import test_tabs { TestColor, wait }
import ./helpers { Specimen, color_of, open_bench, text_of }

with test_tabs

fn is_molten(color: TestColor) -> Bool { color.r >= 150 and color.g < 112 and color.b < 45 }

test "going back in time melts the later minerals, and leaves the earlier ones as they are" {
  specimen = Specimen()
  early = specimen.hearts[specimen.in_view(:tarnite)[0]]
  late = specimen.hearts[specimen.in_view(:orielite)[0]]
  tab = open_bench()
  (early_color, late_color) = (color_of(tab, early), color_of(tab, late))

  tab.click("History")
  tab.type("Time", "30")
  wait(50ms)
  expect text_of(tab, ".caption") == "Ashlarine is growing. The melt is 30% solid."
  expect color_of(tab, early) == early_color and is_molten(color_of(tab, late))

  // Leaving the tab brings the rock back.
  tab.click("Identify")
  wait(50ms)
  expect color_of(tab, late) == late_color and not is_molten(late_color)
}

test "the replay can be paused, and ends by itself" {
  tab = open_bench()
  tab.set_frame_rate(10)
  tab.click("History")
  tab.click("Watch it grow")
  wait(1s)
  tab.click("Pause")
  paused = text_of(tab, ".caption")
  expect paused.starts_with("Tarnite is growing.")
  wait(1s)
  expect text_of(tab, ".caption") == paused

  tab.type("Time", "96")
  expect text_of(tab, ".caption").starts_with("Vesperine is growing.")
  tab.click("Go on")
  wait(1s)
  expect tab.is_visible("Watch it grow")
}
