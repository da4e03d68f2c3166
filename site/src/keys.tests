import test_tabs { css }
import ./helpers {
  Specimen, is_lamp_dimmed, lamp_button, measure_switch, noted, open_bench, ruled_out, text_of,
}

with test_tabs

test "a grain can be found, tested and labeled by the keys alone" {
  slice = Specimen().slice
  areas = slice.areas()
  largest = slice.rock.grains[areas.find(areas.max() else 0) else 0].mineral
  place = slice.suite.by_name().find(largest) else 0

  tab = open_bench()
  for key in ["n", "q", "d", "d", "a"] { tab.press(key) }
  expect text_of(tab, ".degrees") == "91°"
  expect tab.texts(css(".findings dd"))[..2] == [largest.hue.title, largest.stripes.title]
  tab.press("{place + 1}")
  expect text_of(tab, ".tally") == "{largest.symbol} 1"
  tab.press("escape")
  expect tab.is_visible("Click any grain")
  tab.press("f")
  expect tab.attribute("Plain light", "aria-pressed") == some("true")
}

test "typing a title doesn't work the microscope" {
  tab = open_bench()
  tab.press("n")
  tab.click("Poster")
  for key in ["q", "1"] { tab.press_in("Title", key) }
  tab.click("Close")
  expect text_of(tab, ".degrees") == "0°" and text_of(tab, ".labeled").starts_with("0 of")
}

test "the help lists a key for each of this slice's minerals" {
  tab = open_bench()
  tab.click("How it works")
  expect tab.is_visible("Label it Ashlarine") and tab.is_visible("Label it Vesperine")
}

test "holding a number key labels the grain once" {
  tab = open_bench()
  tab.press("n")
  tab.key_down("1")
  tab.key_repeat("1")
  tab.key_up("1")
  expect text_of(tab, ".tally") == "As 1"
}

test "a grain can be measured by the keys alone" {
  tab = open_bench()
  tab.press("n")
  tab.press_in(measure_switch, "space")

  // Tab goes through the colors and then the stripes. Each row's Erase is passed over while it's
  // blank.
  for key in ["tab", "tab", "enter"] { tab.press(key) }
  for _ in 0..6 { tab.press("tab") }
  tab.press("space")
  for _ in 0..18 { tab.press("d") }
  tab.press("m")
  expect noted(tab) == "Gold | No stripes | 36°" and ruled_out(tab).contains("Honeyspar by angle")

  for _ in 0..5 { tab.press("tab") }
  expect tab.is_focused("Erase the angle")
  for key in ["enter", "d"] { tab.press(key) }
  expect noted(tab) == "Gold | No stripes | None"
  tab.press_in("Mark it dark", "enter")
  expect noted(tab) == "Gold | No stripes | 37°"
}

test "the help explains measuring, and lists its key" {
  tab = open_bench()
  tab.click("How it works")
  expect text_of(tab, ".help strong").contains(measure_switch)
  expect tab.is_visible("Mark it dark, if you're measuring")
}

test "the lamp works from its button by the keys, and holding L dims it once" {
  tab = open_bench()
  tab.focus("Crossed filters")
  for key in ["tab", "enter"] { tab.press(key) }
  expect tab.is_focused(lamp_button) and is_lamp_dimmed(tab)
  tab.press("space")
  expect not is_lamp_dimmed(tab)

  tab.key_down("l")
  tab.key_repeat("l")
  tab.key_up("l")
  expect is_lamp_dimmed(tab)
}

test "the help explains the lamp, and lists its key" {
  tab = open_bench()
  tab.click("How it works")
  expect text_of(tab, ".help strong").contains("Dim the lamp")
  expect tab.is_visible("Dim the lamp, or bring it back")
}
