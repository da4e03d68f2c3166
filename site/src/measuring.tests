import test_tabs { css }
import ./helpers {
  Specimen, go_to, mark_at, measure_switch, note_first_grain, noted, open_bench, open_measuring,
  open_slice, text_of, turn_to,
}

with test_tabs

test "with the switch on the notebook has her notes, and no findings or curve" {
  tab = open_bench()
  expect not tab.is_checked(measure_switch)
  for button in [measure_switch, "Next grain", "Give it a quarter turn"] { tab.click(button) }
  expect text_of(tab, ".degrees") == "90°" and tab.is_visible("Right now its lines lean 18°.")
  expect tab.count(css(".findings, .light-curve")) == 0 and noted(tab) == "None"
  expect text_of(tab, ".choice")
    == "Silver | Gold | Violet | Blue | Coral | Magenta | Green | "
      + "No stripes | Two halves | Fine stripes | Tartan stripes"

  for button in ["Gold", "No stripes"] { tab.click(button) }
  turn_to(tab, 18)
  tab.press("m")
  expect noted(tab) == "Gold | No stripes | 36°" and text_of(tab, ".labeled").starts_with("0 of")

  // With it off the findings are back, M does nothing, and her notes are kept.
  tab.click(measure_switch)
  expect text_of(tab, ".findings dd") == "Gold | No stripes | 36°"
  expect tab.count(css(".light-curve")) == 1 and tab.count(css(".choice")) == 0
  turn_to(tab, 5)
  tab.press("m")
  tab.click(measure_switch)
  expect noted(tab) == "Gold | No stripes | 36°"
}

test "a mark takes the protractor's number, dark or not, but never in plain light" {
  tab = open_measuring()
  tab.press("m")
  expect tab.is_visible("Click a grain first, and then mark it dark.")
  tab.click("Next grain")
  mark_at(tab, 60)
  expect noted(tab) == "12°" and tab.is_visible("Right now its lines lean 12°.")

  tab.click("Plain light")
  turn_to(tab, 18)
  tab.press("m")
  expect noted(tab) == "12°" and tab.is_disabled("Mark it dark")
}

test "each note can be made in any order, changed and erased" {
  tab = open_measuring()
  tab.click("Next grain")
  mark_at(tab, 0)
  for button in ["Tartan stripes", "Coral"] { tab.click(button) }
  expect noted(tab) == "Coral | Tartan stripes | 18°"
  for button in ["Blue", "Two halves"] { tab.click(button) }
  mark_at(tab, 1)
  expect noted(tab) == "Blue | Two halves | 19°"

  tab.click(each("Blue", "Erase the color"))
  expect noted(tab) == "Two halves | 19°"
  tab.click("Erase the angle")
  expect noted(tab) == "Two halves | None"
  tab.click(each("Two halves", "Erase the stripes"))
  expect noted(tab) == "None"

  // Nothing is left to list in the drawer.
  tab.click(css(".specimen"))
  expect tab.count(css("dialog .row button")) == 0
}

test "notes stay with their grain and slice, through a reload and whatever happens to labels" {
  tab = open_measuring()
  note_first_grain(tab)
  tab.click("Next grain")
  expect noted(tab) == "None"
  open_slice(tab, 2)
  go_to(tab, Specimen(number: 2), 110)
  expect tab.is_checked(measure_switch) and noted(tab) == "None"

  open_slice(tab, 26)
  tab.reload()
  tab.click("Next grain")
  expect tab.is_checked(measure_switch) and noted(tab) == "Gold | No stripes | 36°"
  for button in ["Tarnite", "Orielite", "Map", "Clear my labels", "Clear", "Identify"] {
    tab.click(button)
  }

  expect text_of(tab, ".labeled").starts_with("0 of") and noted(tab) == "Gold | No stripes | 36°"
}
