import test_tabs { BrowserTab, css }
import ./helpers { Specimen, go_to, mark_at, measure_switch, noted, open_measuring, text_of }
import ./study/work { Surveys }

with test_tabs

const what_filling_needs = "Name 3 grains of a mineral, each with its color, stripes and angle noted, and the rest can be filled in."

fn verdict_of(tab: BrowserTab) -> Text {
  tab.click("Check my labels")
  text_of(tab, ".verdict > *")
}

test "notes are checked even with no labels, and an angle may be 3 degrees off" {
  tab = open_measuring()
  tab.click("Next grain")
  expect tab.is_disabled("Check my labels")
  for button in ["Gold", "No stripes"] { tab.click(button) }
  mark_at(tab, 21)
  expect verdict_of(tab) == "Your notes are right. {what_filling_needs}"

  mark_at(tab, 22)
  tab.press("escape")
  expect verdict_of(tab) == "1 note is wrong. Test this grain's angle again."
  expect noted(tab) == "Gold | No stripes | 40°"
  tab.click("Coral")
  expect verdict_of(tab) == "2 notes are wrong. Test this grain's color and angle again."
  tab.click("Two halves")
  expect verdict_of(tab) == "3 notes are wrong. Test this grain's color, stripes and angle again."

  // On a grain with nothing wrong, it only counts.
  tab.click("Next grain")
  expect text_of(tab, ".verdict p") == "3 notes are wrong."
  tab.click(measure_switch)
  expect tab.is_disabled("Check my labels")
}

test "wrong labels and wrong notes are counted apart, and no answer is given away" {
  tab = open_measuring()
  go_to(tab, Specimen(), 124)
  mark_at(tab, each(49, 25))
  expect verdict_of(tab).starts_with("Your notes are right.")
  for button in ["Blue", "Two halves", "Tarnite"] { tab.click(button) }
  expect verdict_of(tab) == "1 label is wrong. 1 note is wrong. Test this grain's color again."
  tab.click("Violet")
  expect verdict_of(tab) == "1 label is wrong. Test this grain's color again."

  // With the switch off the notes aren't looked at, and the answer is given as it always was.
  for button in ["Blue", measure_switch] { tab.click(button) }
  expect verdict_of(tab) == "1 label is wrong. This grain is violet, but Tarnite is blue."
}

test "the verdict goes when a label, a note or the switch changes, and doesn't come back" {
  tab = open_measuring()
  for button in ["Next grain", "Gold", "Orielite"] { tab.click(button) }
  for button in ["Orielite", "Gold", "No stripes", measure_switch] {
    expect verdict_of(tab).starts_with("Your label is right. So are your notes.")
    for _ in 0..2 {
      tab.click(button)
      expect tab.count(css(".verdict p")) == 0
    }
  }
}

test "filling in is earned by measuring, and adds no notes" {
  set_time_limit(2m)
  (specimen, grains) = (Specimen(), [(110, 18, 36), (107, 79, 38), (108, 53, 37)])
  tab = open_measuring()
  for (id, _, _) in grains {
    go_to(tab, specimen, id)
    tab.click("Orielite")
  }

  expect verdict_of(tab) == "All 3 labels are right. {what_filling_needs}"
  tab.click(measure_switch)
  expect verdict_of(tab) == "All 3 labels are right. | Label 11 more like them"
  tab.click(measure_switch)
  for (id, stage, degrees) in grains {
    go_to(tab, specimen, id)
    for button in ["Gold", "No stripes"] { tab.click(button) }
    mark_at(tab, stage)
    expect noted(tab) == "Gold | No stripes | {degrees}°"
  }

  go_to(tab, specimen, 96)
  tab.click("Green")
  expect verdict_of(tab) == "1 note is wrong. Test this grain's color again."
  tab.click("Erase the color")
  expect verdict_of(tab) == "All 3 labels are right. So are your notes. | Label 11 more like them"

  tab.click("Label 11 more like them")
  expect text_of(tab, ".tally") == "Or 14"
    and text_of(tab, ".verdict p").starts_with("All 14 labels")
  saved = Surveys.from_saved(tab.stored(:local, "surveys") else "")
  expect saved.by_slice[26].notes.keys().sorted() == [107, 108, 110]
}

test "a map isn't called finished while a note is wrong" {
  specimen = Specimen()
  tab = open_measuring(saved: specimen.all_labeled())
  go_to(tab, specimen, 110)
  tab.click("Green")
  expect verdict_of(tab) == "1 note is wrong. Test this grain's color again."
  tab.click("Gold")
  expect verdict_of(tab) == "Every grain has its right name. Your map is finished."
}
