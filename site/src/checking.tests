import test_tabs { BrowserTab, css }
import ./helpers {
  Specimen, go_to, label, mark_at, measure_switch, noted, open_bench, open_measuring, text_of,
}
import ./study/work { Surveys }

with test_tabs

const what_filling_needs = "Name 3 grains of a mineral, each with its color, stripes and angle noted, and the rest can be filled in."

fn verdict_of(tab: BrowserTab) -> Text {
  tab.click("Check my labels")
  text_of(tab, ".verdict > *")
}

test "a label that only the stripes rule out is told so" {
  specimen = Specimen(number: 4)
  tab = open_bench(address: "/?slice=4")
  label(tab, specimen, specimen.in_view(:jaystone)[0], :tarnite)
  tab.click("Check my labels")
  expect text_of(tab, ".verdict p")
    == "1 label is wrong. This grain has fine stripes, but Tarnite has no stripes."
}

test "a check goes to the wrong label and says why, until it's mended" {
  specimen = Specimen()
  gold = specimen.in_view(:orielite)[0]
  degrees = (3550 + specimen.slice.rock.grains[gold].skew) / 100
  tab = open_bench()
  label(tab, specimen, gold, :honeyspar)
  label(tab, specimen, specimen.in_view(:tarnite)[0], :tarnite)
  tab.click("Check my labels")
  expect text_of(tab, ".verdict p")
    == "1 label is wrong. This grain goes dark at {degrees}°, but Honeyspar does at about 0°."

  tab.click("Tarnite")
  expect tab.count(css(".verdict p")) == 0
  tab.click("Check my labels")
  expect text_of(tab, ".verdict p") == "1 label is wrong. This grain is gold, but Tarnite is blue."
  tab.click("Orielite")
  tab.click("Check my labels")
  expect text_of(tab, ".verdict p").starts_with("All 2 labels are right. Name 3 grains")
}

test "three right labels of each mineral lead to a finished map" {
  set_time_limit(2m)
  specimen = Specimen()
  tab = open_bench()
  for mineral in specimen.slice.suite.minerals {
    for id in specimen.in_view(mineral)[..3] { label(tab, specimen, id, mineral) }
  }

  tab.click("Check my labels")
  tab.click("Label 128 more like them")
  expect text_of(tab, ".verdict p") == "Every grain has its right name. Your map is finished."
  expect text_of(tab, ".labeled") == "146 of 146 grains labeled" and tab.is_disabled("Next grain")
}

fn saved_on_first_slice(labels: Str) -> Text { `{"by_slice":[[26,{"labels":[` + labels + `]}]]}` }

test "filling in spares a label from another tab that this one hasn't heard of yet" {
  learned = `[0,"tarnite"],[1,"tarnite"],[2,"tarnite"]`
  tab = open_bench()
  tab.store(:local, "surveys", saved_on_first_slice(learned))
  tab.click("Check my labels")
  tab.store(:local, "surveys", saved_on_first_slice(learned + `,[3,"fernspar"]`), is_heard: false)
  tab.click("Label 27 more like them")
  expect text_of(tab, ".tally") == "Fn 1 | Tr 29"
}

test "notes are checked even with no labels, and an angle may be 3 degrees off" {
  tab = open_measuring()
  tab.click("Next grain")
  expect tab.is_disabled("Check my labels")
  for button in ["Gold", "No stripes"] { tab.click(button) }
  mark_at(tab, 21)
  expect verdict_of(tab) == "Your notes are right. {what_filling_needs}"

  mark_at(tab, 22)
  tab.press("escape")
  expect verdict_of(tab) == "1 note is wrong. Test this grain's angle again."
  expect noted(tab) == "Gold | No stripes | 40°"
  tab.click("Coral")
  expect verdict_of(tab) == "2 notes are wrong. Test this grain's color and angle again."
  tab.click("Two halves")
  expect verdict_of(tab) == "3 notes are wrong. Test this grain's color, stripes and angle again."

  // On a grain with nothing wrong, it only counts.
  tab.click("Next grain")
  expect text_of(tab, ".verdict p") == "3 notes are wrong."
  tab.click(measure_switch)
  expect tab.is_disabled("Check my labels")
}

test "wrong labels and wrong notes are counted apart, and no answer is given away" {
  tab = open_measuring()
  go_to(tab, Specimen(), 124)
  mark_at(tab, each(49, 25))
  expect verdict_of(tab).starts_with("Your notes are right.")
  for button in ["Blue", "Two halves", "Tarnite"] { tab.click(button) }
  expect verdict_of(tab) == "1 label is wrong. 1 note is wrong. Test this grain's color again."
  tab.click("Violet")
  expect verdict_of(tab) == "1 label is wrong. Test this grain's color again."

  // With the switch off the notes aren't looked at, and the answer is given.
  for button in ["Blue", measure_switch] { tab.click(button) }
  expect verdict_of(tab) == "1 label is wrong. This grain is violet, but Tarnite is blue."
}

test "the verdict goes when a label, a note or the switch changes, and doesn't come back" {
  tab = open_measuring()
  for button in ["Next grain", "Gold", "Orielite"] { tab.click(button) }
  for button in ["Orielite", "Gold", "No stripes", measure_switch] {
    expect verdict_of(tab).starts_with("Your label is right. So are your notes.")
    for _ in 0..2 {
      tab.click(button)
      expect tab.count(css(".verdict p")) == 0
    }
  }
}

test "filling in is earned by measuring, and adds no notes" {
  set_time_limit(2m)
  (specimen, grains) = (Specimen(), [(110, 18, 36), (107, 79, 38), (108, 53, 37)])
  tab = open_measuring()
  for (id, _, _) in grains {
    go_to(tab, specimen, id)
    tab.click("Orielite")
  }

  expect verdict_of(tab) == "All 3 labels are right. {what_filling_needs}"
  tab.click(measure_switch)
  expect verdict_of(tab) == "All 3 labels are right. | Label 11 more like them"
  tab.click(measure_switch)
  for (id, stage, degrees) in grains {
    go_to(tab, specimen, id)
    for button in ["Gold", "No stripes"] { tab.click(button) }
    mark_at(tab, stage)
    expect noted(tab) == "Gold | No stripes | {degrees}°"
  }

  go_to(tab, specimen, 96)
  tab.click("Green")
  expect verdict_of(tab) == "1 note is wrong. Test this grain's color again."
  tab.click("Erase the color")
  expect verdict_of(tab) == "All 3 labels are right. So are your notes. | Label 11 more like them"

  tab.click("Label 11 more like them")
  expect text_of(tab, ".tally") == "Or 14"
    and text_of(tab, ".verdict p").starts_with("All 14 labels")
  saved = Surveys.from_saved(tab.stored(:local, "surveys") else "")
  expect saved.by_slice[26].notes.keys().sorted() == [107, 108, 110]
}

test "a map isn't called finished while a note is wrong" {
  specimen = Specimen()
  tab = open_measuring(saved: specimen.all_labeled())
  go_to(tab, specimen, 110)
  tab.click("Green")
  expect verdict_of(tab) == "1 note is wrong. Test this grain's color again."
  tab.click("Gold")
  expect verdict_of(tab) == "Every grain has its right name. Your map is finished."
}

test "undoing a change to a label brings the verdict back, but only with the switch off" {
  is_measuring = each(false, true)
  tab = if is_measuring { open_measuring() } else { open_bench() }
  for key in ["n", "4"] { tab.press(key) }
  needs = if is_measuring {
    what_filling_needs
  } else {
    "Name 3 grains of a mineral, and the rest can be filled in."
  }

  verdict = verdict_of(tab)
  expect verdict == "Your label is right. {needs}"
  tab.press("4")
  expect text_of(tab, ".verdict > *") == ""
  tab.press("4")
  expect text_of(tab, ".verdict > *") == if is_measuring { "" } else { verdict }
}

test "a verdict from with the switch off doesn't come back once it has been on" {
  tab = open_bench()
  for key in ["n", "4"] { tab.press(key) }
  expect verdict_of(tab).starts_with("Your label is right.")
  for _ in 0..2 { tab.click(measure_switch) }
  expect text_of(tab, ".verdict > *") == ""
}

test "a check goes to the first wrong label that she made, or the lowest grain if she's measuring" {
  tab = open_bench()
  for key in ["n", "n", "5", "escape", "n", "1"] { tab.press(key) }
  expect (tab.stored(:local, "surveys") else "").contains(`[[124,"tarnite"],[110,"ashlarine"]]`)
  expect verdict_of(tab) == "2 labels are wrong. This grain is violet, but Tarnite is blue."
  expect text_of(tab, ".species[aria-pressed=true] strong") == "Tarnite"
  tab.click(measure_switch)
  expect verdict_of(tab) == "2 labels are wrong. Test this grain's color again."
  expect text_of(tab, ".species[aria-pressed=true] strong") == "Ashlarine"
}

test "with the switch off, nothing is offered until the wrong label is mended" {
  (tab, specimen) = (open_bench(), Specimen())
  for (id, name) in [(110, "Orielite"), (107, "Orielite"), (108, "Orielite"), (96, "Tarnite")] {
    go_to(tab, specimen, id)
    tab.click(name)
  }

  expect verdict_of(tab) == "1 label is wrong. This grain is gold, but Tarnite is blue."
  tab.press("3")
  expect verdict_of(tab) == "All 4 labels are right. | Label 11 more like them"
}
