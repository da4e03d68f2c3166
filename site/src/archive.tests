// Opening saved work, whether it's sound or damaged.
import test_tabs { css, wait }
import ./helpers {
  click_at, eyepiece, measure_switch, note_first_grain, noted, open_bench, open_measuring, pixel_of,
  saved_earlier, text_of,
}
import ./rock/grid { Point }

with test_tabs

const damage_notice = "Some of your saved work couldn't be read."

// The places are written out, since a slice that the test grew would change along with the page's.
test "work that was saved earlier is still on the same grains, and still right" {
  tab = open_bench(address: "/?slice=2", saved: saved_earlier)
  for (x, y, name) in [
    (187.0, 107.0, "Damaskite"), (385.0, 275.0, "Tarnite"), (397.0, 335.0, "Kindlespar"),
  ] {
    click_at(tab, eyepiece, pixel_of(tab, Point { x, y }))
    expect text_of(tab, ".species[aria-pressed=true] strong") == name
  }

  tab.click("Check my labels")
  expect text_of(tab, ".verdict p").starts_with("All 3 labels are right.")
  tab.click("History")
  tab.click("Check my order")
  expect text_of(tab, ".ruling") == "That's the order in which they grew."
  tab.click("Poster")
  expect tab.value("Title") == "Harbor Wall" and tab.value("Your name") == "Mary Anning"
}

test "saved work that has no field for notes opens whole, with the switch off and no notice" {
  tab = open_bench(
    saved: `{"by_slice":[[26,{"labels":[[110,"orielite"]],"order":[],"title":"Ore"}]],"author":"Mary"}`
  )
  expect not tab.is_checked(measure_switch) and not tab.screen().contains(damage_notice)
  expect text_of(tab, ".tally") == "Or 1"
  tab.click("Poster")
  expect tab.value("Title") == "Ore" and tab.value("Your name") == "Mary"
}

const saved_with_quartz =
  `{"by_slice":[[2,{"labels":[[7,"damaskite"],[22,"tarnite"],[112,"kindlespar"]],`
    + `"title":"Harbor Wall"}],[26,{"labels":[[0,"quartz"]]}]],"author":"Mary Anning"}`

test "an unknown mineral on one slice leaves the work on another, and its text is kept" {
  tab = open_bench(address: "/?slice=2", saved: saved_with_quartz)
  expect text_of(tab, ".labeled") == "3 of 182 grains labeled"
  expect tab.screen().contains(damage_notice)
  tab.click("Poster")
  expect tab.value("Title") == "Harbor Wall" and tab.value("Your name") == "Mary Anning"
  tab.click("Close")

  for button in ["Next grain", "Tarnite"] { tab.click(button) }
  tab.reload()
  expect text_of(tab, ".labeled") == "4 of 182 grains labeled"
  expect tab.stored(:local, "surveys.unread") == saved_with_quartz
}

test "notes still open beside a damaged entry, with the usual notice" {
  tab = open_measuring()
  note_first_grain(tab)
  damaged = each(`[2,{"labels":[[7,"quartz"]]}],`, `[2,{"notes":[[7,{"hue":"gold]]}],`)
  sound = tab.stored(:local, "surveys") else panic("nothing was saved")
  tab.store(
    :local,
    "surveys",
    sound.replace(`"by_slice":[`, `"by_slice":[` + damaged),
    is_heard: false,
  )
  tab.reload()
  expect tab.screen().contains(damage_notice)
  tab.press("n")
  expect noted(tab) == "Gold | No stripes | 36°"
}

test "if nothing can be read, the slice opens blank and the page says so" {
  tab = open_bench(saved: `{"by_sl`)
  expect text_of(tab, ".labeled") == "0 of 146 grains labeled"
  expect tab.screen().contains(damage_notice)

  // The notice stays until it's dismissed, so it mustn't cover the count or the buttons.
  wait(1m)
  notice = tab.bounding_box(css("[data-kind=warning]"))
  expect notice.y + notice.height < tab.bounding_box(css(".progress")).y
}

test "with nothing saved, or only sound work, there's no notice and no copy" {
  tab = open_bench(saved: each(none, some(saved_earlier)))
  for key in ["n", "1"] { tab.press(key) }
  expect not tab.screen().contains(damage_notice)
  tab.reload()
  expect not tab.screen().contains(damage_notice) and tab.stored_keys(:local) == ["surveys"]
}

test "each damaged text is copied once, as the page opens, and never over another" {
  tab = open_bench(saved: `{"by_sl`)
  tab.reload()
  expect tab.stored_keys(:local) == ["surveys", "surveys.unread"]
  tab.store(:local, "surveys", saved_with_quartz)
  tab.reload()
  for key in ["n", "1"] { tab.press(key) }
  expect tab.count(css("[data-kind=warning]")) == 1
  expect tab.stored(:local, "surveys.unread") == `{"by_sl`
  expect tab.stored(:local, "surveys.unread.2") == saved_with_quartz
}

test "damage that comes while the page is open is reported and copied before a save" {
  tab = open_bench()
  tab.click("Poster")
  is_heard = each(false, true)
  tab.store(:local, "surveys", saved_with_quartz, is_heard: is_heard)
  expect tab.screen().contains(damage_notice) == is_heard
  tab.type(each("Title", "Your name"), "M")
  expect tab.screen().contains(damage_notice)
  expect tab.stored(:local, "surveys.unread") == saved_with_quartz
  tab.visit("/?slice=2")
  expect text_of(tab, ".labeled") == "3 of 182 grains labeled"
}

test "with no room for a copy, damaged text isn't saved over until there is" {
  tab = open_bench()
  tab.store(:local, "surveys", saved_with_quartz, is_heard: false)
  tab.set_storage_full(true)
  for key in ["n", "1"] { tab.press(key) }
  expect tab.is_visible("That wasn't saved, as there's no room to keep your unread work.")
  expect tab.stored(:local, "surveys") == saved_with_quartz

  tab.set_storage_full(false)
  tab.press("1")
  expect text_of(tab, ".tally") == "As 1"
  expect tab.stored(:local, "surveys.unread") == saved_with_quartz
}
