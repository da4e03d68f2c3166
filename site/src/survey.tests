import test_tabs { css, wait }
import ./helpers {
  click_at, colors_on, eyepiece, is_lamp_dimmed, open_bench, open_slice, pixel_of, text_of,
  toggle_lamp,
}
import ./rock/grid { Point }

with test_tabs

// What the published page saved for someone who worked on slice 2, which is a spotted rock.
const saved_earlier =
  `{"by_slice":[[2,{"labels":[[7,"damaskite"],[22,"tarnite"],[112,"kindlespar"]],`
    + `"order":["tansite","damaskite","tarnite","tealine","embrite","kindlespar"],`
    + `"title":"Harbor Wall"}]],"author":"Mary Anning"}`

// The places are written out, since a slice that the test grew would change along with the page's.
test "work that was saved earlier is still on the same grains, and still right" {
  tab = open_bench(address: "/?slice=2", saved: saved_earlier)
  for (x, y, name) in [
    (187.0, 107.0, "Damaskite"), (385.0, 275.0, "Tarnite"), (397.0, 335.0, "Kindlespar"),
  ] {
    click_at(tab, eyepiece, pixel_of(tab, Point { x, y }))
    expect text_of(tab, ".species[aria-pressed=true] strong") == name
  }

  tab.click("Check my labels")
  expect text_of(tab, ".verdict p").starts_with("All 3 labels are right.")
  tab.click("History")
  tab.click("Check my order")
  expect text_of(tab, ".ruling") == "That's the order in which they grew."
  tab.click("Poster")
  expect tab.value("Title") == "Harbor Wall" and tab.value("Your name") == "Mary Anning"
}

test "clearing labels spares any that another tab has made since the question was asked" {
  (first, second) = (open_bench(), open_bench())
  for key in ["n", "1"] { first.press(key) }
  first.click("Map")
  first.click("Clear my labels")
  wait(50ms)
  for key in ["n", "2", "n", "2"] { second.press(key) }
  wait(50ms)

  expect first.is_visible("Clear your 1 label from this slice?")
  first.click("Clear")
  wait(50ms)
  expect text_of(second, ".tally") == "Fn 2"
}

fn saved_on_first_slice(labels: Str) -> Text { `{"by_slice":[[26,{"labels":[` + labels + `]}]]}` }

test "filling in spares a label from another tab that this one hasn't heard of yet" {
  learned = `[0,"tarnite"],[1,"tarnite"],[2,"tarnite"]`
  tab = open_bench()
  tab.store(:local, "surveys", saved_on_first_slice(learned))
  tab.click("Check my labels")
  tab.store(:local, "surveys", saved_on_first_slice(learned + `,[3,"fernspar"]`), is_heard: false)
  tab.click("Label 27 more like them")
  expect text_of(tab, ".tally") == "Fn 1 | Tr 29"
}

const damage_notice = "Some of your saved work couldn't be read."

const saved_with_quartz =
  `{"by_slice":[[2,{"labels":[[7,"damaskite"],[22,"tarnite"],[112,"kindlespar"]],`
    + `"title":"Harbor Wall"}],[26,{"labels":[[0,"quartz"]]}]],"author":"Mary Anning"}`

test "an unknown mineral on one slice leaves the work on another, and its text is kept" {
  tab = open_bench(address: "/?slice=2", saved: saved_with_quartz)
  expect text_of(tab, ".labeled") == "3 of 182 grains labeled"
  expect tab.screen().contains(damage_notice)
  tab.click("Poster")
  expect tab.value("Title") == "Harbor Wall" and tab.value("Your name") == "Mary Anning"
  tab.click("Close")

  for button in ["Next grain", "Tarnite"] { tab.click(button) }
  tab.reload()
  expect text_of(tab, ".labeled") == "4 of 182 grains labeled"
  expect tab.stored(:local, "surveys.unread") == saved_with_quartz
}

test "if nothing can be read, the slice opens blank and the page says so" {
  tab = open_bench(saved: `{"by_sl`)
  expect text_of(tab, ".labeled") == "0 of 146 grains labeled"
  expect tab.screen().contains(damage_notice)

  // The notice stays until it's dismissed, so it mustn't cover the count or the buttons.
  wait(1m)
  notice = tab.bounding_box(css("[data-kind=warning]"))
  expect notice.y + notice.height < tab.bounding_box(css(".progress")).y
}

test "with nothing saved, or only sound work, there's no notice and no copy" {
  tab = open_bench(saved: each(none, some(saved_earlier)))
  for key in ["n", "1"] { tab.press(key) }
  expect not tab.screen().contains(damage_notice)
  tab.reload()
  expect not tab.screen().contains(damage_notice) and tab.stored_keys(:local) == ["surveys"]
}

test "each damaged text is copied once, as the page opens, and never over another" {
  tab = open_bench(saved: `{"by_sl`)
  tab.reload()
  expect tab.stored_keys(:local) == ["surveys", "surveys.unread"]
  tab.store(:local, "surveys", saved_with_quartz)
  tab.reload()
  for key in ["n", "1"] { tab.press(key) }
  expect tab.count(css("[data-kind=warning]")) == 1
  expect tab.stored(:local, "surveys.unread") == `{"by_sl`
  expect tab.stored(:local, "surveys.unread.2") == saved_with_quartz
}

test "damage that comes while the page is open is reported and copied before a save" {
  tab = open_bench()
  tab.click("Poster")
  is_heard = each(false, true)
  tab.store(:local, "surveys", saved_with_quartz, is_heard: is_heard)
  expect tab.screen().contains(damage_notice) == is_heard
  tab.type(each("Title", "Your name"), "M")
  expect tab.screen().contains(damage_notice)
  expect tab.stored(:local, "surveys.unread") == saved_with_quartz
  tab.visit("/?slice=2")
  expect text_of(tab, ".labeled") == "3 of 182 grains labeled"
}

test "with no room for a copy, damaged text isn't saved over until there is" {
  tab = open_bench()
  tab.store(:local, "surveys", saved_with_quartz, is_heard: false)
  tab.set_storage_full(true)
  for key in ["n", "1"] { tab.press(key) }
  expect tab.is_visible("That wasn't saved, as there's no room to keep your unread work.")
  expect tab.stored(:local, "surveys") == saved_with_quartz

  tab.set_storage_full(false)
  tab.press("1")
  expect text_of(tab, ".tally") == "As 1"
  expect tab.stored(:local, "surveys.unread") == saved_with_quartz
}

test "the lamp's setting outlasts a change of slice and a reload" {
  set_time_limit(2m)
  tab = open_bench()
  toggle_lamp(tab)
  open_slice(tab, 2)
  dimmed = colors_on(tab, eyepiece)
  tab.reload()
  wait(50ms)
  expect is_lamp_dimmed(tab) and colors_on(tab, eyepiece) == dimmed

  toggle_lamp(tab)
  tab.reload()
  wait(50ms)
  expect not is_lamp_dimmed(tab) and colors_on(tab, eyepiece) != dimmed
}

test "work from before there was a lamp opens whole and at full, and dimming saves none of it" {
  work = saved_earlier.replace(`"title"`, `"notes":[[7,{"dark_at":21}]],"title"`)
  tab = open_bench(address: "/?slice=2", saved: work)
  expect not is_lamp_dimmed(tab) and tab.count(css("[data-kind]")) == 0
  expect text_of(tab, ".labeled") == "3 of 182 grains labeled"
  toggle_lamp(tab)
  expect tab.stored(:local, "surveys") == work
  expect tab.stored_keys(:local).sorted() == ["dimmed", "surveys"]
}

test "two tabs share the lamp, and a press in either one changes it" {
  (first, second) = (open_bench(), open_bench())
  toggle_lamp(first)
  expect is_lamp_dimmed(first) and is_lamp_dimmed(second)
  toggle_lamp(second)
  expect not is_lamp_dimmed(first) and not is_lamp_dimmed(second)
}

test "the lamp still dims when there's no room to save its setting" {
  tab = open_bench()
  tab.set_storage_full(true)
  toggle_lamp(tab)
  expect is_lamp_dimmed(tab)
  toggle_lamp(tab)
  expect not is_lamp_dimmed(tab)
}
