import test_tabs { css, wait }
import ./helpers { Specimen, click_grain, color_of, label, move_to_top, open_bench, text_of }

with test_tabs

test "each slice keeps its own labels, and Back returns to the last one" {
  specimen = Specimen()
  tab = open_bench()
  label(tab, specimen, specimen.in_view(:tarnite)[0], :tarnite)
  tab.click("New slice")
  wait(50ms)
  expect tab.address().starts_with("/?slice=") and not tab.is_visible("No. 26 · Studded rock")
  expect tab.is_visible("Click any grain") and text_of(tab, ".labeled").starts_with("0 of")

  tab.back()
  wait(50ms)
  expect tab.is_visible("No. 26 · Studded rock")
  expect text_of(tab, ".labeled") == "1 of 146 grains labeled"
}

test "a slice is opened by its number, and looks the same from a link" {
  specimen = Specimen(number: 7)
  tab = open_bench()
  tab.click("No. 26 · Studded rock")
  tab.type("Slice number", "10000")
  expect tab.is_disabled("Open")
  tab.type("Slice number", "7")
  tab.click("Open")
  wait(50ms)
  expect text_of(tab, ".labeled") == "0 of {specimen.hearts.size} grains labeled"

  tab.click("No. 7 · Even-grained rock")
  tab.click("Copy a link to no. 7")
  expect (tab.copied() else "").ends_with("/?slice=7")
  tab.click("Close")
  friend = open_bench(address: "/?slice=7")
  for id in specimen.in_view(:tealine) {
    expect color_of(friend, specimen.hearts[id]) == color_of(tab, specimen.hearts[id])
  }
}

test "the drawer lists the slices that have labels" {
  specimen = Specimen(number: 7)
  tab = open_bench(address: "/?slice=7")
  label(tab, specimen, specimen.in_view(:tealine)[0], :tealine)
  tab.visit("/")
  tab.click("No. 26 · Studded rock")
  tab.click("No. 7 · 1 label")
  wait(50ms)
  expect tab.texts(css(".tally")) == ["Tl 1"]
}

const no_such_slice = "There's no such slice, so no. 26 was opened. They run from 1 to 9,999."

test "an address with no such slice opens the first one, and says so" {
  tab = open_bench(address: "/?slice={each("0", "granite", "12000", "abc")}")
  expect tab.is_visible("No. 26 · Studded rock") and tab.is_visible(no_such_slice)
}

test "an address opens the slice that it names or else says why not, by a link or by Back" {
  set_time_limit(3m)
  (query, number, is_refused) = each(
    ("", 26, false),
    ("?from=mail", 26, false),
    ("?slice=", 26, false),
    ("?slice=26", 26, false),
    ("?slice=1", 1, false),
    ("?slice=9999", 9999, false),
    ("?slice=10000", 26, true),
    ("?slice=-7", 26, true),
    ("?slice=7.5", 26, true),
    ("?slice=99999999999999999999", 26, true),
  )

  tab = open_bench(address: "/{query}")
  expected = ("A Slice of Stone, no. {number}", is_refused)
  expect (tab.title(), tab.is_visible(no_such_slice)) == expected

  wait(20s)
  tab.click("New slice")
  expect not tab.is_visible(no_such_slice)
  tab.back()
  wait(50ms)
  expect (tab.title(), tab.is_visible(no_such_slice)) == expected
}

test "a new slice ends the replay and forgets the last verdict" {
  tab = open_bench()
  tab.click("History")
  tab.click("Check my order")
  tab.type("Time", "40")
  tab.click("New slice")
  wait(50ms)
  expect tab.is_visible("Click any grain")
  tab.click("History")
  expect tab.is_visible("Watch it grow") and tab.count(css(".ruling p")) == 0
}

test "what was seen of one slice's grains isn't credited to the next one's" {
  (first, second) = (Specimen(), Specimen(number: 7))
  id = first.in_view(:tarnite).first_where(id => second.in_view(:tealine).has(id))
    else panic("no grain with the same id is in view in both")

  tab = open_bench()
  click_grain(tab, first, id)
  tab.click("Give it a quarter turn")
  tab.click("No. 26 · Studded rock")
  tab.type("Slice number", "7")
  tab.click("Open")
  click_grain(tab, second, id)
  expect text_of(tab, ".findings dd").contains("Turn until")
}

test "a slice whose minerals were put in order can be found again, though it has no labels" {
  tab = open_bench(address: "/?slice=7")
  tab.click("History")
  move_to_top(tab, "Tealine")
  tab.visit("/")
  tab.click("No. 26 · Studded rock")
  tab.click("No. 7 · 0 labels")
  wait(50ms)
  tab.click("History")
  expect text_of(tab, ".entry small").starts_with("Tl")
}

test "the drawer lists a slice just while some work on it is saved" {
  set_time_limit(2m)
  (has_label, has_order, has_title) = (each(false, true), each(false, true), each(false, true))
  tab = open_bench()

  // A label and a title are always made, so that the test also covers taking them back.
  for key in ["n", "1"] { tab.press(key) }
  if not has_label { tab.press("1") }
  tab.click("History")
  if has_order { tab.click("Check my order") }
  tab.click("Poster")
  tab.type("Title", "Ore")
  if not has_title { tab.type("Title", "") }
  tab.click("Close")

  tab.click("No. 26 · Studded rock")
  expect text_of(tab, "dialog .row button").starts_with("No. 26")
    == (has_label or has_order or has_title)
}

test "going to a slice with more grains shows its labels" {
  tab = open_bench(saved: Specimen(number: 2).all_labeled())
  tab.click("No. 26 · Studded rock")
  tab.click("No. 2 · 182 labels")
  wait(50ms)
  expect text_of(tab, ".labeled") == "182 of 182 grains labeled"
}
