// Work from several tabs at once.
import test_tabs { wait }
import ./helpers { Specimen, label, noted, open_bench, open_measuring, text_of }

with test_tabs

test "clearing labels spares any that another tab has made since the question was asked" {
  (first, second) = (open_bench(), open_bench())
  for key in ["n", "1"] { first.press(key) }
  first.click("Map")
  first.click("Clear my labels")
  wait(50ms)
  for key in ["n", "2", "n", "2"] { second.press(key) }
  wait(50ms)

  expect first.is_visible("Clear your 1 label from this slice?")
  first.click("Clear")
  wait(50ms)
  expect text_of(second, ".tally") == "Fn 2"
}

test "two tabs that label the same slice keep each other's work" {
  specimen = Specimen()
  (first, second) = (open_bench(), open_bench())
  label(first, specimen, specimen.in_view(:tarnite)[0], :tarnite)
  label(second, specimen, specimen.in_view(:fernspar)[0], :fernspar)
  wait(50ms)
  expect text_of(first, ".tally") == "Fn 1 | Tr 1" and text_of(second, ".tally") == "Fn 1 | Tr 1"
}

test "a note spares those from another tab, even one that this tab hasn't heard of yet" {
  (first, second) = (open_measuring(), open_bench())
  for tab in [first, second] { tab.click("Next grain") }
  first.click("Gold")
  second.click("No stripes")
  wait(50ms)
  expect noted(first) == "Gold | No stripes | None" and noted(second) == noted(first)

  unheard = `{"by_slice":[[26,{"notes":[[110,{"hue":"blue","dark_at":7}]]}]]}`
  first.store(:local, "surveys", unheard, is_heard: false)
  first.click("Two halves")
  expect noted(first) == "Blue | Two halves | 7°"
}
