import test_tabs { css, wait }
import ./helpers {
  Specimen, brightness, click_grain, color_of, go_to, label, mark_at, measure_switch, noted,
  open_bench, open_measuring, ruled_out, text_of,
}
import ./rock/grid { Point }
import ./rock/slice { Slice }

with test_tabs

test "the guide describes the slice's minerals, by name and not in the order that they grew" {
  tab = open_bench()
  expect text_of(tab, ".species strong")
    == "Ashlarine | Fernspar | Honeyspar | Orielite | Tarnite | Vesperine"
  expect tab.texts(css(".species small"))[0] == "Silver · fine stripes · dark near 22°"
  tab.click("Tarnite")
  expect tab.is_visible("Click a grain first, and then its name.")
  expect text_of(tab, ".labeled") == "0 of 146 grains labeled"
    and tab.is_disabled("Check my labels")
}

test "each swatch in the guide has its mineral's color and stripes" {
  number = each(2, 26)
  tab = open_bench(address: "/?slice={number}")
  for mineral in Slice.grow(number).suite.minerals {
    swatch = ".species[aria-label={mineral.title}] .swatch"
    expect tab.attribute(css("{swatch} rect"), "fill")
      == some(spectrum.color_of(mineral.hue.delay).css())
    first = if tab.count(css("{swatch} > path")) == 1 {
      tab.attribute(css("{swatch} > path"), "d") else ""
    } else {
      ""
    }

    shapes = first.split('M').list().size - 1
    is_crossed = tab.count(css("{swatch} g[transform^='rotate(90'] path")) == 1
    expect (shapes, is_crossed) == match mineral.stripes {
      :plain => (0, false)
      :halves => (1, false)
      :bands => (4, false)
      :tartan => (0, true)
    }
  }
}

test "a label can be changed or taken off, and outlasts a reload" {
  specimen = Specimen()
  blue = specimen.in_view(:tarnite)
  tab = open_bench()
  label(tab, specimen, blue[0], :fernspar)
  tab.click("Tarnite")
  label(tab, specimen, blue[1], :tarnite)
  label(tab, specimen, blue[2], :orielite)
  expect text_of(tab, ".tally") == "Or 1 | Tr 2"
  tab.click("Orielite")

  tab.reload()
  expect text_of(tab, ".tally") == "Tr 2" and text_of(tab, ".labeled") == "2 of 146 grains labeled"
  click_grain(tab, specimen, blue[0])
  expect text_of(tab, ".species[aria-pressed=true] strong") == "Tarnite"
}

test "a label is written on its grain, unless labels are hidden" {
  specimen = Specimen()
  id = specimen.in_view(:honeyspar)[0]
  tab = open_bench()
  tab.click("Plain light")
  label(tab, specimen, id, :honeyspar)
  tab.press("escape")
  wait(50ms)

  // This is on the dark tag, just beside its letters.
  beside = specimen.hearts[id] + Point { x: 7.6 }
  expect brightness(color_of(tab, beside)) < 70
  tab.click("Show my labels")
  wait(50ms)
  expect brightness(color_of(tab, beside)) > 120
}

const not_gold = "Ashlarine by color, Fernspar by color, Tarnite by color, Vesperine by color"
const not_orielite = not_gold.replace("Tarnite", "Honeyspar by angle, Tarnite")
const no_fit = "No mineral fits these notes."

test "the guide dims what her notes rule out, by the first test that does" {
  tab = open_measuring()
  for button in ["Next grain", "Give it a quarter turn"] { tab.click(button) }
  expect ruled_out(tab) == ""
  tab.click("Gold")
  expect ruled_out(tab) == not_gold
  tab.click("No stripes")
  mark_at(tab, 18)
  expect ruled_out(tab) == not_orielite and tab.count(css(".species[aria-pressed=true]")) == 0

  tab.click("Fine stripes")
  expect ruled_out(tab)
    == not_gold.replace("Tarnite", "Honeyspar by stripes, Orielite by stripes, Tarnite")
  expect tab.is_visible(no_fit)

  // Nothing is dimmed with the switch off, or for another grain.
  tab.click(each(measure_switch, "Next grain"))
  expect ruled_out(tab) == "" and not tab.is_visible(no_fit)
}

test "an angle dims a mineral only if it's more than 6 degrees from the guide's" {
  tab = open_measuring()
  for button in ["Next grain", "Gold", "No stripes"] { tab.click(button) }
  for stage in [21, 22, 23] {
    mark_at(tab, stage)
    expect noted(tab) == "Gold | No stripes | {stage + 18}°"
    expect ruled_out(tab) == not_orielite and not tab.is_visible(no_fit)
  }

  mark_at(tab, 24)
  expect noted(tab).ends_with("42°") and tab.count(css(".dimmed")) == 6 and tab.is_visible(no_fit)
  tab.click("Erase the angle")
  expect ruled_out(tab) == not_gold and not tab.is_visible(no_fit)
}

test "either half of a twin gives the angle, and a dimmed mineral can still be picked" {
  tab = open_measuring()
  go_to(tab, Specimen(), 124)
  mark_at(tab, each(49, 25))
  expect noted(tab) == "12°"
  expect ruled_out(tab)
    == "Ashlarine by angle, Fernspar by angle, Honeyspar by angle, Orielite by angle, Tarnite by angle"
  tab.click("Tarnite")
  expect text_of(tab, ".tally") == "Tr 1"
}

test "with the same notes, the notebook and the guide are the same on a grain of any mineral" {
  set_time_limit(2m)
  specimen = Specimen()
  tab = open_measuring()
  var seen = Set<Text>()
  for mineral in specimen.slice.suite.minerals {
    go_to(tab, specimen, specimen.in_view(mineral)[0])
    for button in ["Give it a quarter turn", "Gold", "No stripes"] { tab.click(button) }

    // The present lean is the one thing that comes from the grain.
    words = text_of(tab, ".notebook, .guide").replace(text_of(tab, ".lean"), "")
    seen.add("{words} {tab.count(css(".notebook *, .guide *"))} {ruled_out(tab)}")
  }

  expect seen.size == 1
}
