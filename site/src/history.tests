import test_tabs { BrowserTab, TestColor, css, wait }
import ./helpers { eyepiece, open_bench, text_of }

with test_tabs

// Moves a row up by the keys.
fn raise(tab: BrowserTab, mineral: Str, places: Int) {
  tab.press_in("Move {mineral}", "space")
  for _ in 0..places { tab.press("up") }
  tab.press("space")
}

test "a wrong order is answered with evidence, and the right one is accepted and kept" {
  tab = open_bench()
  tab.click("History")
  expect text_of(tab, ".entry small") == "As | Fn | Hs | Or | Tr | Vs"
  tab.click("Check my order")
  expect text_of(tab, ".ruling").starts_with("Not yet: Tarnite came before Ashlarine. See how")

  raise(tab, "Tarnite", 4)
  expect tab.count(css(".ruling p")) == 0
  raise(tab, "Fernspar", 1)
  tab.click("Check my order")
  expect text_of(tab, ".ruling") == "That's the order in which they grew."

  // The evidence was a grain of Tarnite, which is still chosen.
  tab.click("Identify")
  tab.click("Give it a quarter turn")
  expect text_of(tab, ".findings dd").starts_with("Blue")

  tab.reload()
  tab.click("History")
  expect text_of(tab, ".entry small") == "Tr | Fn | As | Hs | Or | Vs"
}

test "the grain that was given as evidence has its protractor back under Identify" {
  tab = open_bench()
  tab.click("History")
  tab.click("Check my order")
  tab.click("Identify")
  wait(50ms)

  // The grain is dark blue, and the protractor's pale arms meet at its heart, under the crosshairs.
  corner = tab.color_at(eyepiece, 360.0, 359.0)
  tab.press_in(eyepiece, "enter")
  wait(50ms)
  expect corner == tab.color_at(eyepiece, 360.0, 359.0)
}

fn colors_in_a_row(tab: BrowserTab) -> List<TestColor> {
  wait(50ms)
  List.filled_by(40, i => tab.color_at(eyepiece, F64(360 + 2 * i), 359.0))
}

test "whatever was done under History, leaving it shows the rock as if its grain had been clicked" {
  set_time_limit(2m)
  tab = open_bench()
  tab.press_in(eyepiece, "enter")
  tab.click("History")
  for _ in 0..2 {
    if each(true, false) { tab.click("Check my order") } else { tab.type("Time", "5") }
  }

  tab.click(each("Identify", "Map"))
  on_leaving = colors_in_a_row(tab)

  // Nothing is molten, and choosing the grain afresh changes nothing.
  expect not on_leaving.any(color => color.r >= 150 and color.b < 45)
  tab.press_in(eyepiece, "enter")
  expect colors_in_a_row(tab) == on_leaving
}
