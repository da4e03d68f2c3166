import test_tabs { BrowserTab, TestColor, wait }
import ./helpers { Specimen, brightness, color_of, eyepiece, open_bench, text_of, turn_to }

with test_tabs

fn difference(a: TestColor, b: TestColor) -> Int {
  max((a.r - b.r).abs(), max((a.g - b.g).abs(), (a.b - b.b).abs()))
}

// The colors at 24 places in the view, which follow the stage round through whole quarter turns.
fn samples(tab: BrowserTab, quarters: Int) -> List<TestColor> {
  last = tab.bounding_box(eyepiece).width.floor() - 1.0
  List.filled_by(24, i => {
    var x = F64(170 + i % 6 * 73), y = F64(190 + i / 6 * 109)
    for _ in 0..quarters { (x, y) = (last - y, x) }
    tab.color_at(eyepiece, x + 0.5, y + 0.5)
  })
}

test "the picture is the same after each quarter turn, and not after an eighth" {
  tab = open_bench()
  turn_to(tab, 20)
  first = samples(tab, 0)
  for quarters in 1..4 {
    turn_to(tab, 20 + 90 * quarters)
    for i, color in samples(tab, quarters) { expect difference(color, first[i]) <= 12 }
  }

  turn_to(tab, 65)
  expect text_of(tab, ".degrees") == "65°"
  eighth = samples(tab, 0)
  expect List.filled_by(24, i => difference(eighth[i], first[i])).count(it => it > 30) > 15
}

test "a grain is gray in plain light, and goes from its color to black between crossed filters" {
  specimen = Specimen()
  id = specimen.in_view(:tarnite)[0]
  (grain, heart) = (specimen.slice.rock.grains[id], specimen.hearts[id])
  dark = (-(grain.axis + grain.lean())).floor_mod(9000) / 100

  tab = open_bench()
  turn_to(tab, dark)
  expect brightness(color_of(tab, heart, degrees: dark)) < 35
  turn_to(tab, dark + 45)
  lit = color_of(tab, heart, degrees: dark + 45)
  expect lit.b > 170 and lit.r < 100

  tab.click("Plain light")
  wait(50ms)
  gray = color_of(tab, heart, degrees: dark + 45)
  expect gray.r > 120 and (gray.r - gray.b).abs() < 16
}
