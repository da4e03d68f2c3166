import random
import test_tabs { BrowserTab, TestColor, becomes_true, role, wait }
import ./helpers { eyepiece, open_bench, text_of }

with test_tabs

// Opens the page with its animations on, but with the stage at rest.
fn open_gliding_bench() -> BrowserTab {
  tab = open_bench()
  tab.set_reduced_motion(false)
  tab.set_frame_rate(10)
  tab
}

test "zooming in on the way to the next grain still arrives at it" {
  tab = open_gliding_bench()
  for _ in 0..3 {
    tab.click(role(:button, "Zoom in"))
    wait(1s)
  }

  tab.click("Next grain")
  tab.click(role(:button, "Zoom in"))
  wait(1s)
  tab.click("Tarnite")
  tab.press_in(eyepiece, "enter")
  expect text_of(tab, ".species[aria-pressed=true] strong") == "Tarnite"
}

fn colors_in_view(tab: BrowserTab) -> List<TestColor> {
  wait(1s)
  List.filled_by(12, i => tab.color_at(eyepiece, F64(190 + i % 4 * 110), F64(210 + i / 4 * 140)))
}

test "presses that interrupt each other's glides end on the same view as they do with none" {
  set_time_limit(3m)
  buttons = ["Next grain", "Next grain", "Zoom in", "Zoom in", "Zoom out", "Show the whole slice"]
  var rng = random.new(1), bursts = List<(List<Text>, List<TestColor>)>()
  still = open_bench()
  for _ in 0..8 {
    var pressed = List<Text>()
    for _ in 0..3 {
      button = role(:button, buttons[rng.below(buttons.size)])
      if still.is_disabled(button) { continue }
      still.click(button)
      pressed.push(button)
    }

    bursts.push((pressed, colors_in_view(still)))
  }

  gliding = open_gliding_bench()
  for (pressed, colors) in bursts {
    for button in pressed {
      // A zoom button that was at its limit comes back only once the view has begun to move.
      expect becomes_true(1s, () => gliding.is_enabled(button))
      gliding.click(button)
      wait(100ms * rng.below(4))
    }

    expect colors_in_view(gliding) == colors
  }
}
