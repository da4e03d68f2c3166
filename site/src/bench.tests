import test_tabs { BrowserTab, role, wait }
import ./helpers { eyepiece, open_bench, text_of }

with test_tabs

// Opens the page with its animations on, but with the stage at rest.
fn open_gliding_bench() -> BrowserTab {
  tab = open_bench()
  tab.set_reduced_motion(false)
  tab.set_frame_rate(10)
  tab
}

test "zooming in on the way to the next grain still arrives at it" {
  tab = open_gliding_bench()
  for _ in 0..3 {
    tab.click(role(:button, "Zoom in"))
    wait(1s)
  }

  tab.click("Next grain")
  tab.click(role(:button, "Zoom in"))
  wait(1s)
  tab.click("Tarnite")
  tab.press_in(eyepiece, "enter")
  expect text_of(tab, ".species[aria-pressed=true] strong") == "Tarnite"
}
