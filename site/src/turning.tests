import test_tabs { BrowserTab, wait }
import ./helpers { eyepiece, open_gliding_bench, text_of }

with test_tabs

table Interruption | stops_the_stage: Bool {
  scroll           | false
  arrow            | false
  zoom             | false
  next_grain       | false
  turn_key         | true
  poster           | true
}

fn interrupt(tab: BrowserTab, interruption: Interruption) {
  match interruption {
    :scroll => tab.scroll_by(eyepiece, 0.0, 40.0)
    :arrow => tab.press_in(eyepiece, "left")
    :zoom => tab.click("Zoom in")
    :next_grain => tab.press("n")
    :turn_key => tab.press("d")
    :poster => for button in ["Poster", "Close"] { tab.click(button) }
  }
}

fn degrees_of(tab: BrowserTab) -> Int {
  text_of(tab, ".degrees").strip_suffix("°")?.to_int() else panic("it isn't an angle")
}

test "the stage goes on spinning while the view moves, and stops for a turn or the poster" {
  set_time_limit(2m)
  interruption = each(Interruption.all)
  tab = open_gliding_bench()
  tab.reload()
  wait(500ms)
  interrupt(tab, interruption)
  before = degrees_of(tab)
  wait(1s)
  expect before > 0 and (degrees_of(tab) == before) == interruption.stops_the_stage
}

test "a quarter turn finishes while the view moves, and stops short for a turn or the poster" {
  set_time_limit(2m)
  interruption = each(Interruption.all)
  tab = open_gliding_bench()
  tab.press("q")
  wait(500ms)
  interrupt(tab, interruption)
  wait(2s)
  if interruption.stops_the_stage {
    expect 1 < degrees_of(tab) < 45
  } else {
    expect degrees_of(tab) == 90
  }
}
