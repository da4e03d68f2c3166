import test_tabs { BrowserTab, TestColor, css, wait }
import ./helpers {
  Scope, Specimen, color_of, eyepiece, go_to, move_to_top, noted, open_bench, open_measuring,
  text_of, turn_to,
}
import ./painting { is_clouded }
import ./rock/grid { Point, cell_count }
import ./study/work { Surveys }

with test_tabs

fn is_molten(color: TestColor) -> Bool { color.r >= 150 and color.g < 112 and color.b < 45 }

test "going back in time melts the later minerals, and leaves the earlier ones as they are" {
  specimen = Specimen()
  early = specimen.hearts[specimen.in_view(:tarnite)[0]]
  late = specimen.hearts[specimen.in_view(:orielite)[0]]
  tab = open_bench()
  (early_color, late_color) = (color_of(tab, early), color_of(tab, late))

  tab.click("History")
  tab.type("Time", "30")
  wait(50ms)
  expect text_of(tab, ".caption") == "Ashlarine is growing. The melt is 30% solid."
  expect color_of(tab, early) == early_color and is_molten(color_of(tab, late))

  // Leaving the tab brings the rock back.
  tab.click("Identify")
  wait(50ms)
  expect color_of(tab, late) == late_color and not is_molten(late_color)
}

test "at each moment, just the cells that had frozen show as rock, however the view is set" {
  set_time_limit(2m)
  specimen = Specimen(number: 2)
  var scope = Scope { tab: open_bench(address: "/?slice=2") }
  scope.center_on(Point { x: 290.0, y: 230.0 })
  scope.zoom_in()
  scope.turn_to(205)
  scope.set_filters(:plain)
  scope.tab.click("History")
  spots = painting.spots(specimen, scope.setting, 150)
  for percent in [0, 15, 40, 65, 90] {
    scope.tab.type("Time", "{percent}")
    wait(50ms)
    var marred = 0
    for spot in spots {
      cell = grid.cell_under(scope.setting.point_at(spot.place)) else panic("off the slice")
      ranks = grid.neighbors(cell).map(near => specimen.slice.rock.ranks[near] * 100 / cell_count)

      // The melt is smoothed between cells, and rock glows for a while after it freezes.
      if ranks.all(rank => rank >= percent + 1) {
        expect is_molten(scope.color_at(spot.place))
      } else if ranks.all(rank => rank < percent - 3) {
        seen = scope.color_at(spot.place)
        expect not is_molten(seen)
        if not is_clouded(seen, spot.color) { marred += 1 }
      }
    }

    // These are under cracks or dust.
    expect marred <= 4
  }
}

test "the replay can be paused, and ends by itself" {
  tab = open_bench()
  tab.set_frame_rate(10)
  tab.click("History")
  tab.click("Watch it grow")
  wait(1s)
  tab.click("Pause")
  paused = text_of(tab, ".caption")
  expect paused.starts_with("Tarnite is growing.")
  wait(1s)
  expect text_of(tab, ".caption") == paused

  tab.type("Time", "96")
  expect text_of(tab, ".caption").starts_with("Vesperine is growing.")
  tab.click("Go on")
  wait(1s)
  expect tab.is_visible("Watch it grow")
}

// The view is the evidence for Jaystone. These columns cross the top face of that grain, and the
// upper face of a lath of Sloeite that's still growing. Both slope by about a cell in five.
test "the melt's edge has no stair steps, on a finished face or a growing one" {
  set_time_limit(2m)
  tab = open_bench(address: "/?slice=9999")
  for button in ["History", "Check my order"] { tab.click(button) }
  tab.type("Time", "50")
  wait(50ms)
  for (left, top) in [(300, 438), (266, 242)] {
    depths = List.filled_by(16, i => {
      column = List.filled_by(20, y => tab.color_at(eyepiece, F64(left + 2 * i), F64(top + y)))
      column.count(color => is_molten(color))
    })

    // A cell is over two pixels here, so a step would be a flat run and then a jump.
    expect every i in 1..16 { 0 <= depths[i] - depths[i - 1] <= 1 }
    expect every i in 3..16 { depths[i] > depths[i - 3] }
  }
}

const melt_notice = "Labels and notes can't change while the melt is showing."

// Grain 110 is Orielite at 36 degrees, and a mark would now make that 32.
fn open_replay_of_measured_grain() -> BrowserTab {
  tab = open_measuring()
  tab.set_frame_rate(4)
  for key in ["n", "4"] { tab.press(key) }
  turn_to(tab, 18)
  tab.press("m")
  turn_to(tab, 40)
  tab.click("History")
  tab.type("Time", "5")
  tab
}

fn work_on_chosen(tab: BrowserTab) -> Text {
  tab.click("Identify")
  "{text_of(tab, ".species[aria-pressed=true] strong")} at {noted(tab)}"
}

test "while the melt is showing, a number key or M changes nothing, and a notice says why" {
  set_time_limit(2m)
  tab = open_replay_of_measured_grain()
  if each(false, true) { tab.click("Go on") }
  tab.press(each("1", "4", "m"))
  has_notice = tab.is_visible(melt_notice)

  tab.reload()
  go_to(tab, Specimen(), 110)
  expect work_on_chosen(tab) == "Orielite at 36°"
  expect has_notice
}

test "the notice leaves the replay's caption and slider in reach" {
  tab = open_replay_of_measured_grain()
  tab.press("1")
  wait(1s)
  expect not tab.bounding_box(css(".notices [data-kind]"))
    .overlaps(tab.bounding_box(css(".replay")))
}

test "with no grain chosen, the notice is still about the melt" {
  tab = open_measuring()
  tab.click("History")
  tab.type("Time", "99.9")
  tab.press(each("1", "m"))
  expect tab.is_visible(melt_notice) and not tab.screen().contains("Click a grain first")
}

test "the keys work again once the rock is back, by the slider or at the replay's end" {
  tab = open_replay_of_measured_grain()
  for key in ["1", "m"] { tab.press(key) }
  if each(true, false) {
    tab.type("Time", "100")
  } else {
    tab.type("Time", "96")
    tab.press_in("Go on", "enter")
    wait(2s)
  }

  for key in ["1", "m"] { tab.press(key) }
  expect work_on_chosen(tab) == "Ashlarine at 32°"
}

// No key here leaves History, which would bring the rock back.
test "whatever she presses while the melt is showing, her labels and notes stay as they were" {
  set_time_limit(2m)
  tab = open_replay_of_measured_grain()
  before = tab.stored(:local, "surveys")
  if each(false, true) { tab.click("Go on") }
  keys = "1 2 3 4 5 6 7 8 9 0 a b c d e f g h i j k l m n o p q r s t u v w x y z "
    + "backspace delete space left up enter escape"

  // The second round is on an unlabeled grain, and in the other light.
  for round in 0..2 {
    for key in keys.split(' ') {
      tab.press_in(eyepiece, key)
      expect (key, tab.stored(:local, "surveys")) == (key, before)
    }

    tab.press("n")
  }

  expect text_of(tab, ".caption").contains("is growing")
}

test "the order, the title and her name are saved while the melt is showing, with no notice" {
  tab = open_bench()
  tab.click("History")
  tab.type("Time", "5")
  tab.press("m")
  expect tab.is_visible(melt_notice)
  wait(1m)

  move_to_top(tab, "Tarnite")
  tab.click("Poster")
  tab.type("Title", "Ore")
  tab.type("Your name", "Mary")
  tab.click("Close")
  saved = Surveys.from_saved(tab.stored(:local, "surveys") else "")
  expect saved.by_slice[26].order[0] == :tarnite
  expect saved.by_slice[26].title == "Ore" and saved.author == "Mary"
  expect tab.count(css(".notices [data-kind]")) == 0
  expect text_of(tab, ".caption") == "Tarnite is growing. The melt is 5% solid."
}
