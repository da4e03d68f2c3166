import codec
import test_tabs { BrowserTab, TestColor, css, wait }
import ./helpers {
  Scope, Setting, Specimen, brightness, click_grain, colors_on, difference, downloaded,
  is_lamp_dimmed, label, measure_switch, measure_three_grains, move_to_top, open_bench,
  open_measuring, press_lamp_button, turn_to,
}
import ./painting { is_clouded }
import ./rock/grid { Point }
import ./rock/minerals { Mineral }
import ./thumbnail { Thumbnail }

with test_tabs

fn words_on(tab: BrowserTab) -> Text { tab.attribute(css("#poster"), "aria-label") else "" }

test "a poster can be made before any work is done" {
  tab = open_bench()
  tab.click("Poster")
  tab.type("Title", "   ")
  expect words_on(tab)
    == "A Slice of Stone. 0 of 146 grains labeled. Minerals: Ashlarine 0.0%, "
      + "Fernspar 0.0%, Honeyspar 0.0%, Orielite 0.0%, Tarnite 0.0%, Vesperine 0.0%, Unlabeled 100.0%"
}

test "the poster has the person's title, name, map and order" {
  specimen = Specimen()
  id = specimen.in_view(:honeyspar)[0]
  percent = F64(specimen.slice.rock.owners.count(owner => owner == id)) / 2621.44
  tab = open_bench()
  label(tab, specimen, id, :tarnite)
  tab.click("History")
  move_to_top(tab, "Tarnite")
  tab.click("Poster")
  tab.type("Title", "Harbor Wall")
  tab.type("Your name", "Mary Anning")

  tab.reload()
  tab.click("Poster")
  wait(50ms)
  expect words_on(tab)
    == "Harbor Wall. 1 of 146 grains labeled by Mary Anning. My guess at the order: "
      + "1. Tarnite {percent.to_fixed(1)}%, 2. Ashlarine 0.0%, 3. Fernspar 0.0%, 4. Honeyspar 0.0%, "
      + "5. Orielite 0.0%, 6. Vesperine 0.0%, Unlabeled {(100.0 - percent).to_fixed(1)}%"

  // The map is 360 units wide, and its corner is at (70, 954).
  at = (specimen.hearts[id] + Point { y: 9.0 }) * (360.0 / 512.0) + Point { x: 70.0, y: 954.0 }
  scale = tab.bounding_box(css("#poster")).width / 1000.0
  ink = tab.color_at(css("#poster"), at.x * scale, at.y * scale)
  expect (ink.r, ink.g, ink.b) == (0x74, 0xb4, 0xe8)
}

test "the download is a picture that's large enough to print" {
  set_time_limit(2m)
  tab = open_bench()
  tab.click("Poster")
  file = downloaded(tab)
  frame = file.body.find_bytes([0xff, 0xc0]) else panic("it isn't a JPEG")
  expect file.name == "slice-of-stone-26.jpg"
  expect file.body.be16(frame + 7) == some(3000) and file.body.be16(frame + 5) == some(4242)
}

// The poster as someone sees it, in the units of its layout, which is 1000 wide.
type Print = preview(BrowserTab, scale: F64) | file(Thumbnail)

fn Print.color_at(self, at: Point) -> TestColor {
  match self {
    :preview(tab, scale) => tab.color_at(css("#poster"), at.x * scale, at.y * scale)
    :file(picture) => picture.color_at((3.0 * at.x).to_int_clamped(), (3.0 * at.y).to_int_clamped())
  }
}

fn preview_of(tab: BrowserTab) -> Print {
  wait(50ms)
  :preview(tab, tab.bounding_box(css("#poster")).width / 1000.0)
}

// Where the writing at this height begins and ends, between two bounds.
fn Print.writing(self, y: Int, left: Int, right: Int) -> (Int, Int) {
  xs = List.filled_by(right - left, i => left + i)
  from = xs.first_where(x => @is_inked(x, y)) else return (0, 0)
  (from, xs.last_where(x => @is_inked(x, y)) else from)
}

fn Print.is_inked(self, x: Int, y: Int) -> Bool {
  [y - 2, y, y + 2].any(level => brightness(@color_at(Point { x: F64(x), y: F64(level) })) > 52)
}

// Two grains of Honeyspar that are large on the map, since a JPEG's colors bleed across borders.
const labeled_grain = 96
const unlabeled_grain = 88

// Works on slice 26 so that nothing on the poster is as it starts, and opens it.
fn scope_with_poster(specimen: Specimen) -> Scope {
  var scope = Scope { tab: open_bench() }
  tab = scope.tab
  label(tab, specimen, labeled_grain, :tarnite)
  tab.press("escape")
  tab.click("History")
  move_to_top(tab, "Tarnite")
  scope.center_on(Point { x: 220.0, y: 300.0 })
  for _ in 0..2 { scope.zoom_in() }
  scope.turn_to(130)
  scope.set_filters(:plain)
  tab.click("Poster")
  tab.type("Title", "Harbor Wall")
  tab.type("Your name", "Mary Anning")
  scope
}

// How many of 60 spots of a round view don't have the model's color, as one under a crack may not.
fn wrong_spots(print: Print, setting: Setting, middle: Point, scale: F64) -> Int {
  spots = painting.spots(Specimen(), setting, 60, margin: 3.0)
  spots.count(spot => not is_clouded(print.color_at(middle + spot.place * scale), spot.color))
}

fn is_ink_of(color: TestColor, mineral: Mineral) -> Bool {
  ink = codec.from_hex(mineral.ink[1..]) else panic("not a color")
  difference(color, TestColor { r: ink[0], g: ink[1], b: ink[2], a: 255 }) <= 3
}

// The middle of one of the key's seven lines.
fn key_level(line: Int) -> Int { 980 + 334 * (100 * line + 55) / 700 }

test "the preview and the download both have the view, the map and the key's colors" {
  set_time_limit(3m)
  specimen = Specimen()
  scope = scope_with_poster(specimen)
  for print in [preview_of(scope.tab), :file(Thumbnail.of(downloaded(scope.tab).body))] {
    // The large view is between crossed filters, though the microscope was left in plain light.
    crossed = Setting { ..scope.setting, filters: :crossed }
    expect wrong_spots(print, crossed, Point { x: 500.0, y: 554.0 }, 1.0) <= 2
    expect wrong_spots(print, scope.setting, Point { x: 866.0, y: 830.0 }, 0.2) <= 2

    for id in [labeled_grain, unlabeled_grain] {
      at = (specimen.hearts[id] + Point { y: 11.0 }) * (360.0 / 512.0) + Point { x: 70.0, y: 954.0 }
      expect is_ink_of(print.color_at(at), :tarnite) == (id == labeled_grain)
    }

    for i, mineral in [Mineral.tarnite, :ashlarine, :fernspar, :honeyspar, :orielite, :vesperine] {
      expect is_ink_of(print.color_at(Point { x: 482.0, y: F64(key_level(i) - 11) }), mineral)
    }
  }
}

// Some words, the size of their type, and the place to look for them.
data Line { words: Text, size: Int, y: Int, left: Int = 220, right: Int = 780 }

// A test can't read the letters, and the fonts differ between machines. So it sees that each line
// is there, about as long as its words, and that the download has it just where the preview does.
test "the download has every line of writing that the preview has" {
  set_time_limit(3m)
  var lines: List<Line> = [
    Line { words: "Harbor Wall", size: 58, y: 105 },
    Line { words: "Studded rock, slice no. 26, between crossed filters", size: 20, y: 153 },
    Line { words: "1 of 146 grains labeled by Mary Anning", size: 16, y: 1352 },
    Line { words: "My guess at the order", size: 20, y: 964, left: 460 },
  ]

  names = [
    "1. Tarnite", "2. Ashlarine", "3. Fernspar", "4. Honeyspar", "5. Orielite", "6. Vesperine",
    "Unlabeled",
  ]
  for i, name in names {
    lines.push(Line { words: name, size: 21, y: key_level(i) - 6, left: 520, right: 700 })
    lines.push(Line { words: "0.0%", size: 21, y: key_level(i) - 2, left: 850, right: 940 })
  }

  tab = scope_with_poster(Specimen()).tab
  (preview, file) = (preview_of(tab), Print.file(Thumbnail.of(downloaded(tab).body)))
  for line in lines {
    (from, to) = preview.writing(line.y, line.left, line.right)
    expect 0.3 < F64(to - from) / F64(line.words.size * line.size) < 0.85
    (file_from, file_to) = file.writing(line.y, line.left, line.right)
    expect (file_from - from).abs() <= 8 and (file_to - to).abs() <= 8
  }

  // The preview follows the title as it's typed.
  tab.type("Title", "Ore")
  (from, to) = preview_of(tab).writing(105, 400, 600)
  expect 430 < from < 480 and 520 < to < 570
}

test "a wrong order is headed as a guess, and the true one as fact, though it wasn't checked" {
  tab = open_bench()
  tab.click("History")
  tab.click("Check my order")
  tab.click("Poster")
  expect words_on(tab).contains(". My guess at the order: 1. Ashlarine 0.0%, 2. Fernspar")
  tab.click("Close")

  for name in ["Fernspar", "Tarnite"] { move_to_top(tab, name) }
  tab.click("Poster")
  expect words_on(tab).contains(". In order of growth: 1. Tarnite 0.0%, 2. Fernspar")
}

const moved_notice = "The view was moved to fill the circle with rock."
const exact_view = "Keep my exact view"

// Drags a point to the crosshairs in two goes, since it may start out of view.
fn scope_at(center: Point) -> Scope {
  var scope = Scope { tab: open_bench() }
  scope.center_on((scope.setting.center + center) / 2.0)
  scope.center_on(center)
  scope
}

fn has_view(print: Print, setting: Setting) -> Bool {
  wrong_spots(print, setting, Point { x: 500.0, y: 554.0 }, 1.0) <= 2
    and wrong_spots(
      print,
      Setting { ..setting, filters: :plain },
      Point { x: 866.0, y: 830.0 },
      0.2,
    ) <= 2
}

// Bare glass is black in the large view, and cream in the small one.
fn has_glass_at(print: Print, place: Point) -> Bool {
  cream = TestColor { r: 0xf1, g: 0xee, b: 0xe6, a: 255 }
  brightness(print.color_at(Point { x: 500.0, y: 554.0 } + place)) < 16
    and difference(print.color_at(Point { x: 866.0, y: 830.0 } + place * 0.2), cream) <= 4
}

test "near a corner the poster says that the view was moved, and can keep the exact one" {
  set_time_limit(3m)
  var scope = scope_at(Point { x: 20.0, y: 20.0 })
  for _ in 0..2 { scope.zoom_in() }
  tab = scope.tab
  tab.click("Poster")
  filled = Setting { center: Point { x: 93.75, y: 93.75 }, reach: 93.75 }
  outside = [Point { y: -200.0 }, Point { x: -200.0 }]
  expect has_view(preview_of(tab), filled)
  expect not outside.any(place => has_glass_at(preview_of(tab), place))
  expect tab.screen().contains(moved_notice) and not tab.is_checked(exact_view)

  tab.click(exact_view)
  expect not tab.screen().contains(moved_notice)
  for print in [preview_of(tab), :file(Thumbnail.of(downloaded(tab).body))] {
    expect has_view(print, scope.setting) and outside.all(place => has_glass_at(print, place))
  }

  tab.click("Close")
  tab.click("Poster")
  expect not tab.is_checked(exact_view) and has_view(preview_of(tab), filled)
}

// This compares with the eyepiece itself, which has the same cracks, while the model has none.
fn has_view_of(scope: Scope) -> Bool {
  print = preview_of(scope.tab)
  painting.spots(Specimen(), scope.setting, 60, margin: 3.0).all(spot => {
    difference(
      print.color_at(Point { x: 500.0, y: 554.0 } + spot.place),
      scope.color_at(spot.place),
    ) <= 3
  })
}

test "wherever she looks, the poster has her view, or else says so and offers it" {
  set_time_limit(3m)
  (x, y, zooms, degrees) = each(
    (256.0, 256.0, 0, 0),
    (256.0, 256.0, -1, 0),
    (280.0, 256.0, 0, 30),
    (400.0, 120.0, 2, 45),
    (256.0, 490.0, 3, 200),
    (500.0, 500.0, 1, 310),
  )

  var scope = if x == y == 256.0 { Scope { tab: open_bench() } } else { scope_at(Point { x, y }) }
  for _ in 0..zooms { scope.zoom_in() }
  if zooms < 0 { scope.zoom_out() }
  scope.turn_to(degrees)
  tab = scope.tab
  tab.click("Poster")

  has_glass = [x, y, 512.0 - x, 512.0 - y].any(gap => gap < scope.setting.reach)
  expect has_view_of(scope) == not has_glass
  expect tab.screen().contains("the rock that you were looking at") == not has_glass
  expect tab.screen().contains(moved_notice) == has_glass
    and tab.is_visible(exact_view) == has_glass
  if has_glass {
    tab.click(exact_view)
    expect has_view_of(scope)
  }
}

// How much ink each column of some writing has, which doesn't depend on the level that it's at.
// The first column is blank.
fn Print.columns(self, left: Int, right: Int, level: Int) -> List<Int> {
  List.filled_by(right - left, i => {
    List.filled_by(24, j => F64(level - 12 + j)).sum(y => {
      ink = @color_at(Point { x: F64(left + i), y }).g
      (ink - @color_at(Point { x: F64(left), y }).g).abs()
    })
  })
}

// The symbol and the share on each of a finished key's six lines, in the download.
fn key_of(tab: BrowserTab) -> List<[List<Int>; 2]> {
  print = Print.file(Thumbnail.of(downloaded(tab).body))
  List.filled_by(6, line => {
    level = 980 + 334 * (100 * line + 55) / 600
    [print.columns(479, 510, level), print.columns(850, 935, level - 3)]
  })
}

fn unlikeness(a: [Int], b: [Int]) -> Int { List.filled_by(a.size, i => (a[i] - b[i]).abs()).sum() }

test "each line of the key is about one mineral, whose symbol and share move with it" {
  set_time_limit(3m)
  tab = open_bench(saved: Specimen().all_labeled())
  tab.click("History")
  for name in ["Fernspar", "Tarnite"] { move_to_top(tab, name) }
  tab.click("Poster")
  expect words_on(tab).ends_with(
    "In order of growth: 1. Tarnite 11.3%, 2. Fernspar 12.8%, 3. Ashlarine 16.2%, "
      + "4. Honeyspar 18.8%, 5. Orielite 19.1%, 6. Vesperine 21.8%"
  )
  expect Specimen().slice.suite.minerals.map(it => it.symbol).join(" ") == "Tr Fn As Hs Or Vs"
  before = key_of(tab)

  // With the last one moved to the top, each of the others should be found one line lower.
  tab.click("Close")
  move_to_top(tab, "Vesperine")
  tab.click("Poster")
  after = key_of(tab)
  for part in 0..2 {
    found = before.map(line => {
      [0, 1, 2, 3, 4, 5].min_by(i => unlikeness(line[part], after[i][part])) else -1
    })

    expect found == [1, 2, 3, 4, 5, 0]
  }
}

// Which of the key's seven lines have writing between the name and the share.
fn measured_lines(print: Print) -> List<Int> {
  [0, 1, 2, 3, 4, 5, 6].filter(line => {
    (from, to) = print.writing(key_level(line) - 6, 720, 850)
    to - from > 100
  })
}

test "the poster and its download give her measured angles, each on its mineral's line" {
  set_time_limit(3m)
  tab = open_measuring()
  measure_three_grains(tab, Specimen())
  tab.click("Poster")
  expect words_on(tab).ends_with(
    "Honeyspar 0.0%, Orielite 5.1% measured 37° on 2 grains, Tarnite 0.0%, Vesperine 0.0%, Unlabeled 94.9%"
  )
  expect measured_lines(preview_of(tab)) == [3]
  expect measured_lines(:file(Thumbnail.of(downloaded(tab).body))) == [3]

  for button in ["Close", "Honeyspar", measure_switch, "Poster"] { tab.click(button) }
  expect words_on(tab).contains("% measured 37° on 1 grain, Orielite")
  expect words_on(tab).contains("% measured 36° on 1 grain, Tarnite")
  expect measured_lines(preview_of(tab)) == [2, 3]
}

test "the poster is the same with the lamp dimmed, and an L in its title leaves the lamp alone" {
  set_time_limit(3m)
  tab = open_bench()
  turn_to(tab, 63)
  click_grain(tab, Specimen(), 110, degrees: 63)
  for button in ["Orielite", "Poster"] { tab.click(button) }
  wait(50ms)
  (preview, file) = (colors_on(tab, css("#poster")), downloaded(tab).body)
  tab.click("Close")

  press_lamp_button(tab)
  tab.click("Poster")
  wait(50ms)
  expect colors_on(tab, css("#poster")) == preview and downloaded(tab).body == file

  // Two presses that got through would cancel out, so the lamp is looked at after each.
  for key in "L o v e l y space l u l l".split(' ') {
    tab.press_in("Title", key)
    expect tab.stored(:local, "dimmed") == "true"
  }

  expect tab.value("Title") == "Lovely lull"
  tab.click("Close")
  expect is_lamp_dimmed(tab)
}
