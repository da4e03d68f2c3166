import test_tabs { BrowserTab, css, wait }
import ../helpers {
  Scope, Setting, Specimen, brightness, difference, eyepiece, label, open_bench, pixel_of, text_of,
}
import ../rock/grid { Point }
import ../rock/minerals { Mineral }
import ./camera { least_reach }
import ./tags

with test_tabs

// In plain light only a tag is dark at both of its ends, and above and below its letters. The
// crosshairs are drawn over it.
fn has_tag(scope: Scope, heart: Point) -> Bool {
  [Point { x: -11.0 }, Point { x: 11.0 }, Point { y: -6.5 }, Point { y: 6.5 }].all(offset => {
    place = scope.setting.place_of(heart) + offset
    min(place.x.abs(), place.y.abs()) < 2.0 or brightness(scope.color_at(place)) < 60
  })
}

fn tagged(scope: Scope, hearts: [Point]) -> List<Int> {
  List.filled_by(hearts.size, id => id).filter(id => has_tag(scope, hearts[id]))
}

// A tag is every point within 8 units of a level line that's 9 long.
fn overlap(a: Point, b: Point) -> Bool {
  Point { x: max((a.x - b.x).abs() - 9.0, 0.0), y: a.y - b.y }.length() < 16.0
}

fn whole_slice_labeled(specimen: Specimen) -> Scope {
  var scope = Scope {
    tab: open_bench(saved: specimen.all_labeled()),
    setting: Setting { reach: 376.0 },
  }

  scope.tab.click("Show the whole slice")
  scope.set_filters(:plain)
  scope
}

test "with the whole slice in view no two tags overlap, and the same ones show as it turns" {
  set_time_limit(3m)
  specimen = Specimen()
  var scope = whole_slice_labeled(specimen)
  shown = tagged(scope, specimen.hearts)
  for degrees in [0, 30, 45] {
    scope.turn_to(degrees)
    places = shown.map(id => scope.setting.place_of(specimen.hearts[id]))
    for i, place in places { expect not places[..i].any(other => overlap(place, other)) }
    expect tagged(scope, specimen.hearts) == shown
  }

  // An exhaustive search finds no more than these that stay apart all the way round.
  expect shown.size == 124
  expect text_of(scope.tab, ".labeled") == "146 of 146 grains labeled"
}

test "a grain whose tag was left off has it when it's chosen, or when she zooms in" {
  set_time_limit(3m)
  specimen = Specimen()
  var scope = whole_slice_labeled(specimen)
  hidden = List.filled_by(146, id => id).filter(id => not has_tag(scope, specimen.hearts[id]))
  expect hidden.size == 22
  for id in hidden {
    scope.click_at(scope.setting.place_of(specimen.hearts[id]))
    wait(50ms)
    expect has_tag(scope, specimen.hearts[id])
  }

  scope.tab.press("escape")
  scope.center_on(specimen.hearts[hidden[0]])
  for _ in 0..3 { scope.zoom_in() }
  expect has_tag(scope, specimen.hearts[hidden[0]])
}

test "at the closest zoom every grain has room for its tag" {
  specimen = Specimen(number: each(2, 26, 308))
  labels = Map.of(List.filled_by(specimen.hearts.size, id => id), id => (id, Mineral.tarnite))
  expect tags.with_room(labels, specimen.hearts, least_reach, none) == labels
}

test "a grain whose tag is left off is still colored in on the map" {
  specimen = Specimen()
  tab = whole_slice_labeled(specimen).tab
  tab.click("Map")
  wait(50ms)
  scale = tab.bounding_box(css("#map")).width / 512.0
  for heart in specimen.hearts {
    // The symbol may be over the heart itself.
    expect [-3.0, -1.5, 0.0, 1.5, 3.0].any(x => {
      brightness(tab.color_at(css("#map"), (heart.x + x) * scale, heart.y * scale)) > 100
    })
  }
}

// Reads the first letter of a symbol as a T or an H. In any font, the left edge of a T is only the
// tip of its bar, and that of an H is a whole stem. The middle and the type's size are in pixels.
fn first_letter(tab: BrowserTab, canvas: Str, middle: Point, size: F64, step: F64) -> Str {
  corner = middle - Point { x: 0.95 * size, y: 0.45 * size }
  ground = tab.color_at(canvas, corner.x, middle.y)
  for x in 0..(size / step).to_int_clamped() {
    inks = List.filled_by((0.9 * size / step).to_int_clamped(), y => {
      difference(tab.color_at(canvas, corner.x + F64(x) * step, corner.y + F64(y) * step), ground)
    })

    height = F64(inks.count(ink => ink > 40)) * step
    if height > 0.0 {
      return if height < 0.45 * size { "T" } else { "H" }
    }
  }

  ""
}

test "a grain is marked with her label and not its true name, on the rock and on both maps" {
  set_time_limit(3m)
  (specimen, mineral) = (Specimen(), each(Mineral.tarnite, Mineral.honeyspar))
  (heart, letter) = (specimen.hearts[96], mineral.symbol[..1])
  expect specimen.slice.rock.grains[96].mineral == :honeyspar
  tab = open_bench()
  tab.resize(1280, 800, pixel_ratio: 2.0)
  label(tab, specimen, 96, mineral)
  tab.press("escape")
  tab.click("Map")
  wait(50ms)
  expect first_letter(tab, eyepiece, pixel_of(tab, heart), 10.5, 0.5) == letter

  map_scale = tab.bounding_box(css("#map")).width / 512.0
  expect first_letter(tab, css("#map"), heart * map_scale, 13.0 * map_scale, 0.5) == letter

  // The poster is 1000 units wide. Its map is 360 wide, with its corner at (70, 954).
  tab.click("Poster")
  wait(50ms)
  unit = tab.bounding_box(css("#poster")).width / 1000.0
  middle = (heart * (360.0 / 512.0) + Point { x: 70.0, y: 954.0 }) * unit
  expect first_letter(tab, css("#poster"), middle, 10.5 * 360.0 / 512.0 * unit, unit) == letter
}

// The middle of the protractor's number, 88 units from the heart and halfway between its arms.
fn number_place(scope: Scope, specimen: Specimen, id: Int) -> Point {
  lines = F64((specimen.slice.rock.grains[id].axis + 100 * scope.setting.degrees) % 18_000) / 100.0
  between = 180.0 + (lines + (lines / 90.0).round() * 90.0) / 2.0
  scope.setting.place_of(specimen.hearts[id]) + Point.toward(between.to_radians()) * 88.0
}

test "no tag hides any of the protractor's number, even one that's just where the number is" {
  set_time_limit(3m)
  specimen = Specimen()
  var scope = whole_slice_labeled(specimen)
  scope.turn_to(each(0, 18))
  tab = scope.tab
  tags = tagged(scope, specimen.hearts).map(id => scope.setting.place_of(specimen.hearts[id]))
  crowded = List.filled_by(146, id => id).filter(id => {
    tags.any(tag => (tag - number_place(scope, specimen, id)).length() < 6.0)
  })

  for id in crowded[..3] {
    scope.click_at(scope.setting.place_of(specimen.hearts[id]))

    // The number is the same with the labels shown and hidden.
    corner = number_place(scope, specimen, id) - Point { x: 9.0, y: 4.0 }
    [shown, hidden] = List.filled_by(2, _ => {
      wait(50ms)
      pixels = List.filled_by(
        19 * 5,
        i => scope.color_at(corner + Point { x: F64(i % 19), y: F64(i / 19 * 2) }),
      )
      tab.click("Show my labels")
      pixels
    }) else panic("there are two")

    expect shown == hidden and shown.any(color => brightness(color) > 180)
    expect shown.count(color => brightness(color) < 20) > 20
  }
}
