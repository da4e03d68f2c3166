import test_tabs { css, wait }
import ../helpers { Specimen, brightness, eyepiece, open_bench, text_of }
import ../painting { Scope, Setting }
import ../rock/grid { Point }
import ../rock/minerals { Mineral }
import ./camera { least_reach }
import ./tags

with test_tabs

// In plain light only a tag is dark at both of its ends, and above and below its letters. The
// crosshairs are drawn over it.
fn has_tag(scope: Scope, heart: Point) -> Bool {
  [Point { x: -11.0 }, Point { x: 11.0 }, Point { y: -6.5 }, Point { y: 6.5 }].all(offset => {
    place = scope.setting.place_of(heart) + offset
    min(place.x.abs(), place.y.abs()) < 2.0 or brightness(scope.color_at(place)) < 60
  })
}

fn tagged(scope: Scope, hearts: [Point]) -> List<Int> {
  List.filled_by(hearts.size, id => id).filter(id => has_tag(scope, hearts[id]))
}

// A tag is every point within 8 units of a level line that's 9 long.
fn overlap(a: Point, b: Point) -> Bool {
  Point { x: max((a.x - b.x).abs() - 9.0, 0.0), y: a.y - b.y }.length() < 16.0
}

fn whole_slice_labeled(specimen: Specimen) -> Scope {
  var scope = Scope {
    tab: open_bench(saved: specimen.all_labeled()),
    setting: Setting { reach: 376.0 },
  }

  scope.tab.click("Show the whole slice")
  scope.set_filters(:plain)
  scope
}

test "with the whole slice in view no two tags overlap, and the same ones show as it turns" {
  set_time_limit(3m)
  specimen = Specimen()
  var scope = whole_slice_labeled(specimen)
  shown = tagged(scope, specimen.hearts)
  for degrees in [0, 30, 45] {
    scope.turn_to(degrees)
    places = shown.map(id => scope.setting.place_of(specimen.hearts[id]))
    for i, place in places { expect not places[..i].any(other => overlap(place, other)) }
    expect tagged(scope, specimen.hearts) == shown
  }

  // An exhaustive search finds no more than these that stay apart all the way round.
  expect shown.size == 124
  expect text_of(scope.tab, ".labeled") == "146 of 146 grains labeled"
}

test "a grain whose tag was left off has it when it's chosen, or when she zooms in" {
  set_time_limit(3m)
  specimen = Specimen()
  var scope = whole_slice_labeled(specimen)
  hidden = List.filled_by(146, id => id).filter(id => not has_tag(scope, specimen.hearts[id]))
  expect hidden.size == 22
  for id in hidden {
    place = scope.setting.place_of(specimen.hearts[id])
    scope.tab.point_at(eyepiece, 360.0 + place.x, 360.0 + place.y)
    scope.tab.pointer_down()
    scope.tab.pointer_up()
    wait(50ms)
    expect has_tag(scope, specimen.hearts[id])
  }

  scope.tab.press("escape")
  scope.center_on(specimen.hearts[hidden[0]])
  for _ in 0..3 { scope.zoom_in() }
  expect has_tag(scope, specimen.hearts[hidden[0]])
}

test "at the closest zoom every grain has room for its tag" {
  specimen = Specimen(number: each(2, 26, 308))
  labels = Map.of(List.filled_by(specimen.hearts.size, id => id), id => (id, Mineral.tarnite))
  expect tags.with_room(labels, specimen.hearts, least_reach, none) == labels
}

test "a grain whose tag is left off is still colored in on the map" {
  specimen = Specimen()
  tab = whole_slice_labeled(specimen).tab
  tab.click("Map")
  wait(50ms)
  scale = tab.bounding_box(css("#map")).width / 512.0
  for heart in specimen.hearts {
    // The symbol may be over the heart itself.
    expect [-3.0, -1.5, 0.0, 1.5, 3.0].any(x => {
      brightness(tab.color_at(css("#map"), (heart.x + x) * scale, heart.y * scale)) > 100
    })
  }
}
