import test_tabs { TestColor }
import ../helpers { difference, open_bench }
import ../painting { Painting, Scope, is_clouded }

with test_tabs

fn scope_on(number: Int) -> Scope { Scope { tab: open_bench(address: "/?slice={number}") } }

// The model has no cracks or dust. They cover about one spot in 100, and without them all match.
fn expect_the_model(scope: Scope, painting: Painting) {
  spots = painting.spots(scope.setting, 100)
  wrong = spots.filter(spot => not is_clouded(scope.color_at(spot.place), spot.color))
  expect wrong.size <= 4
}

// These slices are of the three textures, and between them have every hue and kind of stripes.
test "at every zoom, the canvas shows each grain in the colors that its light gives" {
  set_time_limit(2m)
  painting = Painting(each(2, 7, 26))
  var scope = scope_on(painting.slice.number)
  scope.center_on(Point { x: 225.0, y: 290.0 })
  scope.zoom_out()
  expect scope.tab.is_disabled("Zoom out")
  for step in 0..7 {
    if step > 0 { scope.zoom_in() }
    scope.turn_to(23 + 53 * step)
    expect_the_model(scope, painting)
    if step % 3 == 0 {
      scope.set_filters(:plain)
      expect_the_model(scope, painting)
      scope.set_filters(:crossed)
    }
  }

  expect scope.tab.is_disabled("Zoom in")
}

// The colors of 16 pixels, which follow the stage round through whole quarter turns.
fn samples(scope: Scope, quarters: Int) -> List<TestColor> {
  List.filled_by(16, i => {
    var place = Point { x: F64(i % 4 * 117) - 180.5, y: F64(i / 4 * 113) - 165.5 }
    for _ in 0..quarters { place = place.sideways() }
    scope.color_at(place)
  })
}

// This compares the canvas only with itself, so it holds the rule even if the model should slip.
test "at every zoom, the picture is the same after each quarter turn" {
  set_time_limit(2m)
  var scope = scope_on(each(2, 7))
  scope.center_on(Point { x: 300.0, y: 230.0 })
  scope.zoom_out()
  for step in 0..7 {
    if step > 0 { scope.zoom_in() }
    start = 11 + 13 * step
    scope.turn_to(start)
    first = samples(scope, 0)
    for quarters in 1..4 {
      scope.turn_to(start + 90 * quarters)
      for i, color in samples(scope, quarters) { expect difference(color, first[i]) <= 12 }
    }
  }
}
