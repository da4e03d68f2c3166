import test_tabs
import ../helpers {
  Scope, Specimen, brightness, difference, go_to, measure_switch, open_bench, ruled_out, text_of,
}
import ../painting { is_clouded, is_unmarked }
import ../rock/minerals { Mineral }

with test_tabs

fn scope_on(number: Int) -> Scope { Scope { tab: open_bench(address: "/?slice={number}") } }

// The model has no cracks or dust. They cover about one spot in 100, and without them all match.
fn expect_the_model(scope: Scope, specimen: Specimen) {
  spots = painting.spots(specimen, scope.setting, 100)
  wrong = spots.filter(spot => not is_clouded(scope.color_at(spot.place), spot.color))
  expect wrong.size <= 4
}

// These slices are of the three textures, and between them have every hue and kind of stripes.
test "at every zoom, the canvas shows each grain in the colors that its light gives" {
  set_time_limit(2m)
  specimen = Specimen(number: each(2, 7, 26))
  var scope = scope_on(specimen.slice.number)
  scope.center_on(Point { x: 225.0, y: 290.0 })
  scope.zoom_out()
  expect scope.tab.is_disabled("Zoom out")
  for step in 0..7 {
    if step > 0 { scope.zoom_in() }
    scope.turn_to(23 + 53 * step)
    expect_the_model(scope, specimen)
    if step % 3 == 0 {
      scope.set_filters(:plain)
      expect_the_model(scope, specimen)
      scope.set_filters(:crossed)
    }
  }

  expect scope.tab.is_disabled("Zoom in")
}

// This compares the canvas only with itself, so it holds the rule even if the model's colors should
// slip. The browser smooths an edge a little differently once it's turned, so the spots keep clear
// of lines, though one may meet a crack.
test "at every zoom, the picture is the same after each quarter turn" {
  set_time_limit(2m)
  specimen = Specimen(number: each(2, 7))
  var scope = scope_on(specimen.slice.number)
  scope.center_on(Point { x: 300.0, y: 230.0 })
  scope.zoom_out()
  for step in 0..7 {
    if step > 0 { scope.zoom_in() }
    scope.turn_to(11 + 13 * step)
    points =
      painting.spots(specimen, scope.setting, 20).map(spot => scope.setting.point_at(spot.place))
    first = points.map(point => scope.color_of(point))
    for _ in 1..4 {
      scope.turn_to(scope.setting.degrees + 90)
      changes = List.filled_by(20, i => difference(scope.color_of(points[i]), first[i]))
      expect changes.count(change => change > 3) <= 1
    }
  }
}

// The grain of this mineral that has the most room round its heart, of those in the first view.
fn roomiest(specimen: Specimen, mineral: Mineral) -> Int {
  ids = List.filled_by(specimen.figures.size, id => id).filter(id => {
    specimen.slice.rock.grains[id].mineral == mineral
      and (specimen.hearts[id] - grid.middle).length() < 200.0
  })

  ids.max_by(id => polygon.clearance(specimen.figures[id].outline, specimen.hearts[id]))
    else panic("none is in view")
}

// How often a line of 20 cells goes from black to lit, or back. It steps over the crosshairs.
fn changes_along(scope: Scope, middle: Point, direction: Point) -> Int {
  places = List.filled_by(61, i => scope.setting.place_of(middle + direction * (F64(i - 30) / 3.0)))
  levels = places.filter(is_unmarked).map(place => brightness(scope.color_at(place)))
  are_lit = levels.filter(level => level <= 28 or level >= 50).map(level => level >= 50)
  List.filled_by(are_lit.size - 1, i => are_lit[i] != are_lit[i + 1]).count(it => it)
}

// This reads the stripes as a person does, and knows nothing of the shapes that were drawn.
test "when a grain goes dark, its stripes are the kind that the guide names" {
  set_time_limit(2m)
  (number, mineral) = each(
    (2, Mineral.tansite),
    (2, Mineral.tealine),
    (7, Mineral.vesperine),
    (26, Mineral.ashlarine),
    (4, Mineral.jaystone),
    (2, Mineral.damaskite),
    (7, Mineral.weftstone),
  )

  specimen = Specimen(number: number)
  id = roomiest(specimen, mineral)
  (grain, heart) = (specimen.slice.rock.grains[id], specimen.hearts[id])
  expect polygon.clearance(specimen.figures[id].outline, heart) > 12.0

  var scope = scope_on(number)
  scope.center_on(heart)
  for _ in 0..4 { scope.zoom_in() }
  scope.turn_to(specimen.darkest(id))

  // A line along the grain may stay on one stripe, so several are tried.
  along = Point.toward(angle.radians(grain.axis))
  across = along.sideways()
  offsets = [-5.5, -3.5, -1.5, 1.5, 3.5, 5.5]
  lengthwise = offsets.map(by => changes_along(scope, heart + across * by, along)).max() else 0
  crosswise = offsets.map(by => changes_along(scope, heart + along * by, across)).max() else 0
  match mineral.stripes {
    :plain => expect (crosswise, lengthwise) == (0, 0)
      and brightness(scope.color_of(heart + along * 3.0 + across * 2.0)) <= 28
    :halves => expect (crosswise, lengthwise) == (1, 0)
    :bands => expect crosswise >= 4 and lengthwise == 0
    :tartan => expect crosswise >= 4 and lengthwise >= 4
  }
}

// The most stripes that are met on any of several lines across a grain, black and lit by turns.
fn stripes_seen(scope: Scope, specimen: Specimen, id: Int) -> Int {
  figure = specimen.figures[id]
  along = Point.toward(angle.radians(specimen.slice.rock.grains[id].axis))
  counts = [-6.0, -4.0, -2.0, 0.0, 2.0, 4.0, 6.0].map(by => {
    line =
      List.filled_by(81, i => figure.heart + along * by + along.sideways() * (F64(i - 40) / 8.0))
    inside = line.filter(point => {
      polygon.contains(figure.outline, point) and polygon.clearance(figure.outline, point) > 0.2
    })

    levels = inside.map(point => brightness(scope.color_of(point)))
    are_lit = levels.filter(level => level <= 28 or level >= 100).map(level => level >= 100)
    List.filled_by(are_lit.size, i => i == 0 or are_lit[i] != are_lit[i - 1]).count(it => it)
  })

  counts.max() else 0
}

test "a sliver with fine stripes shows at least four, and that's a right note" {
  set_time_limit(2m)
  (number, id) = each((2669, 142), (663, 140), (19, 147))
  specimen = Specimen(number: number)
  (grain, heart) = (specimen.slice.rock.grains[id], specimen.hearts[id])
  var scope = scope_on(number)
  scope.center_on((grid.middle + heart) / 2.0)
  scope.center_on(heart + Point { x: 9.0, y: 9.0 })
  for _ in 0..5 { scope.zoom_in() }
  scope.turn_to(specimen.darkest(id))
  expect stripes_seen(scope, specimen, id) >= 4

  tab = scope.tab
  tab.click(measure_switch)
  go_to(tab, specimen, id)
  for button in ["Fine stripes", "Check my labels"] { tab.click(button) }
  expect text_of(tab, ".verdict p").starts_with("Your notes are right.")
  expect ruled_out(tab).contains("by stripes") and not ruled_out(tab).contains(grain.mineral.title)
}

// Whether the canvas is darker at a point than it is a little to either side.
fn has_line_at(scope: Scope, point: Point, aside: Point) -> Bool {
  sides = min(brightness(scope.color_of(point + aside)), brightness(scope.color_of(point - aside)))
  brightness(scope.color_of(point)) * 100 < sides * 92
}

// A line that was turned by even 3 degrees would miss these points, which are 16 cells
// apart.
test "the cleavage lines on the canvas run along each grain's axis" {
  set_time_limit(2m)
  specimen = Specimen(number: each(2, 26))
  var scope = scope_on(specimen.slice.number)
  for _ in 0..2 { scope.zoom_in() }
  scope.turn_to(37)
  scope.set_filters(each(Filters.plain, :crossed))

  var tried = 0, found = 0
  for id, figure in specimen.figures {
    along = Point.toward(angle.radians(specimen.slice.rock.grains[id].axis))
    aside = along.sideways() * 0.7
    for line in figure.cleavage {
      if (line.to - line.from).length() < 18.0 { continue }
      for point in [line.at(0.5) - along * 8.0, line.at(0.5) + along * 8.0] {
        is_readable = is_unmarked(scope.setting.place_of(point))
          and painting.is_even(specimen, id, point, 1.0)
          and painting.own_color(specimen, id, point, scope.setting).brightness() > 100
        if not is_readable { continue }
        tried += 1
        if has_line_at(scope, point, aside) { found += 1 }
      }
    }
  }

  expect tried >= 20 and found * 100 >= tried * 95
}

test "a click chooses the grain that owns the cell under it, however the view is set" {
  specimen = Specimen(number: 7)
  var scope = scope_on(7)
  scope.center_on(Point { x: 300.0, y: 210.0 })
  scope.zoom_in()
  scope.turn_to(230)
  var labels = Map<Int, Mineral>()
  for spot in painting.spots(specimen, scope.setting, 8) {
    if labels.has(spot.id) { continue }
    labels[spot.id] = specimen.slice.rock.grains[spot.id].mineral
    scope.click_at(spot.place)
    scope.tab.click(labels[spot.id].title)
  }

  saved = labels.map((id, mineral) => "[{id},\"{mineral.name}\"]").join(",")
  expect labels.size >= 6 and (scope.tab.stored(:local, "surveys") else "").contains("[{saved}]")
}
