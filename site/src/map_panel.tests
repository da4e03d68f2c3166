import test_tabs { BrowserTab, css, wait }
import ./helpers {
  Specimen, click_at, label, measure_switch, measure_three_grains, open_bench, open_measuring,
  text_of,
}
import ./rock/grid { cell_count }
import ./draw/polygon

with test_tabs

// Where a grain is on the map, a little to one side of its symbol.
fn spot(tab: BrowserTab, specimen: Specimen, id: Int) -> Point {
  (specimen.hearts[id] + Point { y: 8.0 }) * (tab.bounding_box(css("#map")).width / 512.0)
}

fn ink_of(tab: BrowserTab, specimen: Specimen, id: Int) -> (Int, Int, Int) {
  at = spot(tab, specimen, id)
  color = tab.color_at(css("#map"), at.x, at.y)
  (color.r, color.g, color.b)
}

fn percent_of(specimen: Specimen, ids: [Int]) -> Text {
  cells = specimen.slice.rock.owners.count(owner => ids.has(owner))
  (F64(cells) / 2621.44).to_fixed(1)
}

test "the map and its table follow the labels, even a wrong one" {
  specimen = Specimen()
  (blue, gold) = (specimen.in_view(:tarnite), specimen.in_view(:honeyspar))
  tab = open_bench()
  label(tab, specimen, blue[0], :tarnite)
  label(tab, specimen, gold[0], :tarnite)
  label(tab, specimen, gold[1], :honeyspar)
  tab.click("Map")
  wait(50ms)

  expect ink_of(tab, specimen, gold[0]) == (0x74, 0xb4, 0xe8)
  expect ink_of(tab, specimen, gold[1]) == (0xf5, 0xdc, 0x78)
  expect ink_of(tab, specimen, gold[2]) == (0x34, 0x31, 0x2c)

  rest = List.filled_by(146, id => id).filter(id => not [blue[0], gold[0], gold[1]].has(id))
  cells = tab.texts(css(".shares tbody :is(td, th)"))
  expect cells[..3] == ["Ashlarine", "0", "0.0%"]
  expect cells[6..9] == ["Honeyspar", "1", "{percent_of(specimen, [gold[1]])}%"]
  expect cells[12..15] == ["Tarnite", "2", "{percent_of(specimen, [blue[0], gold[0]])}%"]
  expect cells[18..] == ["Unlabeled", "143", "{percent_of(specimen, rest)}%"]
}

test "a finished map has every grain in its own ink" {
  specimen = Specimen(number: 2)
  grains = specimen.slice.rock.grains
  labels = List.filled_by(grains.size, id => "[{id},\"{grains[id].mineral.name}\"]").join(",")
  tab = open_bench(address: "/?slice=2")
  tab.store(:local, "surveys", `{"by_slice":[[2,{"labels":[` + labels + `]}]]}`)
  tab.click("Map")
  wait(50ms)

  // The spots keep clear of the borders, the symbols and the circle that shows the view.
  scale = tab.bounding_box(css("#map")).width / 512.0
  var checked = Set<Int>()
  for cell in 0..cell_count by 37 {
    (id, point) = (specimen.slice.rock.owners[cell], grid.middle_of(cell))
    figure = specimen.figures[id]
    is_clear = polygon.clearance(figure.outline, point) > 3.0
      and (point - figure.heart).length() > 15.0
      and ((point - grid.middle).length() - 240.0).abs() > 5.0
    if checked.has(id) or not is_clear { continue }
    checked.add(id)
    color = tab.color_at(css("#map"), point.x * scale, point.y * scale)
    expect "#{color.r.hex(2)}{color.g.hex(2)}{color.b.hex(2)}" == grains[id].mineral.ink
  }

  expect checked.size > 120
}

test "a click on the map chooses that grain" {
  specimen = Specimen()
  tab = open_bench()
  tab.click("Map")
  click_at(tab, css("#map"), spot(tab, specimen, specimen.in_view(:honeyspar)[0]))
  tab.click("Identify")
  tab.click("Give it a quarter turn")
  expect text_of(tab, ".findings dd").starts_with("Gold | No stripes")
}

test "labels are cleared only after a yes" {
  specimen = Specimen()
  tab = open_bench()
  label(tab, specimen, specimen.in_view(:tarnite)[0], :tarnite)
  tab.click("Map")
  tab.click("Clear my labels")
  tab.click("Cancel")
  expect tab.is_visible(css(".shares"))
  tab.click("Clear my labels")
  tab.click("Clear")
  expect not tab.is_visible(css(".shares"))
}

test "the map stays sharp when a phone is turned on its side" {
  tab = open_bench()
  tab.resize(360, 740)
  tab.click("Map")
  wait(50ms)
  upright = tab.bounding_box(css("#map")).width
  tab.resize(740, 360)
  wait(100ms)
  sideways = tab.bounding_box(css("#map")).width
  expect sideways > upright + 10.0
  expect (tab.attribute(css("#map"), "width")?.to_float() else 0.0).is_near(sideways, 1.0)
}

fn measured_rows(tab: BrowserTab) -> Text {
  tab.click("Map")
  rows = text_of(tab, ".shares :is(td, th):has(.measured)")
  tab.click("Identify")
  rows
}

test "the table gives the mean of her angles on the grains with each label" {
  tab = open_measuring()
  measure_three_grains(tab, Specimen())
  expect measured_rows(tab) == "Orielite measured 37° on 2 grains"
  tab.click("Honeyspar")
  for _ in 0..2 {
    expect measured_rows(tab)
      == "Honeyspar measured 37° on 1 grain | Orielite measured 36° on 1 grain"
    tab.click(measure_switch)
  }
}
