import test_tabs { css, wait }
import ./helpers {
  Specimen, brightness, click_at, click_grain, color_of, drag_across, eyepiece, open_bench, text_of,
  turn_to,
}
import ./rock/grid { Point }

with test_tabs

const unknown = "Turn until it's dark"

test "the notebook records each finding only when the stage has shown it" {
  specimen = Specimen()
  id = specimen.in_view(:tarnite)[0]
  grain = specimen.slice.rock.grains[id]
  dark = specimen.darkest(id)

  tab = open_bench()
  expect tab.is_visible("Click any grain")
  turn_to(tab, dark + 10)
  click_grain(tab, specimen, id, degrees: dark + 10)
  expect text_of(tab, ".findings dd") == "Turn until it's bright | {unknown} | {unknown}"
  turn_to(tab, dark + 40)
  expect text_of(tab, ".findings dd") == "Blue | {unknown} | {unknown}"
  turn_to(tab, dark + 95)
  lean = (grain.axis + 100 * (dark + 95)) % 9000
  expect text_of(tab, ".lean") == "Right now its lines lean {(min(lean, 9000 - lean) + 50) / 100}°."
  expect text_of(tab, ".findings dd") == "Blue | No stripes | {(3050 + grain.skew) / 100}°"
}

test "a quarter turn reads a striped grain, and its findings are kept while another is chosen" {
  specimen = Specimen()
  id = specimen.in_view(:ashlarine)[0]
  findings = "Silver | Fine stripes | {(2250 + specimen.slice.rock.grains[id].skew) / 100}°"

  tab = open_bench()
  click_grain(tab, specimen, id)
  tab.click("Give it a quarter turn")
  expect text_of(tab, ".degrees") == "90°" and text_of(tab, ".findings dd") == findings
  click_grain(tab, specimen, specimen.in_view(:tarnite)[0], degrees: 90)
  expect tab.texts(css(".findings dd"))[2] == unknown
  click_grain(tab, specimen, id, degrees: 90)
  expect text_of(tab, ".findings dd") == findings
}

test "turning in plain light shows nothing" {
  specimen = Specimen()
  tab = open_bench()
  tab.click("Plain light")
  click_grain(tab, specimen, specimen.in_view(:tarnite)[0])
  turn_to(tab, 120)
  expect text_of(tab, ".findings dd") == "Turn until it's bright | {unknown} | {unknown}"
  tab.click("Cross the filters to test it")
  expect tab.attribute("Crossed filters", "aria-pressed") == some("true")
}

test "a drag chooses nothing, Enter chooses what's under the crosshairs, and bare glass clears it" {
  tab = open_bench()
  drag_across(tab, Point { x: 300.0, y: 300.0 }, Point { x: 330.0, y: 300.0 })
  expect tab.is_visible("Click any grain")
  tab.press_in(eyepiece, "enter")
  expect not tab.is_visible("Click any grain")

  tab.click("Show the whole slice")
  wait(50ms)
  click_at(tab, eyepiece, Point { x: 340.0, y: 80.0 })
  expect tab.is_visible("Click any grain")
}

test "the light curve pinches in where the grain is dark, and swells halfway between" {
  specimen = Specimen()
  id = specimen.in_view(:tarnite)[0]
  dark = specimen.darkest(id)

  tab = open_bench()
  click_grain(tab, specimen, id)
  for _ in 0..4 { tab.click("Give it a quarter turn") }
  points = (tab.attribute(css(".petals"), "d") else "").split_text(" L ").list()[1..]
  radii = points.map(point => {
    [x, y] = point.words().list().filter_map(word => word.to_float()) else panic("not a point")
    x.hypot(y)
  })

  for quarter in 0..4 {
    expect radii[(dark + 90 * quarter) % 360] < 4.0
      and radii[(dark + 90 * quarter + 45) % 360] > 45.0
  }
}

test "the protractor's tag sits between the grain's lines and the nearer crosshair" {
  specimen = Specimen()
  id = specimen.in_view(:ashlarine)[0]

  // This turns the lines to lean 20 degrees clockwise from upright.
  stage = (29_000 - specimen.slice.rock.grains[id].axis).floor_mod(36_000) / 100
  tab = open_bench()
  tab.click("Plain light")
  click_grain(tab, specimen, id)
  turn_to(tab, stage)

  // The tag is 88 units from the heart, and this spot is on it just beside its digits.
  on_screen = Point.toward((-80.0).to_radians()) * 88.0 + Point { x: -10.5 }
  on_slice = on_screen.turned(F64(-stage).to_radians()) * (240.0 / 326.0)
  expect brightness(color_of(tab, specimen.hearts[id] + on_slice, degrees: stage)) < 80
}

test "the chosen grain stays where it is while the buttons zoom in" {
  specimen = Specimen()
  id = specimen.in_view(:tarnite)[0]
  tab = open_bench()
  click_grain(tab, specimen, id)
  tab.click("Tarnite")
  for _ in 0..3 { tab.click("Zoom in") }
  tab.press("escape")
  click_grain(tab, specimen, id)
  expect text_of(tab, ".species[aria-pressed=true] strong") == "Tarnite"
}
