import test_tabs { BrowserTab, css, wait }
import ./helpers { Specimen, label, open_bench }
import ./rock/grid { Point }

with test_tabs

fn words_on(tab: BrowserTab) -> Text { tab.attribute(css("#poster"), "aria-label") else "" }

test "a poster can be made before any work is done" {
  tab = open_bench()
  tab.click("Poster")
  tab.type("Title", "   ")
  expect words_on(tab)
    == "A Slice of Stone. 0 of 146 grains labeled. Minerals: Ashlarine 0.0%, "
      + "Fernspar 0.0%, Honeyspar 0.0%, Orielite 0.0%, Tarnite 0.0%, Vesperine 0.0%, Unlabeled 100.0%"
}

test "the poster has the person's title, name, map and order" {
  specimen = Specimen()
  id = specimen.in_view(:honeyspar)[0]
  percent = F64(specimen.slice.rock.owners.count(owner => owner == id)) / 2621.44
  tab = open_bench()
  label(tab, specimen, id, :tarnite)
  tab.click("History")
  tab.press_in("Move Tarnite", "space")
  tab.press("home")
  tab.press("space")
  tab.click("Poster")
  tab.type("Title", "Harbor Wall")
  tab.type("Your name", "Mary Anning")

  tab.reload()
  tab.click("Poster")
  wait(50ms)
  expect words_on(tab)
    == "Harbor Wall. 1 of 146 grains labeled by Mary Anning. In order of growth: "
      + "1. Tarnite {percent.to_fixed(1)}%, 2. Ashlarine 0.0%, 3. Fernspar 0.0%, 4. Honeyspar 0.0%, "
      + "5. Orielite 0.0%, 6. Vesperine 0.0%, Unlabeled {(100.0 - percent).to_fixed(1)}%"

  // The map is 360 units wide, and its corner is at (70, 954).
  at = (specimen.hearts[id] + Point { y: 9.0 }) * (360.0 / 512.0) + Point { x: 70.0, y: 954.0 }
  scale = tab.bounding_box(css("#poster")).width / 1000.0
  ink = tab.color_at(css("#poster"), at.x * scale, at.y * scale)
  expect (ink.r, ink.g, ink.b) == (0x74, 0xb4, 0xe8)
}

test "the download is a picture that's large enough to print" {
  set_time_limit(2m)
  tab = open_bench()
  tab.click("Poster")
  tab.click("Download")

  // The browser encodes the picture in real time, which one long wait would skip over.
  for _ in 0..8000 {
    if tab.downloads().is_empty() { wait(10ms) } else { break }
  }

  [file] = tab.downloads() else panic("there should be one download")
  frame = file.body.find_bytes([0xff, 0xc0]) else panic("it isn't a JPEG")
  expect file.name == "slice-of-stone-26.jpg"
  expect file.body.be16(frame + 7) == some(3000) and file.body.be16(frame + 5) == some(4242)
}
