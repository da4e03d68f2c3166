import test_tabs { open_blank_tab, wait }
import ./helpers { eyepiece, pixel_of, text_of }
import ./rock/grid { Point }

with test_tabs

// What the published page saved for someone who worked on slice 2, which is a spotted rock.
const saved_earlier =
  `{"by_slice":[[2,{"labels":[[7,"damaskite"],[22,"tarnite"],[112,"kindlespar"]],`
    + `"order":["tansite","damaskite","tarnite","tealine","embrite","kindlespar"],`
    + `"title":"Harbor Wall"}]],"author":"Mary Anning"}`

// The places are written out, since a slice that the test grew would change along with the page's.
test "work that was saved earlier is still on the same grains, and still right" {
  tab = open_blank_tab()
  tab.set_reduced_motion(true)
  tab.resize(1280, 800)
  tab.store(:local, "surveys", saved_earlier)
  tab.visit("/?slice=2")
  wait(50ms)
  for (x, y, name) in [
    (187.0, 107.0, "Damaskite"), (385.0, 275.0, "Tarnite"), (397.0, 335.0, "Kindlespar"),
  ] {
    pixel = pixel_of(tab, Point { x, y })
    tab.point_at(eyepiece, pixel.x, pixel.y)
    tab.pointer_down()
    tab.pointer_up()
    expect text_of(tab, ".species[aria-pressed=true] strong") == name
  }

  tab.click("Check my labels")
  expect text_of(tab, ".verdict p").starts_with("All 3 labels are right.")
  tab.click("History")
  tab.click("Check my order")
  expect text_of(tab, ".ruling") == "That's the order in which they grew."
  tab.click("Poster")
  expect tab.value("Title") == "Harbor Wall" and tab.value("Your name") == "Mary Anning"
}
