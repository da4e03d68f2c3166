// The lamp's setting. draw/eyepiece.tests has what it does to the picture.
import test_tabs { css, wait }
import ./helpers {
  colors_on, eyepiece, is_lamp_dimmed, open_bench, open_slice, press_lamp_button, saved_earlier,
  text_of,
}

with test_tabs

test "the lamp's setting outlasts a change of slice and a reload" {
  set_time_limit(2m)
  tab = open_bench()
  press_lamp_button(tab)
  open_slice(tab, 2)
  dimmed = colors_on(tab, eyepiece)
  tab.reload()
  wait(50ms)
  expect is_lamp_dimmed(tab) and colors_on(tab, eyepiece) == dimmed

  press_lamp_button(tab)
  tab.reload()
  wait(50ms)
  expect not is_lamp_dimmed(tab) and colors_on(tab, eyepiece) != dimmed
}

test "with no setting saved the lamp is at full, and dimming it leaves her work alone" {
  work = saved_earlier.replace(`"title"`, `"notes":[[7,{"dark_at":21}]],"title"`)
  tab = open_bench(address: "/?slice=2", saved: work)
  expect not is_lamp_dimmed(tab) and tab.count(css("[data-kind]")) == 0
  expect text_of(tab, ".labeled") == "3 of 182 grains labeled"
  press_lamp_button(tab)
  expect tab.stored(:local, "surveys") == work
  expect tab.stored_keys(:local).sorted() == ["dimmed", "surveys"]
}

test "two tabs share the lamp, and a press in either one changes it" {
  (first, second) = (open_bench(), open_bench())
  press_lamp_button(first)
  expect is_lamp_dimmed(first) and is_lamp_dimmed(second)
  press_lamp_button(second)
  expect not is_lamp_dimmed(first) and not is_lamp_dimmed(second)
}

test "the lamp still dims when there's no room to save its setting" {
  tab = open_bench()
  tab.set_storage_full(true)
  press_lamp_button(tab)
  expect is_lamp_dimmed(tab)
  press_lamp_button(tab)
  expect not is_lamp_dimmed(tab)
}
