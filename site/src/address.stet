// Which slice the page's address asks for.
import router
import widgets/toasts
import ./rock/slice { SliceNumber, last_number }

pub const first_slice = 26

pub fn slice_number() -> SliceNumber { slice_asked_for() else first_slice }

// This is none if the address names a slice that doesn't exist.
fn slice_asked_for() -> SliceNumber? {
  name = router.query("slice") else ""
  if name.is_empty() { first_slice } else { SliceNumber.of(try name.to_int()) }
}

task report_missing_slice {
  restart on router.query("slice")

  if slice_asked_for() is not none { return }
  range = "They run from 1 to {last_number.with_commas()}."
  toasts.show(
    "There's no such slice, so no. {first_slice} was opened. {range}",
    kind: :warning,
    duration: 15s,
  )
}
