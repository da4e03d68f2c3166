// The person's own work on the slice that's on the bench, and the way to change it.
import storage
import widgets/toasts
import ./archive
import ./bench
import ./replay
import ./rock/minerals { Mineral }
import ./study/change { Change }
import ./study/labels { usable }
import ./study/notes { Note }
import ./study/order { is_order_of }

live survey = archive.survey_of(bench.slice.number)

// The switch isn't work on any slice, so it's kept apart.
live switch = storage.slot("measuring", false)

pub live is_measuring = @switch.value
pub live title = @survey.title
pub live labels = usable(bench.slice, @survey.labels)
pub live chosen_label = label_of_chosen()
pub live notes = notes.usable(bench.slice, @survey.notes)
pub live chosen_note = note_on_chosen() else Note {}

// The order in which the person thinks that the minerals grew, once they've said.
pub live order = if is_order_of(@survey.order, bench.slice.suite) {
  some(@survey.order)
} else {
  none
}

fn label_of_chosen() -> Mineral? { @labels.get(try bench.chosen) }

fn note_on_chosen() -> Note? { @notes.get(try bench.chosen) }

pub fn set_measuring(is_measuring: Bool) { @switch.set(is_measuring) }

// Naming a grain by the label that it already has takes the label off.
pub fn toggle_label(id: Size, mineral: Mineral) {
  if @labels.get(id) == some(mineral) {
    make(:remove_labels(Map.of([Int(id)], it => (it, mineral))))
  } else {
    make(:label(id, mineral))
  }
}

// Every change to her work comes through here. The melt hides her labels and notes, so a change to
// them would go unseen.
pub fn make(change: Change) {
  if change.is_to_labels_or_notes() and replay.shows_melt() { return show_melt_notice() }
  archive.save(bench.slice.number, change)
}

pub fn show_melt_notice() {
  toasts.show("Labels and notes can't change while the melt is showing.")
}
