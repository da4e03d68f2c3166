// The person's own work on each slice, which the browser keeps.
import storage
import widgets/toasts
import ./bench
import ./replay
import ./rock/minerals { Mineral }
import ./rock/slice { SliceNumber }
import ./study/labels { Labels, fill_in, take_off, usable }
import ./study/notes { Jotting, Note }
import ./study/order { is_order_of }
import ./study/work { Survey, Surveys, is_sound }

// Labels refer to grains by id, so this key stands for the slices in rock/fingerprint.tests.
const storage_key = "surveys"

live saved =
  storage.slot(storage_key, Surveys {}, from_text: read_saved, on.outside_change: _ = keep_unread())

live survey = @saved.value.by_slice.get(bench.slice.number) else Survey {}

// The switch isn't work on any slice, so it's kept apart.
live switch = storage.slot("measuring", false)

pub live is_measuring = @switch.value
pub live author = @saved.value.author
pub live title = @survey.title
pub live labels = usable(bench.slice, @survey.labels)
pub live chosen_label = label_of_chosen()
pub live notes = notes.usable(bench.slice, @survey.notes)
pub live chosen_note = note_on_chosen() else Note {}

// The order in which the person thinks that the minerals grew, once they've said.
pub live order = if is_order_of(@survey.order, bench.slice.suite) {
  some(@survey.order)
} else {
  none
}

// Each slice that has any work saved, with how many labels.
pub live begun = @saved.value.by_slice.keys().sorted().filter_map(number => label_count(number))

// The damaged text that the person was last told about.
var reported: Text? = none

task look_for_damage { _ = keep_unread() }

fn read_saved(text: Str) -> Surveys? { Surveys.from_saved(text) }

// If the saved text is damaged, this says so and keeps a copy, beside any earlier ones. It returns
// false if there's no room for that.
fn keep_unread() -> Bool {
  text = Storage.get(:local, storage_key) else return true
  if is_sound(text) { return true }
  if @reported != text {
    toasts.show("Some of your saved work couldn't be read.", kind: :warning, duration: 0s)
    @reported = text
  }

  var key = "{storage_key}.unread", count = 1
  while Storage.get(:local, key) is some(kept) {
    if kept == text { return true }
    count += 1
    key = "{storage_key}.unread.{count}"
  }

  Storage.set(:local, key, text)
}

// A save writes only what could be read, so the rest has to be copied first.
fn save(make_change: pure fn(edit Surveys)) {
  if keep_unread() {
    @saved.change(make_change)
  } else {
    toasts.show("That wasn't saved, as there's no room to keep your unread work.", kind: :error)
  }
}

fn label_count(number: Int) -> (SliceNumber, Int)? {
  work = try @saved.value.by_slice.get(number)
  if work == (Survey {}) { none } else { (try SliceNumber.of(number), work.labels.size) }
}

fn label_of_chosen() -> Mineral? { @labels.get(try bench.chosen) }

fn note_on_chosen() -> Note? { @notes.get(try bench.chosen) }

fn change(make_change: pure fn(edit Survey)) {
  number = bench.slice.number
  save(it => make_change(edit it.by_slice.get_or_insert(number, Survey {})))
}

// The melt hides her labels and notes, so a change to them would go unseen. If it's showing, this
// tells her so and returns false.
pub fn allows_changes() -> Bool {
  if not replay.shows_melt() { return true }
  toasts.show("Labels and notes can't change while the melt is showing.")
  false
}

fn change_grains(make_change: pure fn(edit Survey)) {
  if allows_changes() { save_grains(make_change) }
}

// Labels and notes are saved through this, which is what the claims in app.stet go by.
fn save_grains(make_change: pure fn(edit Survey)) { change(make_change) }

// Naming a grain by the label that it already has takes the label off.
pub fn toggle_label(id: Size, mineral: Mineral) {
  if @labels.get(id) == some(mineral) {
    remove_labels(Map.of([Int(id)], it => (it, mineral)))
  } else {
    change_grains(it => it.labels[id] = mineral)
  }
}

pub fn add_labels(offered: Labels) { change_grains(it => fill_in(edit it.labels, offered)) }

pub fn remove_labels(seen: Labels) { change_grains(it => take_off(edit it.labels, seen)) }

pub fn jot(id: Size, jotting: Jotting) {
  change_grains(it => notes.jot(edit it.notes, id, jotting))
}

pub fn set_measuring(is_measuring: Bool) { @switch.set(is_measuring) }

pub fn set_order(minerals: [Mineral]) { change(it => it.order = minerals) }

pub fn set_title(title: Str) { change(it => it.title = title) }

pub fn set_author(author: Str) { save(it => it.author = author) }
