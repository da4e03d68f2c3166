// The person's own work on each slice, which the browser keeps.
import storage
import ./bench
import ./rock/minerals { Mineral }
import ./rock/slice { SliceNumber }
import ./study/labels { Labels, fill_in, take_off, usable }
import ./study/order { is_order_of }
import ./study/work { Survey, Surveys }

// Labels refer to grains by id, so this key stands for the slices in rock/fingerprint.tests.
live saved = storage.slot("surveys", Surveys {}, from_text: read_saved)
live survey = @saved.value.by_slice.get(bench.slice.number) else Survey {}

pub live author = @saved.value.author
pub live title = @survey.title
pub live labels = usable(bench.slice, @survey.labels)
pub live chosen_label = label_of_chosen()

// The order in which the person thinks that the minerals grew, once they've said.
pub live order = if is_order_of(@survey.order, bench.slice.suite) {
  some(@survey.order)
} else {
  none
}

// Each slice that has any work saved, with how many labels.
pub live begun = @saved.value.by_slice.keys().sorted().filter_map(number => label_count(number))

fn read_saved(text: Str) -> Surveys? { Surveys.from_saved(text) }

fn label_count(number: Int) -> (SliceNumber, Int)? {
  work = try @saved.value.by_slice.get(number)
  if work == (Survey {}) { none } else { (try SliceNumber.of(number), work.labels.size) }
}

fn label_of_chosen() -> Mineral? { @labels.get(try bench.chosen) }

fn change(make_change: pure fn(edit Survey)) {
  number = bench.slice.number
  @saved.change(it => make_change(edit it.by_slice.get_or_insert(number, Survey {})))
}

// Naming a grain by the label that it already has takes the label off.
pub fn toggle_label(id: Size, mineral: Mineral) {
  if @labels.get(id) == some(mineral) {
    remove_labels(Map.of([Int(id)], it => (it, mineral)))
  } else {
    change(it => it.labels[id] = mineral)
  }
}

pub fn add_labels(offered: Labels) { change(it => fill_in(edit it.labels, offered)) }

pub fn remove_labels(seen: Labels) { change(it => take_off(edit it.labels, seen)) }

pub fn set_order(minerals: [Mineral]) { change(it => it.order = minerals) }

pub fn set_title(title: Str) { change(it => it.title = title) }

pub fn set_author(author: Str) { @saved.change(it => it.author = author) }
