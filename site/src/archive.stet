// The browser's copy of her work on every slice, and the care of any text there that's damaged.
import storage
import widgets/toasts
import ./rock/slice { SliceNumber }
import ./study/change { Change }
import ./study/work { Survey, Surveys, is_sound }

// Labels refer to grains by id, so this key stands for the slices in for_tests/fingerprint.tests.
const storage_key = "surveys"

live saved =
  storage.slot(storage_key, Surveys {}, from_text: read_saved, on.outside_change: _ = keep_unread())

pub live author = @saved.value.author

// Each slice that has any work saved, with how many labels.
pub live begun = @saved.value.by_slice.keys().sorted().filter_map(number => label_count(number))

fn label_count(number: Int) -> (SliceNumber, Int)? {
  work = try @saved.value.by_slice.get(number)
  if work == (Survey {}) { none } else { (try SliceNumber.of(number), work.labels.size) }
}

pub fn survey_of(number: SliceNumber) -> Survey { @saved.value.by_slice.get(number) else Survey {} }

// A save writes only what could be read, so the rest has to be copied first.
pub fn save(number: SliceNumber, change: Change) {
  if keep_unread() {
    @saved.change(it => change.apply(edit it, number))
  } else {
    toasts.show("That wasn't saved, as there's no room to keep your unread work.", kind: :error)
  }
}

// The damaged text that the person was last told about.
var reported: Text? = none

task look_for_damage { _ = keep_unread() }

fn read_saved(text: Str) -> Surveys? { Surveys.from_saved(text) }

// If the saved text is damaged, this says so and keeps a copy, beside any earlier ones. It returns
// false if there's no room for that.
fn keep_unread() -> Bool {
  text = Storage.get(:local, storage_key) else return true
  if is_sound(text) { return true }
  if @reported != text {
    toasts.show("Some of your saved work couldn't be read.", kind: :warning, duration: 0s)
    @reported = text
  }

  var key = "{storage_key}.unread", count = 1
  while Storage.get(:local, key) is some(kept) {
    if kept == text { return true }
    count += 1
    key = "{storage_key}.unread.{count}"
  }

  Storage.set(:local, key, text)
}
