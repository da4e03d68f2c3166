// Each way in which she can change her saved work.
import ../rock/minerals { Mineral }
import ./labels { Labels, fill_in, take_off }
import ./notes { Jotting, jot }
import ./work { Survey, Surveys }

pub type Change =
  | label(id: Size, mineral: Mineral)
  | add_labels(offered: Labels)
  | remove_labels(seen: Labels)
  | note(id: Size, jotting: Jotting)
  | order(List<Mineral>)
  | title(Text)
  | author(Text)

pub fn Change.is_to_labels_or_notes(self) -> Bool { self is not :order(_) | :title(_) | :author(_) }

// Makes the change to her work on one slice. Only her name is shared by them all.
pub fn Change.apply(self, edit surveys: Surveys, number: Int) {
  // These are what the claim in app.stet lets through while the melt is showing.
  claim if self is :order(_) | :title(_) | :author(_) {
    every slice: Int { has_same_grains(surveys, old surveys, slice) }
  }

  match self {
    :label(id, mineral) => survey_in(edit surveys, number).labels[id] = mineral
    :add_labels(offered) => fill_in(edit survey_in(edit surveys, number).labels, offered)
    :remove_labels(seen) => take_off(edit survey_in(edit surveys, number).labels, seen)
    :note(id, jotting) => jot(edit survey_in(edit surveys, number).notes, id, jotting)
    :order(minerals) => survey_in(edit surveys, number).order = minerals
    :title(title) => survey_in(edit surveys, number).title = title
    :author(author) => surveys.author = author
  }
}

fn survey_in(edit surveys: Surveys, number: Int) -> edit Survey {
  surveys.by_slice.get_or_insert(number, Survey {})
}

// Whether a slice has the same labels and notes in both.
spec fn has_same_grains(a: Surveys, b: Surveys, number: Int) -> Bool {
  (first, second) = (a.by_slice.get(number) else Survey {}, b.by_slice.get(number) else Survey {})
  first.labels == second.labels and first.notes == second.notes
}
