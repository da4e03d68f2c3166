// Someone's work on every slice, and how it's read back from the text that the browser keeps.
import json { Json }
import ../rock/minerals { Mineral }
import ../rock/slice { Slice, SliceNumber }
import ./labels { Labels }
import ./notes { Notes }

pub data Survey {
  labels: Labels = Map(),
  order: List<Mineral> = [],
  title: Text = "",
  notes: Notes = Map(),
}

pub Survey is Json

pub data Surveys { by_slice: Map<Int, Survey> = Map(), author: Text = "" }
pub Surveys is Json

// This is strict, since a field whose name is damaged would otherwise be skipped without a word.
fn read_whole(text: Str) -> Surveys? {
  some(json.decode_strict<Surveys>(text)) catch _ { none }
}

pub fn is_sound(text: Str) -> Bool { read_whole(text) is not none }

pub fn Surveys.from_saved(text: Str) -> Surveys { read_whole(text) else salvage(text) }

// One lost quote or bracket would mislead a parser about all that follows. So this looks for an
// entry at every bracket, and reads each by itself.
fn salvage(text: Str) -> Surveys {
  var work = json.try_decode<Surveys>(text) else Surveys { author: find_author(text) else "" }
  for at, byte in text.bytes {
    if byte == '[' and entry_at(text.bytes[at + 1..]) is some((number, survey)) {
      work.admit(number, survey)
    }
  }

  work
}

const number_and_comma = ascii_set("0123456789, \t\r\n")

// Reads a start such as `26,{"title":"Ore"}`. A title can look like an entry, but only like an
// empty one, since its quotes are escaped. So can a grain's notes, which have none of its fields.
fn entry_at(text: [u8]) -> (Int, Survey)? {
  brace = text.skip(0, number_and_comma)
  if text.get(brace) != some('{') { return none }
  number = try text[..brace].trim().strip_suffix(",")?.trim().utf8()?.to_int()
  survey = try json.try_decode<Survey>("\{{try up_to(text[brace + 1..], "}")}}")
  if survey == (Survey {}) { none } else { (number, survey) }
}

fn find_author(text: Str) -> Text? {
  values = text.split_text(`"author"`).list()[1..].filter_map(rest => rest.trim().strip_prefix(":"))
  json.try_decode<Text>(try up_to(try values.last(), ",}"))
}

// The text before the first of these marks that isn't in quotes or in braces.
fn up_to(text: [u8], marks: [u8]) -> Str? {
  var is_quoted = false, is_escaped = false, depth = 0
  for at, byte in text {
    if not is_quoted {
      if depth == 0 and marks.has(byte) { return text[..at].utf8() }
      if byte == '{' { depth += 1 } else if byte == '}' { depth -= 1 }
    }

    if byte == '"' and not is_escaped { is_quoted = not is_quoted }
    is_escaped = byte == '\\' and not is_escaped
  }

  text.utf8()
}

// Damage can give an entry another slice's number. The one that suits that rock better stays.
fn Surveys.admit(edit self, number: Int, survey: Survey) {
  claim every other, work in old @by_slice { other == number or @by_slice.get(other) == work }

  if @by_slice.get(number) is some(rival) {
    if rival == survey { return }
    slice = Slice.grow(SliceNumber.of(number) else return)
    if survey.fit(slice) <= rival.fit(slice) { return }
  }

  @by_slice[number] = survey
}

// Whether it names only this slice's minerals, and then how much work it has. Notes from another
// rock are mostly wrong, so they count as work only as far as the right ones outnumber the rest.
fn Survey.fit(self, slice: Slice) -> (Bool, Int, Int) {
  named = @labels.values() + @order
  var lead = 0
  for id, note in @notes {
    wrong = if slice.rock.grains.get(id) is some(grain) {
      note.wrong_count(grain)
    } else {
      note.size()
    }

    lead += note.size() - 2 * wrong
  }

  (named.all(mineral => slice.suite.minerals.has(mineral)), named.size + max(lead, 0), lead)
}
