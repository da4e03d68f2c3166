import json
import ../rock/minerals { Mineral }
import ./notes { Note }

fn survey(
  labels: [(Int, Mineral)],
  order: [Mineral],
  title: Str,
  notes: [(Int, Note)] = [],
) -> Survey {
  Survey { labels: Map.of(labels, it => it), order, title, notes: Map.of(notes, it => it) }
}

// A slip can turn one of these numbers into another, and the titles look like parts of the text.
// So do the notes, whose grains have the numbers of other entries.
fn entries() -> List<(Int, Survey)> {
  notes = [(2, Note { hue: :blue, stripes: :plain, dark_at: 30 }), (25, Note { dark_at: 2 })]
  [
    (26, survey([(0, :tarnite), (7, :orielite)], [], `[2,{}] "author":"A"`, notes: notes)),
    (2, survey([(7, :damaskite)], [:tansite, :damaskite], `é"}],[26,{`)),
    (25, survey([], [], `[2,{"title":"x"}]\`)),
    (7, survey([(3, :tealine)], [], "author", notes: [(26, Note { stripes: :halves })])),
  ]
}

const author = `Mary "[7,{}]" Anning`

// The saved text, with other text in place of one entry's.
fn saved_with(place: Int, damaged: Str) -> Text {
  var texts = entries().map(entry => json.encode(entry))
  texts[place] = damaged
  `{"by_slice":[` + texts.join(",") + `],"author":` + json.quote(author) + "}"
}

fn expect_the_rest_is_read(place: Int, damaged: Str) {
  found = Surveys.from_saved(saved_with(place, damaged))
  for i, (number, work) in entries() {
    expect i == place or (damaged, found.by_slice.get(number)) == (damaged, some(work))
  }

  expect found.author == author
}

const scraps: List<Text> = [
  "", "\"", "\\", "[", "]", "\{", "}", ",", ":", " ", "2", "6", "x", "null", "quartz", "]]", "}]",
  "[2,\{", "[7,\{}],", "\"author\":",
]

fn splice(text: Str, at: Int, length: Int, scrap: Str) -> Text {
  concat([text.bytes[..at], scrap.bytes, text.bytes[min(at + length, text.size)..]]).utf8_lossy()
}

test "no slip of one character in an entry costs any other, or her name" {
  place = each(0..4)
  text = json.encode(entries()[place])
  for at in 0..text.size {
    for scrap in scraps {
      for length in 0..2 {
        expect_the_rest_is_read(place, splice(text, at, length, scrap))
      }
    }
  }
}

test "nor does any heavier damage" (place: u8, slips: List<(u8, u8, u8)>) {
  var text = json.encode(entries()[place % 4])
  for (at, length, scrap) in slips {
    text = splice(text, Int(at) % (text.size + 1), length % 16, scraps[Int(scrap) % scraps.size])
  }

  expect_the_rest_is_read(place % 4, text)
}

test "text that's cut short keeps every entry before the cut" {
  text = saved_with(0, json.encode(entries()[0]))
  for size in 0..text.size {
    start = text.first_bytes(size)
    found = Surveys.from_saved(start)
    expect not is_sound(start)
    for (number, work) in entries() {
      if start.contains(json.encode((number, work))) { expect found.by_slice.get(number) == work }
    }
  }
}

test "whatever was saved is read back as it was" (work: Surveys) {
  expect Surveys.from_saved(json.encode(work)) == work and is_sound(json.encode(work))
}

test "an entry with another slice's number doesn't take its place, before it or after" {
  place = each(0, 2)
  expect_the_rest_is_read(
    place,
    `[2,{"labels":[[1,"tarnite"],[2,"tarnite"],[3,"tarnite"],[7,"orielite"]]}]`,
  )
  expect_the_rest_is_read(place, `[2,{"title":"Ore"}]`)
}

test "notes keep their slice's place from a stray entry, and stray notes don't take another's" {
  // These are right for grain 110 of slice 26.
  noted = `{"notes":[[110,{"hue":"gold","stripes":"plain","dark_at":36}]]}`
  (number, own, stray) = each(
    (26, noted, `{"title":"Ore"}`),
    (26, noted, `{"labels":[[1,"tarnite"]]}`),
    (
      26,
      noted,
      `{"notes":[[1,{"hue":"coral"}],[2,{"hue":"gold"}],[3,{"dark_at":5}],[999,{"dark_at":5}]]}`,
    ),
    (26, `{"labels":[[1,"tarnite"]],"notes":[[1,{"hue":"coral","dark_at":5}]]}`, `{"title":"Ore"}`),
    (2, `{"title":"Ore"}`, noted),
    (2, `{"labels":[[7,"damaskite"]]}`, noted),
  )

  (first, second) = each((own, stray), (stray, own))
  text = `{"by_slice":[` + "[{number},{first}],[{number},{second}]]}"
  expect not is_sound(text)
    and Surveys.from_saved(text).by_slice[number] == json.decode<Survey>(own)
}

test "a note that the notebook couldn't have made is damage" {
  note = each(`{"dark_at":46}`, `{"dark_at":-1}`, `{"hue":"teal"}`, `{"strpes":"plain"}`)
  expect not is_sound(`{"by_slice":[[26,{"notes":[[110,` + note + `]]}]]}`)
}

test "text that was laid out by hand is read too" {
  text = json.pretty(`{"author":"Mary","by_slice":[[26,{"order":["quartz"]}],[2,{"title":"Ore"}]]}`)
  expect Surveys.from_saved(text)
    == Surveys { by_slice: Map.of([2], it => (it, Survey { title: "Ore" })), author: "Mary" }
}

test "a damaged name of a field is noticed, and costs only what it must" {
  for text in [
    `{"by_slice":[[2,{"lbels":[[7,"tarnite"]],"title":"Ore"}]]}`,
    `{"by_slce":[[2,{"title":"Ore"}]]}`,
    `{"by_slice":[[2,{"title":"Ore"}]],"author":7}`,
  ] {
    expect not is_sound(text) and Surveys.from_saved(text).by_slice[2].title == "Ore"
  }
}
