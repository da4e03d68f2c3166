// If one of these fails, people's saved labels would land on other grains, and their links would
// show other rocks. Don't just record new fingerprints. Undo the change, or else give archive.stet
// a new storage key too.
import random
import ../rock/minerals { Mineral }
import ../rock/slice { SliceNumber, Texture, last_number }
import ../rock/suite { Suite }

const published: List<(SliceNumber, Text)> = [
  (1, "f54faa5e80402165"),
  (2, "1f470eba65f52bfd"),
  (7, "ef904175af701882"),
  (8, "b848add9fc95e6bc"),
  (15, "9c659df5cf35d1c2"),
  (26, "3eed43b1bae89b40"),

  // Of all the rocks that are kept, these have the shortest border and the smallest grain.
  (831, "ce461d27ae1142ce"),
  (3553, "20544c9925ea888a"),

  // These are grown again, since a border or a grain was one cell short.
  (9523, "b4e2f1a7700c9673"),
  (9535, "3a11a780c6bce19e"),

  // This one takes three tries.
  (2611, "72253e4d93ddfc14"),
]

test "slices of every texture and mineral are, cell for cell, as they were published" {
  var textures = Set<Texture>(), minerals = Set<Mineral>()
  for (number, expected) in published {
    slice = Slice.grow(number)
    expect (number, of_slice(slice)) == (number, expected)
    textures.add(slice.texture)
    for mineral in slice.suite.minerals { minerals.add(mineral) }
  }

  expect textures.size == Texture.all.size and minerals.size == Mineral.all.size
}

// Growing them all is left to slow/every_slice.sh. These are the first draws of `Slice.grow`.
test "all 9,999 numbers choose the texture and the minerals that they were published with" {
  var choices = ""
  for number in 1..=last_number {
    var rng = random.new(number)
    names = Suite.choose(edit rng).minerals.map(mineral => mineral.name)
    choices.add("{Texture.all[rng.below(Texture.all.size)].name} {names.join(",")}\n")
  }

  expect of_bytes(choices) == "7a05ba5db72e14e9"
}
