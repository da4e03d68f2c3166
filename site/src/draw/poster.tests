test "the subtitle names the rock, and each line of the key describes its mineral" {
  labels = Map.of([110], id => (id, Mineral.orielite))
  poster = Poster("Ore", "Mary", Slice.grow(26), labels, Notes(), none)
  expect poster.subtitle == "Studded rock, slice no. 26, between crossed filters"
  lines = poster.key_lines().map(it => "{it.symbol} | {it.name} | {it.details} | {it.percent}")
  expect lines.size == 7
  expect lines[0] == "As | Ashlarine | Silver · fine stripes · dark near 22° · 0 grains | 0.0%"
  expect lines[3] == "Or | Orielite | Gold · no stripes · dark near 35° · 1 grain | 3.1%"
  expect lines[6] == " | Unlabeled | 145 grains | 96.9%"
}
