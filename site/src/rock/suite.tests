import random

test "a suite has six minerals in five hues" (seed: u32) {
  var rng = random.new(seed)
  suite = Suite.choose(edit rng)
  expect suite.minerals.size == 6
  expect Set.of(suite.minerals.map(mineral => mineral.hue)).size == 5
}

test "every mineral turns up, and can be the first or the last to grow" {
  var firsts = Set<Mineral>(), lasts = Set<Mineral>()
  for seed in 0..600 {
    var rng = random.new(seed)
    suite = Suite.choose(edit rng)
    firsts.add(suite.minerals[0])
    lasts.add(suite.minerals[5])
  }

  expect firsts.size == 21 and lasts.size == 21
}

test "a mineral that the tests would confuse with an earlier one is turned away" {
  var picked = List<Mineral>()
  for _ in 0..2 {
    admit_first(edit picked, [:honeyspar, :tansite, :orielite, :honeyspar], :gold)
  }

  expect picked == [Mineral.honeyspar, :orielite]
}

test "a reading names the test that rules a mineral out" {
  reading = Reading { hue: :gold, stripes: :plain, dark_at: 6 * degree }
  expect reading.rules_out(:honeyspar) is none
  expect reading.rules_out(:tarnite) == some(Test.color)
  expect reading.rules_out(:orielite) == some(Test.darkening)
  expect Reading { ..reading, dark_at: 601 }.rules_out(:honeyspar) == some(Test.darkening)
  expect Reading { ..reading, stripes: :bands }.rules_out(:honeyspar) == some(Test.stripes)
}

expect Set.of(Mineral.all.map(mineral => mineral.symbol)).size == Mineral.all.size
