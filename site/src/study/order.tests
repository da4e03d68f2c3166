import random

fn place(minerals: [Mineral], mineral: Mineral) -> Int {
  minerals.find(mineral) else panic("missing")
}

test "a wrong guess is shown two minerals that it really has the wrong way round" (seed: u32) {
  var rng = random.new(seed)
  suite = Suite.choose(edit rng)
  var guess = copy suite.minerals
  rng.shuffle(edit guess)
  expect is_order_of(guess, suite) and not is_order_of(guess[1..] + [guess[1]], suite)

  swap = first_swap(guess, suite) else return
  expect place(suite.minerals, swap.earlier) < place(suite.minerals, swap.later)
  expect place(guess, swap.earlier) > place(guess, swap.later)
}

test "every two minerals touch somewhere, so the whole order can be read from the slice" {
  slice = Slice.grow(each(1, 2, 3, 385, 999, 1022))
  for i, earlier in slice.suite.minerals {
    for later in slice.suite.minerals[i + 1..] {
      (first, second) = best_evidence(slice, Swap { earlier, later }) else panic("they don't touch")
      expect slice.rock.grains[first].mineral == earlier
        and slice.rock.grains[second].mineral == later
    }
  }
}
