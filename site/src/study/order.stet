// Working out the order in which the minerals grew.
import ../rock/grain { Grain }
import ../rock/grid { Cell, cell_count }
import ../rock/minerals { Mineral }
import ../rock/slice { Slice }
import ../rock/suite { Suite }

// Whether a list has each of the suite's minerals once, which a saved one may not.
pub fn is_order_of(guess: [Mineral], suite: Suite) -> Bool {
  guess.size == suite.minerals.size
    and guess.all(mineral => suite.minerals.has(mineral))
    and suite.minerals.all(mineral => guess.count(other => other == mineral) == 1)
}

// Two minerals that a guess has the wrong way round.
pub data Swap { earlier: Mineral, later: Mineral }

pub fn first_swap(guess: [Mineral], suite: Suite) -> Swap? {
  require guess.size == suite.minerals.size
  claim (result is none) == (guess == suite.minerals)
  claim if result is some(swap) and is_order_of(guess, suite) {
    0 <= suite.place(swap.earlier) < suite.place(swap.later)
      and 0 <= (guess.find(swap.later) else -1) < (guess.find(swap.earlier) else -1)
  }

  for i, mineral in suite.minerals {
    if guess[i] != mineral { return Swap { earlier: mineral, later: guess[i] } }
  }

  none
}

// The verdict is about the rock itself. An order is accepted only if the grains began in it.
pub proof fn an_accepted_order_is_true(
  slice: Slice,
  guess: [Mineral],
  a: Grain,
  b: Grain,
  i: Size,
  j: Size,
) {
  require guess.size == slice.suite.minerals.size and first_swap(guess, slice.suite) is none
  require slice.rock.grains.has(a) and slice.rock.grains.has(b)
  require i < j < guess.size and a.mineral == guess[i] and b.mineral == guess[j]
  claim slice.rock.ranks[a.nucleus] < slice.rock.ranks[b.nucleus]
}

// When the page says that one mineral came before another, each of its grains began before any of
// the other's.
pub proof fn a_correction_is_true(slice: Slice, guess: [Mineral], a: Grain, b: Grain) {
  require is_order_of(guess, slice.suite)
  require slice.rock.grains.has(a) and slice.rock.grains.has(b)
  require first_swap(guess, slice.suite) == some(Swap { earlier: a.mineral, later: b.mineral })
  claim slice.rock.ranks[a.nucleus] < slice.rock.ranks[b.nucleus]
}

// The grains of the two minerals that share the clearest border, the earlier one first.
pub fn best_evidence(slice: Slice, swap: Swap) -> (Size, Size)? {
  claim if result is some((first, second)) {
    first < slice.rock.grains.size
      and slice.rock.grains[first].mineral == swap.earlier
      and second < slice.rock.grains.size
      and slice.rock.grains[second].mineral == swap.later
      and touch(slice, first, second)
  }

  (owners, grains) = (slice.rock.owners, slice.rock.grains)
  var borders = Map<(Size, Size), Int>()
  for cell in 0..cell_count {
    if grains[owners[cell]].mineral != swap.earlier { continue }
    for near in grid.neighbors(cell) {
      if grains[owners[near]].mineral == swap.later {
        borders.get_or_insert((owners[cell], owners[near]), 0) += weight(cell)
      }
    }
  }

  borders.keys().max_by(pair => borders.get(pair) else 0)
}

spec fn touch(slice: Slice, first: Int, second: Int) -> Bool {
  any cell in 0..cell_count {
    slice.rock.owners[cell] == first
      and grid.neighbors(cell).any(near => slice.rock.owners[near] == second)
  }
}

// A border near the slice's edge counts for less, since its grains may be cut short.
fn weight(cell: Cell) -> Int {
  offset = grid.middle_of(cell) - grid.middle
  if max(offset.x.abs(), offset.y.abs()) < 190.0 { 3 } else { 1 }
}
