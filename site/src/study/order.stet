// Working out the order in which the minerals grew.
import ../rock/grid { Cell, cell_count }
import ../rock/minerals { Mineral }
import ../rock/slice { Slice }
import ../rock/suite { Suite }

// Whether a list has each of the suite's minerals once, which a saved one may not.
pub fn is_order_of(guess: [Mineral], suite: Suite) -> Bool {
  guess.size == suite.minerals.size
    and guess.all(mineral => suite.minerals.has(mineral))
    and suite.minerals.all(mineral => guess.count(other => other == mineral) == 1)
}

// Two minerals that a guess has the wrong way round.
pub data Swap { earlier: Mineral, later: Mineral }

pub fn first_swap(guess: [Mineral], suite: Suite) -> Swap? {
  require guess.size == suite.minerals.size
  claim (result is none) == (guess == suite.minerals)

  for i, mineral in suite.minerals {
    if guess[i] != mineral { return Swap { earlier: mineral, later: guess[i] } }
  }

  none
}

// The grains of the two minerals that share the clearest border, the earlier one first.
pub fn best_evidence(slice: Slice, swap: Swap) -> (Size, Size)? {
  (owners, grains) = (slice.rock.owners, slice.rock.grains)
  var borders = Map<(Size, Size), Int>()
  for cell in 0..cell_count {
    if grains[owners[cell]].mineral != swap.earlier { continue }
    for near in grid.neighbors(cell) {
      if grains[owners[near]].mineral == swap.later {
        borders.get_or_insert((owners[cell], owners[near]), 0) += weight(cell)
      }
    }
  }

  borders.keys().max_by(pair => borders.get(pair) else 0)
}

// A border near the slice's edge counts for less, since its grains may be cut short.
fn weight(cell: Cell) -> Int {
  offset = grid.middle_of(cell) - grid.middle
  if max(offset.x.abs(), offset.y.abs()) < 190.0 { 3 } else { 1 }
}
