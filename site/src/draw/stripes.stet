// The shapes of a twin's stripes. Each function is given a grain's outline, its heart, and the
// direction across the stripes. Widths are in cells.
import random { Rng }
import ../rock/grid { Point }
import ./polygon { Polygon }

const fine_width = 3.6

// A grain with fine stripes could pass for two halves unless this many can be seen, counting those
// between the twin's. One that's narrower than `least_visible_width` can't be.
const fewest_visible = 4
const least_visible_width = 1.0 / 3.0

// A sliver that would show too few is cut into this many even ones.
const even_count = 5

// Stripes are laid outward from the heart, on one side and then the other. A side's distances are
// all measured from the heart in its own direction, and the grain ends at `end`.
data Side { direction: Point, end: F64, stripes: List<Stripe> }
data Stripe { from: F64, to: F64 }

// Stripes of about this width.
pub fn uneven(
  outline: [Polygon],
  heart: Point,
  across: Point,
  width: F64,
  edit rng: Rng,
) -> List<Polygon> {
  cut(outline, heart, lay_out(outline, heart, across, width, edit rng))
}

// Fine stripes are uneven too, wherever there's room for that.
pub fn fine(outline: [Polygon], heart: Point, across: Point, edit rng: Rng) -> List<Polygon> {
  sides = lay_out(outline, heart, across, fine_width, edit rng)
  has_room = sides.sum(side => side.visible_count()) >= fewest_visible
  if has_room { cut(outline, heart, sides) } else { even(outline, heart, across) }
}

// Every second one is the twin's, so the host has both edges.
fn even(outline: [Polygon], heart: Point, across: Point) -> List<Polygon> {
  (low, high) = (-polygon.extent(outline, heart, -across), polygon.extent(outline, heart, across))
  width = (high - low) / F64(even_count)
  var shape = List<Polygon>()
  for place in 1..even_count by 2 {
    (from, to) = (low + F64(place) * width, low + F64(place + 1) * width)
    shape.append(polygon.strip(outline, heart, across, from, to))
  }

  shape
}

// One stripe always begins at the heart, so the other side begins with a gap.
fn lay_out(
  outline: [Polygon],
  heart: Point,
  across: Point,
  width: F64,
  edit rng: Rng,
) -> List<Side> {
  var sides = List<Side>()
  for (direction, start) in [(across, 0.0), (-across, width * 0.7)] {
    end = polygon.extent(outline, heart, direction)
    var stripes = List<Stripe>(), from = start
    while from < end {
      to = from + width * (0.2 + rng.float())
      stripes.push(Stripe { from, to })
      from = to + width * (0.3 + 1.3 * rng.float())
    }

    sides.push(Side { direction, end, stripes })
  }

  sides
}

// This counts the gaps between the twin's stripes too.
fn Side.visible_count(self) -> Int {
  var edges: List<F64> = [0.0]
  for stripe in @stripes { edges.extend([stripe.from, min(stripe.to, @end)]) }
  edges.push(@end)
  widths = List.filled_by(edges.size - 1, i => edges[i + 1] - edges[i])
  widths.count(width => width >= least_visible_width)
}

fn cut(outline: [Polygon], heart: Point, sides: [Side]) -> List<Polygon> {
  sides.flat_map(side => {
    side.stripes.flat_map(it => polygon.strip(outline, heart, side.direction, it.from, it.to))
  })
}
