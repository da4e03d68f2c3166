// The shapes that make up each grain's picture. They're worked out once for a slice, and only their
// colors change as the stage turns.
import random { Rng }
import ../rock/grain { Grain }
import ../rock/grid { Point }
import ../rock/habit { Shape }
import ../rock/optics { Part, shading_spread }
import ../rock/slice { Slice }
import ./outline { outlines_of }
import ./polygon { Polygon, Segment }
import ../rock/angle

// An area that shows one color.
pub data Patch { part: Part, opacity: F64 = 1.0, shape: List<Polygon> }

// The patches are painted in order, and the first covers the whole grain. `heart` is a point that's
// well inside it.
pub data Figure {
  outline: List<Polygon>,
  heart: Point,
  patches: List<Patch>,
  cleavage: List<Segment>,
}

pub fn figures_of(slice: Slice) -> List<Figure> {
  var rng = random.stream(slice.number, 1)
  outlines = outlines_of(slice.rock.owners, slice.rock.grains.size)
  List.filled_by(outlines.size, id => figure_of(slice.rock.grains[id], outlines[id], edit rng))
}

fn figure_of(grain: Grain, outline: [Polygon], edit rng: Rng) -> Figure {
  heart = polygon.heart_of(outline)
  along = Point.toward(angle.radians(grain.axis))
  Figure {
    outline,
    heart,
    patches: rings(grain, outline, edit rng) + twins(grain, outline, heart, edit rng),
    cleavage: cleavage(outline, heart, along, edit rng),
  }
}

// A crystal's makeup drifts as it grows, which leaves faint rings in the shape that it had then.
fn rings(grain: Grain, outline: [Polygon], edit rng: Rng) -> List<Patch> {
  shape = Shape.of(grain)
  full_size =
    outline.flat_map(polygon => polygon.points).map(point => shape.size_at(point)).max() else 0.0

  var patches: List<Patch> = [Patch { part: Part { shading: -shading_spread }, shape: outline }]
  var size = full_size
  for ring in 1..=4 {
    size -= full_size * (0.08 + 0.16 * rng.float())
    var inner = List<Polygon>() + outline
    for face in shape.faces {
      inner = polygon.strip(inner, shape.middle, face, -size, size)
    }

    shading = shading_spread * (ring - 2) / 2 - rng.below(7)
    patches.push(Patch { part: Part { shading }, shape: inner })
  }

  patches
}

fn twins(grain: Grain, outline: [Polygon], heart: Point, edit rng: Rng) -> List<Patch> {
  along = Point.toward(angle.radians(grain.axis))
  across = along.sideways()
  part = Part { is_twin: true }
  match grain.mineral.stripes {
    :plain => []
    :halves => [Patch { part, shape: polygon.strip(outline, heart, across, 0.0, F64.infinity()) }]
    :bands => [striped(outline, heart, fine_stripes(outline, heart, across, edit rng), 1.0)]

    // The two sets lie at different depths, so each shows through the other.
    :tartan => [
      striped(outline, heart, stripes(outline, heart, across, 2.8, edit rng), 0.6),
      striped(outline, heart, stripes(outline, heart, along, 3.2, edit rng), 0.6),
    ]
  }
}

// A stripe of a twin, which lies between two distances from its grain's heart in this direction.
data Stripe { direction: Point, from: F64, to: F64 }

fn striped(outline: [Polygon], heart: Point, twin: [Stripe], opacity: F64) -> Patch {
  shape = twin.flat_map(it => polygon.strip(outline, heart, it.direction, it.from, it.to))
  Patch { part: Part { is_twin: true }, opacity, shape }
}

// Stripes of uneven width, of which one always begins at the grain's heart.
fn stripes(
  outline: [Polygon],
  heart: Point,
  across: Point,
  width: F64,
  edit rng: Rng,
) -> List<Stripe> {
  var found = List<Stripe>()
  for direction in [across, -across] {
    end = polygon.extent(outline, heart, direction)
    var from = if direction == across { 0.0 } else { width * 0.7 }
    while from < end {
      to = from + width * (0.2 + rng.float())
      found.push(Stripe { direction, from, to })
      from = to + width * (0.3 + 1.3 * rng.float())
    }
  }

  found
}

// A sliver may have room for only two or three stripes, counting those between the twin's, and
// could then pass for two halves. So it's cut into five even ones. Its uneven ones are still worked
// out, which leaves the same random numbers for the rest of the slice.
fn fine_stripes(outline: [Polygon], heart: Point, across: Point, edit rng: Rng) -> List<Stripe> {
  uneven = stripes(outline, heart, across, 3.6, edit rng)
  (low, high) = (-polygon.extent(outline, heart, -across), polygon.extent(outline, heart, across))
  var edges: List<F64> = [low, high]
  for stripe in uneven {
    sign = if stripe.direction == across { 1.0 } else { -1.0 }
    edges.extend([sign * stripe.from, (sign * stripe.to).clamp(low, high)])
  }

  edges.sort()
  widths = List.filled_by(edges.size - 1, i => edges[i + 1] - edges[i])
  if widths.count(width => width >= 1.0 / 3.0) >= 4 { return uneven }

  fifth = (high - low) / 5.0
  [1.0, 3.0].map(i => Stripe {
    direction: across,
    from: low + i * fifth,
    to: low + (i + 1.0) * fifth,
  })
}

// Broken hairlines along the crystal's length, from which its darkening angle is measured.
fn cleavage(outline: [Polygon], heart: Point, along: Point, edit rng: Rng) -> List<Segment> {
  across = along.sideways()
  var lines = List<Segment>()
  var offset = -polygon.extent(outline, heart, -across) + 1.5
  while offset < polygon.extent(outline, heart, across) {
    for chord in polygon.chords(outline, heart + across * offset, along) {
      lines.push(Segment {
        from: chord.at(0.4 * rng.float()),
        to: chord.at(1.0 - 0.4 * rng.float()),
      })
    }

    offset += 1.5 + 5.0 * rng.float()
  }

  lines
}
