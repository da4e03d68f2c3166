// The shapes that make up each grain's picture. They're worked out once for a slice, and only their
// colors change as the stage turns.
import random { Rng }
import ../rock/angle
import ../rock/grain { Grain }
import ../rock/grid { Point }
import ../rock/habit { Shape }
import ../rock/optics { Part, shading_spread }
import ../rock/slice { Slice }
import ./outline { outlines_of }
import ./polygon { Polygon, Segment }
import ./stripes

// An area that shows one color.
pub data Patch { part: Part, opacity: F64 = 1.0, shape: List<Polygon> }

// The patches are painted in order, and the first covers the whole grain. `heart` is a point that's
// well inside it.
pub data Figure {
  outline: List<Polygon>,
  heart: Point,
  patches: List<Patch>,
  cleavage: List<Segment>,
}

pub fn figures_of(slice: Slice) -> List<Figure> {
  var rng = random.stream(slice.number, 1)
  outlines = outlines_of(slice.rock.owners, slice.rock.grains.size)
  List.filled_by(outlines.size, id => figure_of(slice.rock.grains[id], outlines[id], edit rng))
}

fn figure_of(grain: Grain, outline: [Polygon], edit rng: Rng) -> Figure {
  heart = polygon.heart_of(outline)
  along = Point.toward(angle.radians(grain.axis))
  Figure {
    outline,
    heart,
    patches: rings(grain, outline, edit rng) + twins(grain, outline, heart, edit rng),
    cleavage: cleavage(outline, heart, along, edit rng),
  }
}

// A crystal's makeup drifts as it grows, which leaves faint rings in the shape that it had then.
fn rings(grain: Grain, outline: [Polygon], edit rng: Rng) -> List<Patch> {
  shape = Shape.of(grain)
  full_size =
    outline.flat_map(polygon => polygon.points).map(point => shape.size_at(point)).max() else 0.0

  var patches: List<Patch> = [Patch { part: Part { shading: -shading_spread }, shape: outline }]
  var size = full_size
  for ring in 1..=4 {
    size -= full_size * (0.08 + 0.16 * rng.float())
    var inner = List<Polygon>() + outline
    for face in shape.faces {
      inner = polygon.strip(inner, shape.middle, face, -size, size)
    }

    shading = shading_spread * (ring - 2) / 2 - rng.below(7)
    patches.push(Patch { part: Part { shading }, shape: inner })
  }

  patches
}

fn twins(grain: Grain, outline: [Polygon], heart: Point, edit rng: Rng) -> List<Patch> {
  along = Point.toward(angle.radians(grain.axis))
  across = along.sideways()
  part = Part { is_twin: true }
  match grain.mineral.stripes {
    :plain => []
    :halves => [Patch { part, shape: polygon.strip(outline, heart, across, 0.0, F64.infinity()) }]
    :bands => [Patch { part, shape: stripes.fine(outline, heart, across, edit rng) }]

    // The two sets lie at different depths, so each shows through the other.
    :tartan => [
      Patch { part, opacity: 0.6, shape: stripes.uneven(outline, heart, across, 2.8, edit rng) },
      Patch { part, opacity: 0.6, shape: stripes.uneven(outline, heart, along, 3.2, edit rng) },
    ]
  }
}

// Broken hairlines along the crystal's length, from which its darkening angle is measured.
fn cleavage(outline: [Polygon], heart: Point, along: Point, edit rng: Rng) -> List<Segment> {
  across = along.sideways()
  var lines = List<Segment>()
  var offset = -polygon.extent(outline, heart, -across) + 1.5
  while offset < polygon.extent(outline, heart, across) {
    for chord in polygon.chords(outline, heart + across * offset, along) {
      lines.push(Segment {
        from: chord.at(0.4 * rng.float()),
        to: chord.at(1.0 - 0.4 * rng.float()),
      })
    }

    offset += 1.5 + 5.0 * rng.float()
  }

  lines
}
