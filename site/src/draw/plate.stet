// A slice that's ready to paint, with its shapes handed over to the browser.
import browser
import ../rock/angle { Angle }
import ../rock/grain { Grain }
import ../rock/grid { Point, side }
import ../rock/optics { Filters, Part }
import ../rock/slice { Slice }
import ./artwork { Figure }
import ./camera { Camera }
import ./palette
import ./polygon { Polygon }
import ./sheet { stroke }
import ./wear

data Layer { part: Part, opacity: F64, path: Path2D }

// The whole grain is within `radius` of its heart.
pub data Piece {
  grain: Grain,
  heart: Point,
  radius: F64,
  shape: List<Polygon>,
  outline: Path2D,
  layers: List<Layer>,
}

pub type Plate {
  pub readonly pieces: List<Piece>,
  pub readonly borders: Path2D,
  cleavage: Path2D,
  wear: wear.Wear,
}

pub fn Plate.new(slice: Slice) -> Plate {
  var pieces = List<Piece>()
  (borders, cleavage) = (Path2D(), Path2D())
  for id, figure in artwork.figures_of(slice) {
    pieces.push(piece_of(slice.rock.grains[id], figure))
    borders.add_path(pieces[id].outline)
    for line in figure.cleavage {
      cleavage.move_to(line.from.x, line.from.y)
      cleavage.line_to(line.to.x, line.to.y)
    }
  }

  Plate { pieces, borders, cleavage, wear: wear.Wear(slice.number) }
}

fn piece_of(grain: Grain, figure: Figure) -> Piece {
  corners = figure.outline.flat_map(polygon => polygon.points)
  Piece {
    grain,
    heart: figure.heart,
    radius: corners.map(corner => (corner - figure.heart).length()).max() else 0.0,
    shape: figure.outline,
    outline: path_of(figure.outline),
    layers: figure.patches.map(patch => Layer {
      part: patch.part,
      opacity: patch.opacity,
      path: path_of(patch.shape),
    }),
  }
}

pub fn path_of(shape: [Polygon]) -> Path2D {
  path = Path2D()
  for polygon in shape {
    path.move_to(polygon.points[0].x, polygon.points[0].y)
    for point in polygon.points[1..] { path.line_to(point.x, point.y) }
    path.close_path()
  }

  path
}

// A plate keeps a canvas, so a reset of the GPU spoils it. This is true while the reset lasts.
pub fn Plate.is_wiped(self) -> Bool { @wear.is_wiped() }

// The id of the grain that's drawn at this point.
pub fn Plate.piece_at(self, point: Point) -> Size? {
  @pieces.find_where(piece => polygon.contains(piece.shape, point))
}

// Sets a pen whose origin is the middle of a view of this radius to draw in the slice's cells.
pub fn aim(pen: CanvasRenderingContext2D, camera: Camera, radius: F64) {
  pen.rotate(angle.radians(camera.stage))
  pen.scale(radius / camera.reach, radius / camera.reach)
  pen.translate(-camera.center.x, -camera.center.y)
}

// Paints the rock, with a pen that has been aimed.
pub fn Plate.paint(self, pen: CanvasRenderingContext2D, camera: Camera, filters: Filters) {
  pen.fill_style = if filters == :plain { palette.clear_glass } else { palette.dark_glass }
  pen.fill_rect(-2 * side, -2 * side, 5 * side, 5 * side)

  for piece in @pieces {
    if (piece.heart - camera.center).length() > camera.reach + piece.radius { continue }
    for layer in piece.layers {
      pen.fill_style = optics.light(piece.grain, layer.part, filters, camera.stage).css()
      pen.global_alpha = layer.opacity
      pen.fill(layer.path, :evenodd)
    }
  }

  pen.global_alpha = 1.0

  // Lines thicken as the view closes in, but more slowly than the grains do.
  hairline = (camera.reach / 240.0).sqrt() * 0.42
  @wear.paint(pen, hairline)
  pen.line_join = :round
  stroke(pen, @cleavage, hairline, "rgb(14 10 22 / 0.42)")

  // Light gathers along the edge of a lit grain.
  pen.global_composite_operation = :overlay
  stroke(pen, @borders, hairline * 6.0, "rgb(255 244 214 / 0.4)")
  pen.global_composite_operation = :source_over
  stroke(pen, @borders, hairline * 1.5, "rgb(12 9 16 / 0.72)")
}
