// What's drawn over the rock in the eyepiece. The pen's origin is the middle of the view.
import browser
import ../rock/angle { quarter_turn }
import ../rock/grid { Point }
import ../study/labels { Labels }
import ../study/notes { lean_of }
import ./camera { Camera }
import ./eyepiece { view_radius }
import ./palette
import ./plate { Piece, Plate, aim }
import ./sheet { stroke }
import ./tags { tag_width }

const arm_length = 74.0

pub fn paint_labels(pen: CanvasRenderingContext2D, plate: Plate, labels: Labels, camera: Camera) {
  // A tag gives the person's label for the grain that it's on, whatever the grain really is.
  claim before paint_tag(_, text, at, color, _) {
    any id, mineral in labels {
      text == mineral.symbol
        and color == mineral.ink
        and plate.pieces.get(id) is some(piece)
        and identical(at, camera.place_of(piece.heart) * view_radius)
    }
  }

  for id, mineral in labels {
    place = camera.place_of(plate.pieces[id].heart)
    if place.length() < 1.1 {
      paint_tag(pen, mineral.symbol, place * view_radius, mineral.ink, 0.9)
    }
  }
}

pub fn paint_outline(
  pen: CanvasRenderingContext2D,
  piece: Piece,
  camera: Camera,
  is_dashed: Bool = false,
) {
  pixel = camera.reach / view_radius
  pen.save()
  aim(pen, camera, view_radius)
  pen.line_join = :round
  stroke(pen, piece.outline, 5.5 * pixel, "rgb(0 0 0 / 0.75)")
  if is_dashed { pen.set_line_dash([7.0 * pixel, 6.0 * pixel]) }
  stroke(pen, piece.outline, 2.5 * pixel, palette.chosen_outline)
  pen.restore()
}

// The directions of the protractor's arms. One follows the cleavage lines, and the other is
// parallel to the nearer crosshair.
fn arms_of(piece: Piece, camera: Camera) -> (F64, F64) {
  // Of the two ends of the lines, this is the one that points toward the top of the view.
  cleavage = (camera.stage + piece.grain.axis) % (2 * quarter_turn) + 2 * quarter_turn
  crosshair = (cleavage + quarter_turn / 2) / quarter_turn * quarter_turn
  (angle.radians(cleavage), angle.radians(crosshair))
}

pub fn paint_protractor(pen: CanvasRenderingContext2D, piece: Piece, camera: Camera) {
  (from, to) = arms_of(piece, camera)
  heart = camera.place_of(piece.heart) * view_radius
  pen.save()
  pen.translate(heart.x, heart.y)
  arms = Path2D()
  arms.move_to(from.cos() * arm_length, from.sin() * arm_length)
  arms.line_to(0, 0)
  arms.line_to(to.cos() * arm_length, to.sin() * arm_length)
  arms.arc(0, 0, arm_length * 0.8, to, from, counterclockwise: from < to)
  pen.line_join = :round
  stroke(pen, arms, 3.4, "rgb(0 0 0 / 0.6)")
  stroke(pen, arms, 1.3, palette.ivory)
  pen.restore()
}

// The protractor's number. Its tag is solid, so that a label's letters can't show through.
pub fn paint_lean(pen: CanvasRenderingContext2D, piece: Piece, camera: Camera) {
  // A test can't read the tag, which has to give the tilt of the lines in whole degrees.
  claim before paint_tag(_, text, _, _, _) {
    text == "{(angle.tilt(camera.stage + piece.grain.axis) + 50) / 100}°"
  }

  (from, to) = arms_of(piece, camera)
  heart = camera.place_of(piece.heart) * view_radius
  at = heart + Point.toward((from + to) / 2.0) * (arm_length + 14.0)
  paint_tag(pen, "{lean_of(piece.grain, camera.stage)}°", at, palette.ivory, 1.0)
}

fn paint_tag(pen: CanvasRenderingContext2D, text: Str, at: Point, color: Str, opacity: F64) {
  plaque = Path2D()
  plaque.round_rect(at.x - tag_width / 2.0, at.y - 8.0, tag_width, 16, 8)
  pen.fill_style = "rgb(13 12 11 / {opacity})"
  pen.fill(plaque)
  pen.font = "600 10.5px {sheet.sans}"
  pen.text_align = :center
  pen.fill_style = color
  pen.fill_text(text, at.x, at.y + 3.7)
}
