// The map that someone's labels make. The pen draws in the slice's cells.
import browser
import ../rock/grid { Point, side }
import ../study/labels { Labels }
import ./palette
import ./plate { Plate }
import ./polygon
import ./sheet

// Symbols are written in type of this size, on each grain that has room for one.
pub fn paint(pen: CanvasRenderingContext2D, plate: Plate, labels: Labels, type_size: F64) {
  // A symbol gives the person's label for the grain that it's on, whatever the grain really is.
  claim before write(_, text, at, _) {
    any id, mineral in labels {
      text == mineral.symbol and identical(at, plate.pieces[id].heart)
    }
  }

  pen.fill_style = palette.unlabeled_ink
  pen.fill_rect(0, 0, side, side)
  for id, mineral in labels {
    pen.fill_style = mineral.ink
    pen.fill(plate.pieces[id].outline, :evenodd)
  }

  pen.line_join = :round
  sheet.stroke(pen, plate.borders, type_size / 11.0, palette.soot)

  pen.font = "600 {type_size}px {sheet.sans}"
  pen.text_align = :center
  pen.fill_style = palette.soot
  for id, mineral in labels {
    piece = plate.pieces[id]
    if polygon.clearance(piece.shape, piece.heart) > 0.72 * type_size {
      write(pen, mineral.symbol, piece.heart, type_size)
    }
  }
}

fn write(pen: CanvasRenderingContext2D, text: Str, at: Point, type_size: F64) {
  pen.fill_text(text, at.x, at.y + 0.36 * type_size)
}
