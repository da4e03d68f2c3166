// The marks of a real slice: clouding, cracks and dust. They're fixed to the rock, and leave a
// dark grain dark, so they make no difference to any test.
import browser
import math { tau }
import random { Rng }
import ../rock/grid { Point, side }
import ./sheet

pub type Wear { clouding: CanvasRenderingContext2D, cracks: Path2D, dust: Path2D }

pub fn Wear.new(seed: Int) -> Wear {
  var rng = random.stream(seed, 2)
  Wear { clouding: clouding(edit rng), cracks: cracks(edit rng), dust: dust(edit rng) }
}

// Not every browser can say, and that mustn't stop a download.
pub fn Wear.is_wiped(self) -> Bool {
  @clouding.is_context_lost() catch _ { false }
}

pub fn Wear.paint(self, pen: CanvasRenderingContext2D, hairline: F64) {
  pen.save()
  pen.global_composite_operation = :overlay
  pen.draw_image(@clouding.canvas, 0, 0, side, side)
  pen.restore()

  sheet.stroke(pen, @cracks, hairline * 0.9, "rgb(20 12 16 / 0.4)")
  pen.fill_style = "rgb(20 12 16 / 0.45)"
  pen.fill(@dust)
}

// Random pictures, from a coarse one to a fine one, stretched over each other.
fn clouding(edit rng: Rng) -> CanvasRenderingContext2D {
  pen = sheet.blank(2 * side, 2 * side)
  pen.image_smoothing_quality = :high
  for i, size in [18, 56, 150, 420] {
    pen.global_alpha = 1.0 / F64(i + 1)
    pen.draw_image(speckles(size, edit rng), 0, 0, 2 * side, 2 * side)
  }

  pen
}

// These average a middle gray, which changes nothing when it's overlaid.
fn speckles(size: Int, edit rng: Rng) -> HTMLCanvasElement {
  var pixels = List<u8>()
  for _ in 0..size * size {
    level = u8(rng.between(68, 188))
    pixels.extend([level, level, level, 255])
  }

  pen = sheet.blank(size, size)
  pen.put_image_data(ImageData(Uint8ClampedArray(pixels), size), 0, 0)
  pen.canvas
}

fn cracks(edit rng: Rng) -> Path2D {
  path = Path2D()
  for _ in 0..46 {
    for i, point in wander(rng.between(5, 26), 2.6, edit rng) {
      if i == 0 { path.move_to(point.x, point.y) } else { path.line_to(point.x, point.y) }
    }
  }

  path
}

// Specks lie in trails, where old cracks have healed.
fn dust(edit rng: Rng) -> Path2D {
  path = Path2D()
  for _ in 0..130 {
    for point in wander(rng.between(1, 12), 2.4, edit rng) {
      radius = 0.1 + 0.4 * rng.float().powi(3)
      path.move_to(point.x + radius, point.y)
      path.arc(point.x, point.y, radius, 0, tau)
    }
  }

  path
}

// A crooked line, which stops at the edge of the slice.
fn wander(steps: Int, stride: F64, edit rng: Rng) -> List<Point> {
  var points = List<Point>()
  var point = Point { x: rng.float(), y: rng.float() } * F64(side)
  var heading = tau * rng.float()
  while points.size < steps and grid.cell_under(point) is not none {
    points.push(point)
    heading += 0.5 * (rng.float() - 0.5)
    point += Point.toward(heading + rng.float() - 0.5) * stride * (0.4 + rng.float())
  }

  points
}
