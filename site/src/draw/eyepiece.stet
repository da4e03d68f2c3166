// The round view down the microscope, and the graduated rim of its stage. The pen's origin is the
// middle of the view.
import browser
import ../rock/angle { Angle, degree }
import ../rock/grid { Point }
import ../rock/lamp
import ../rock/optics { Filters }
import ./camera { Camera }
import ./palette
import ./plate { Plate, aim }
import ./sheet { circle, stroke }

pub const rim_radius = 360.0
pub const view_radius = 326.0

const hair_width = 2.0

// The second filter slides in from the left, and `cover` is how much of the view it has crossed.
pub fn paint_rock(pen: CanvasRenderingContext2D, plate: Plate, camera: Camera, cover: F64) {
  edge = view_radius * (2.0 * cover - 1.0)
  if cover > 0.0 { paint_band(pen, plate, camera, :crossed, -view_radius, edge) }
  if cover < 1.0 { paint_band(pen, plate, camera, :plain, edge, view_radius) }
  if 0.0 < cover < 1.0 {
    stroke(pen, Path2D("M {edge} {-view_radius} V {view_radius}"), 5.0, palette.filter_edge)
  }
}

fn paint_band(
  pen: CanvasRenderingContext2D,
  plate: Plate,
  camera: Camera,
  filters: Filters,
  left: F64,
  right: F64,
) {
  pen.save()
  pen.clip(Path2D("M {left} {-view_radius} H {right} V {view_radius} H {left} Z"))
  aim(pen, camera, view_radius)
  plate.paint(pen, camera, filters)
  pen.restore()
}

// Dims what has been painted, on a canvas that the rim will fill. The crosshairs are see-through,
// and would vanish against dimmed rock, so the pixels under them are left as they are.
pub fn dim(pen: CanvasRenderingContext2D) {
  width = pen.canvas.width
  image = pen.get_image_data(0, 0, width, width)
  image.data.update((edit pixels) => lamp.dim(edit pixels))

  quarter = (F64(width) * (0.5 - hair_width / (4.0 * rim_radius))).round().to_int_clamped()
  for left in [0, width - quarter] {
    for top in [0, width - quarter] { pen.put_image_data(image, 0, 0, left, top, quarter, quarter) }
  }
}

// Darkens the edge of the view, as a lens does, and draws the crosshairs.
pub fn paint_lens(pen: CanvasRenderingContext2D) {
  shade = pen.create_radial_gradient(0, 0, view_radius * 0.86, 0, 0, view_radius)
  shade.add_color_stop(0, "rgb(0 0 0 / 0)")
  shade.add_color_stop(0.7, "rgb(0 0 0 / 0.16)")
  shade.add_color_stop(1, "rgb(0 0 0 / 0.6)")
  pen.line_width = view_radius * 0.15
  pen.stroke_style = shade
  pen.stroke(circle(view_radius * 0.93))

  hairs = Path2D("M {-view_radius} 0 H {view_radius} M 0 {-view_radius} V {view_radius}")
  stroke(pen, hairs, hair_width, "rgb(0 0 0 / 0.3)")
  stroke(pen, hairs, 0.7, "rgb(255 255 255 / 0.6)")
}

// Covers the rock that lies outside the round view. Clipping it would take nearly twice as long.
pub fn paint_surround(pen: CanvasRenderingContext2D) {
  outside = circle(view_radius + 2.0)
  outside.rect(-rim_radius, -rim_radius, 2.0 * rim_radius, 2.0 * rim_radius)
  pen.fill_style = palette.soot
  pen.fill(outside, :evenodd)
}

pub fn paint_rim(pen: CanvasRenderingContext2D, stage: Angle) {
  metal = pen.create_linear_gradient(-rim_radius, -rim_radius, rim_radius, rim_radius)
  metal.add_color_stop(0.15, "#37332d")
  metal.add_color_stop(0.5, "#1f1d1b")
  metal.add_color_stop(0.85, "#2c2924")
  pen.line_width = rim_radius - view_radius
  pen.stroke_style = metal
  pen.stroke(circle((rim_radius + view_radius) / 2.0 - 1.0))
  stroke(pen, circle(view_radius), 2.0, palette.brass)
  stroke(pen, circle(rim_radius - 1.0), 1.0, palette.rim_edge)

  pen.save()
  pen.rotate(angle.radians(stage))
  paint_scale(pen)
  pen.restore()

  // The pointer stays still, and shows how far the stage has turned.
  pen.fill_style = palette.ivory
  pen.fill(Path2D("M 0 {-view_radius - 3.0} l 6 13 h -12 Z"))
}

// The numbers run counterclockwise, so that they rise under the pointer as the stage turns.
fn paint_scale(pen: CanvasRenderingContext2D) {
  ticks = Path2D()
  for degrees in 0..360 {
    length = if degrees % 10 == 0 { 11.0 } else if degrees % 5 == 0 { 8.0 } else { 5.0 }
    outward = Point.toward(angle.radians(degrees * degree))
    ticks.move_to(outward.x * view_radius, outward.y * view_radius)
    ticks.line_to(outward.x * (view_radius + length), outward.y * (view_radius + length))
  }

  stroke(pen, ticks, 0.9, palette.rim_ticks)
  pen.font = "12px {sheet.sans}"
  pen.text_align = :center
  for degrees in 0..360 by 15 {
    pen.fill_style = if degrees % 90 == 0 { palette.ivory } else { palette.brass }
    pen.fill_text("{degrees}", 0, -view_radius - 16.0)
    pen.rotate(angle.radians(-15 * degree))
  }
}
