// Canvases, and the few things that every drawing does with them.
import browser
import math { tau }

pub const sans = "system-ui, sans-serif"
pub const serif = "'Iowan Old Style', 'Palatino Linotype', Palatino, Georgia, serif"

// The pen of a new canvas that isn't on the page.
pub fn blank(width: Int, height: Int) -> CanvasRenderingContext2D {
  canvas = document.create_element("canvas")
  canvas.width = width
  canvas.height = height
  canvas.get_context("2d") else panic("a new canvas has a 2D context")
}

// Clears a square canvas on the page and makes it sharp. Its pen then draws on a sheet that's
// `units` wide, whatever its size on the screen.
pub fn fresh(canvas: HTMLCanvasElement, units: F64) -> CanvasRenderingContext2D? {
  pixels = (F64(canvas.client_width) * min(window.device_pixel_ratio, 2.0)).to_int_clamped(1, 2048)
  if canvas.width != pixels or canvas.height != pixels {
    canvas.width = pixels
    canvas.height = pixels
  }

  // Unless it's told this, Chromium stops using the GPU for a canvas once the lamp has read it
  // back.
  pen = try canvas.get_context("2d", will_read_frequently: false)
  pen.reset()
  pen.scale(F64(pixels) / units, F64(pixels) / units)
  pen
}

pub fn circle(radius: F64, x: F64 = 0.0, y: F64 = 0.0) -> Path2D {
  path = Path2D()
  path.arc(x, y, radius, 0, tau)
  path
}

pub fn stroke(pen: CanvasRenderingContext2D, path: Path2D, width: F64, color: Str) {
  pen.line_width = width
  pen.stroke_style = color
  pen.stroke(path)
}
