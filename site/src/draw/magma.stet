// The glowing melt, which hides each cell of the finished rock until the moment that it froze.
import browser
import ../rock/grid { Cell, cell_count, side }
import ./plate { path_of }
import ./sheet
import ./shore { shore_of }

// A cell goes on glowing while this many others freeze.
const afterglow = 5000

// `melt` has the whole slice molten, and never changes. `glow` is painted from `image` each time.
pub type Magma { melt: CanvasRenderingContext2D, glow: CanvasRenderingContext2D, image: ImageData }

pub fn Magma.new() -> Magma {
  (melt, image) = (sheet.blank(side, side), ImageData(side, side))
  image.data.update((edit pixels) => {
    for cell in 0..cell_count {
      set_pixel(edit pixels, cell, swirl(F64(cell % side), F64(cell / side)))
    }
  })

  melt.put_image_data(image, 0, 0)
  image.data.update((edit pixels) => {
    for cell in 0..cell_count { set_pixel(edit pixels, cell, 1.7) }
  })

  Magma { melt, glow: sheet.blank(side, side), image }
}

// How bright the melt is at a point, from 0 to 1.
fn swirl(x: F64, y: F64) -> F64 {
  across = (x * 0.031 + 2.2 * (y * 0.023 + (x * 0.017).sin()).sin()).sin()
  down = (y * 0.043 + 1.8 * (x * 0.029 + (y * 0.037).cos()).sin()).sin()
  0.5 + 0.25 * (across + down)
}

// Paints the melt as it was when `solid` cells had frozen, with a pen that has been aimed.
pub fn Magma.paint(self, pen: CanvasRenderingContext2D, ranks: [Int], solid: Int) {
  // The last cells have no time to cool, so their glow fades as the end nears.
  glow_span = min(afterglow, cell_count - solid)
  @image.data.update((edit pixels) => {
    for cell in 0..cell_count { pixels[4 * cell + 3] = 0 }

    // Cells also glow just before they freeze, under the melt, which keeps the glow even along a
    // face.
    for cell, rank in ranks {
      age = (solid - rank).abs()
      if age < glow_span { spread(edit pixels, cell, 1.0 - F64(age) / F64(glow_span)) }
    }
  })

  @glow.put_image_data(@image, 0, 0)
  pen.draw_image(@glow.canvas, 0, 0)
  pen.save()
  pen.clip(path_of(shore_of(ranks, solid)), :evenodd)
  pen.draw_image(@melt.canvas, 0, 0)
  pen.restore()
}

// Shares out a cell's glow among the nine around it, so that no cell shows as a square.
fn spread(edit pixels: [u8], cell: Cell, opacity: F64) {
  for down in -1..=1 {
    for across in -1..=1 {
      near = grid.cell_at(cell % side + across, cell / side + down) else continue
      pixels[4 * near + 3] = level(F64(pixels[4 * near + 3]) + 34.0 * opacity)
    }
  }
}

// As heat rises, the color goes from dull red through orange toward white.
fn set_pixel(edit pixels: [u8], cell: Int, heat: F64) {
  pixels[4 * cell] = level(150.0 + 115.0 * heat)
  pixels[4 * cell + 1] = level(28.0 + 80.0 * heat * heat)
  pixels[4 * cell + 2] = level(12.0 + 30.0 * heat * heat * heat)
  pixels[4 * cell + 3] = 255
}

fn level(value: F64) -> u8 { u8(value.to_int_clamped(0, 255)) }
