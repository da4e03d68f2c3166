// The glowing melt, which hides each cell of the finished rock until the moment that it froze.
import browser
import ../rock/grid { cell_count, side }
import ./sheet

// A cell goes on glowing while this many others freeze.
const afterglow = 5000

// `heat` is how bright the melt is at each cell, from 0 to 1.
pub type Magma { heat: List<F64>, image: ImageData, pen: CanvasRenderingContext2D }

pub fn Magma.new() -> Magma {
  heat = List.filled_by(cell_count, cell => swirl(F64(cell % side), F64(cell / side)))
  Magma { heat, image: ImageData(side, side), pen: sheet.blank(side, side) }
}

fn swirl(x: F64, y: F64) -> F64 {
  across = (x * 0.031 + 2.2 * (y * 0.023 + (x * 0.017).sin()).sin()).sin()
  down = (y * 0.043 + 1.8 * (x * 0.029 + (y * 0.037).cos()).sin()).sin()
  0.5 + 0.25 * (across + down)
}

// Paints the melt as it was when `solid` cells had frozen, with a pen that has been aimed.
pub fn Magma.paint(self, pen: CanvasRenderingContext2D, ranks: [Int], solid: Int) {
  // The last cells have no time to cool, so their glow fades as the end nears.
  glow_span = F64(min(afterglow, cell_count - solid))
  heat = @heat
  @image.data.update((edit pixels) => {
    for cell, rank in ranks {
      if rank >= solid {
        set_pixel(edit pixels, cell, heat[cell], 1.0)
      } else if F64(solid - rank) < glow_span {
        set_pixel(edit pixels, cell, 1.7, 1.0 - F64(solid - rank) / glow_span)
      } else {
        pixels[4 * cell + 3] = 0
      }
    }
  })

  @pen.put_image_data(@image, 0, 0)
  pen.draw_image(@pen.canvas, 0, 0)
}

// As heat rises, the color goes from dull red through orange toward white.
fn set_pixel(edit pixels: [u8], cell: Int, heat: F64, opacity: F64) {
  pixels[4 * cell] = level(150.0 + 115.0 * heat)
  pixels[4 * cell + 1] = level(28.0 + 80.0 * heat * heat)
  pixels[4 * cell + 2] = level(12.0 + 30.0 * heat * heat * heat)
  pixels[4 * cell + 3] = level(255.0 * opacity)
}

fn level(value: F64) -> u8 { u8(value.to_int_clamped(0, 255)) }
