// Previewing, signing and downloading the poster.
import browser
import icons { Icon }
import widgets/dialog
import widgets/toasts
import ./archive
import ./bench
import ./draw/camera { Camera }
import ./draw/plate { Plate }
import ./draw/poster { KeyLine, Poster }
import ./draw/sheet
import ./pictures
import ./survey
import ./viewpoint

const default_title = "A Slice of Stone"

// A download has this many pixels for each unit of the layout, which is enough to print at A3.
const print_scale = 3

fn compose() -> Poster {
  labeled = "{survey.labels.size} of {bench.slice.rock.grains.size} grains labeled"
  title = if survey.title.is_blank() { default_title } else { survey.title.trim() }
  credit = if archive.author.is_blank() { labeled } else { "{labeled} by {archive.author.trim()}" }
  Poster(title, credit, bench.slice, survey.labels, survey.notes, survey.order)
}

fn paint(pen: CanvasRenderingContext2D, content: Poster, plate: Plate, camera: Camera) {
  scale = F64(pen.canvas.width) / F64(poster.width)
  pen.reset()
  pen.scale(scale, scale)
  content.paint(pen, plate, camera, survey.labels)
}

fn download(content: Poster, camera: Camera) {
  plate = pictures.intact_plate()
  name = "slice-of-stone-{bench.slice.number}.jpg"
  pen = sheet.blank(print_scale * poster.width, print_scale * poster.height)
  paint(pen, content, plate, camera)
  picture = await pen.canvas.blob("image/jpeg")
    else return toasts.show("This browser couldn't make the picture.", kind: :error)

  Files.download(File([picture], name, type: "image/jpeg"))
}

// A line of the key, as a screen reader gives it.
fn spoken(line: KeyLine) -> Text {
  words = "{line.name} {line.percent}"
  if line.measurement.is_empty() { words } else { "{words} {line.measurement}" }
}

pub view PosterDialog(on.close) {
  var keeps_view = false
  live has_glass = viewpoint.camera.has_glass()
  live framing = if @keeps_view { viewpoint.camera } else { viewpoint.camera.filled() }
  live content = compose()
  live key = @content.key_lines().map(spoken).join(", ")

  task repaint {
    restart on @content, @framing, pictures.edition

    await next_draw()
    pen = document.element("canvas#poster").get_context("2d") else return
    paint(pen, @content, pictures.plate, @framing)
  }

  <dialog.Dialog class="poster-dialog" aria-label="Your poster" on.close={on.close()}>
    <div class="spread">
      <canvas
        id="poster"
        width={poster.width}
        height={poster.height}
        role="img"
        aria-label="{@content.title}. {@content.credit}. {@content.key_heading()}: {@key}"
      ></canvas>
      <form on.submit={await download(@content, @framing)}>
        <h2>"Your poster"</h2>
        <p class="muted">
          if @has_glass {
            "It has a view of the rock"
          } else {
            "It has the rock that you were looking at"
          }
          ", and the map that your labels make."
          if survey.labels.is_empty() { " Label some grains to color that in." }
          if survey.order is none { " Put the minerals in order under History to number them." }
        </p>
        if @has_glass {
          <div>
            <label><input type="checkbox" checked={edit @keeps_view}/>"Keep my exact view"</label>
            <p class="muted" role="status">
              if @keeps_view {
                "This is just what you were looking at, bare glass and all."
              } else {
                "The view was moved to fill the circle with rock."
              }
            </p>
          </div>
        }
        <label>
          "Title"
          <input
            maxlength="40"
            placeholder={default_title}
            value={survey.title}
            on.input={survey.make(:title(value))}
          />
        </label>
        <label>
          "Your name"
          <input
            maxlength="40"
            autocomplete="name"
            value={archive.author}
            on.input={survey.make(:author(value))}
          />
        </label>
        <div class="buttons">
          <button type="button" on.click={on.close()}>"Close"</button>
          <button class="primary"><Icon name={icons.download}/>"Download"</button>
        </div>
      </form>
    </div>
  </dialog.Dialog>
}
