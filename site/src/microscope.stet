// The microscope: its round view, and the controls under it.
import browser
import icons { Icon }
import ./bench
import ./draw/camera { least_reach, most_reach }
import ./draw/eyepiece { rim_radius, view_radius }
import ./draw/marks
import ./draw/plate
import ./draw/sheet
import ./draw/tags
import ./hands
import ./lighting
import ./pictures
import ./replay
import ./rock/angle { degree }
import ./rock/grid
import ./rock/optics { Filters }
import ./survey
import ./turning
import ./viewpoint

var canvas_width = 0
var shows_labels = true

// The reach stands alone, so that the tags aren't chosen again at each frame of a turn.
live reach = viewpoint.camera.reach
live hearts = pictures.plate.pieces.map(piece => piece.heart)
live tagged = tags.with_room(survey.labels, @hearts, @reach, bench.chosen)

fn toggle_labels() { @shows_labels = not @shows_labels }

task repaint {
  restart on @canvas_width,
    pictures.edition,
    viewpoint.camera,
    lighting.filter_cover,
    lighting.is_dimmed,
    bench.chosen,
    bench.compared,
    survey.labels,
    @shows_labels,
    replay.solid

  await next_draw()
  pen = sheet.fresh(document.element("canvas#eyepiece"), 2.0 * rim_radius) else return
  pen.translate(rim_radius, rim_radius)
  pen.save()
  eyepiece.paint_rock(pen, pictures.plate, viewpoint.camera, lighting.filter_cover)
  if replay.shows_melt() {
    plate.aim(pen, viewpoint.camera, view_radius)
    pictures.paint_melt(pen, replay.solid)
  }

  pen.restore()

  // The lamp lights only what's on the stage, which is all that has been painted so far.
  if lighting.is_dimmed { eyepiece.dim(pen) }
  if not replay.shows_melt() { paint_marks(pen) }
  eyepiece.paint_lens(pen)
  eyepiece.paint_surround(pen)
  eyepiece.paint_rim(pen, turning.stage)
}

fn paint_marks(pen: CanvasRenderingContext2D) {
  if bench.compared is some(id) {
    marks.paint_outline(pen, pictures.plate.pieces[id], viewpoint.camera, is_dashed: true)
  }

  if bench.chosen is some(id) {
    marks.paint_outline(pen, pictures.plate.pieces[id], viewpoint.camera)
    if bench.compared is none {
      marks.paint_protractor(pen, pictures.plate.pieces[id], viewpoint.camera)
    }
  }

  if @shows_labels {
    marks.paint_labels(pen, pictures.plate, @tagged, viewpoint.camera)
  }

  // The labels go over the protractor's arms, but under its number.
  if bench.chosen is some(id) and bench.compared is none {
    marks.paint_lean(pen, pictures.plate.pieces[id], viewpoint.camera)
  }
}

pub view Microscope() {
  <div class="eyepiece">
    <canvas
      id="eyepiece"
      role="application"
      tabindex="0"
      aria-label="The slice. The arrow keys move it, and Enter chooses the grain under the crosshairs."
      class.over-rim={hands.is_over_rim}
      on.mount={ResizeObserver(_ => @canvas_width = element.client_width).observe(element)}
      on.pointerdown={hands.press(event)}
      on.pointermove={hands.move(event)}
      on.pointerup={hands.lift(event)}
      on.pointercancel={hands.cancel(event)}
      on.wheel={hands.roll(event)}
      on.keydown={hands.press_key(event)}
    ></canvas>
  </div>
  <div class="controls">
    <div class="segmented" role="group" aria-label="Light">
      <FilterButton filters={:plain} label="Plain light"/>
      <FilterButton filters={:crossed} label="Crossed filters"/>
    </div>
    <LampButton/>
    <Turning/>
    <Tools/>
  </div>
}

view FilterButton(filters: Filters, label: Str) {
  <button aria-pressed={lighting.filters == filters} on.click={lighting.set_filters(filters)}>
    {label}
  </button>
}

view LampButton() {
  <button
    class="ghost icon lamp"
    aria-label="Dim the lamp"
    data-tip="Dim the lamp"
    aria-pressed={lighting.is_dimmed}
    on.click={lighting.toggle_lamp()}
  >
    <Icon name={if lighting.is_dimmed { icons.sun_dim } else { icons.sun }}/>
  </button>
}

view Turning() {
  live degrees = angle.whole_degrees(turning.stage)
  live label = if turning.is_spinning { "Stop turning" } else { "Keep turning" }

  <div class="turning">
    <button
      class="ghost icon"
      aria-label={@label}
      data-tip={@label}
      on.click={turning.toggle_spin()}
    >
      <Icon name={if turning.is_spinning { icons.pause } else { icons.play }}/>
    </button>
    <input
      type="range"
      aria-label="Stage angle"
      min="0"
      max="359"
      value={@degrees}
      on.input={turning.turn_by_hand(value * degree - turning.stage)}
    />
    <span class="degrees">"{@degrees}°"</span>
  </div>
}

view Tools() {
  <div class="tools">
    <button
      class="ghost icon"
      aria-label="Zoom out"
      data-tip="Zoom out"
      disabled={viewpoint.camera.reach == most_reach}
      on.click={viewpoint.zoom(0.625)}
    >
      <Icon name={icons.zoom_out}/>
    </button>
    <button
      class="ghost icon"
      aria-label="Zoom in"
      data-tip="Zoom in"
      disabled={viewpoint.camera.reach == least_reach}
      on.click={viewpoint.zoom(1.6)}
    >
      <Icon name={icons.zoom_in}/>
    </button>
    <button
      class="ghost icon"
      aria-label="Show the whole slice"
      data-tip="Show the whole slice"
      on.click={viewpoint.glide(grid.middle, most_reach)}
    >
      <Icon name={icons.scan}/>
    </button>
    <button
      class="ghost icon"
      aria-label="Show my labels"
      data-tip="Show my labels"
      aria-pressed={@shows_labels}
      on.click={toggle_labels()}
    >
      <Icon name={icons.tag}/>
    </button>
  </div>
}
