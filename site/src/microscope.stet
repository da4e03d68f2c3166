// The microscope: its round view, and the controls under it.
import browser
import ./bench
import ./draw/eyepiece { rim_radius, view_radius }
import ./draw/plate
import ./draw/sheet
import ./rock/angle { degree }

task repaint {
  restart on bench.camera, bench.filters

  await next_draw()
  canvas = document.element("canvas#eyepiece")
  pen = sheet.fresh(canvas, 2.0 * rim_radius) else return
  pen.translate(rim_radius, rim_radius)
  pen.save()
  pen.clip(sheet.circle(view_radius))
  plate.aim(pen, bench.camera, view_radius)
  bench.plate.paint(pen, bench.camera, bench.filters)
  pen.restore()
  eyepiece.paint_lens(pen)
  eyepiece.paint_rim(pen, bench.camera.stage)
}

pub view Microscope() {
  live degrees = angle.whole_degrees(bench.camera.stage)

  <div class="eyepiece"><canvas id="eyepiece" role="img" aria-label="The slice"></canvas></div>
  <div class="controls">
    <div class="segmented" role="group" aria-label="Light">
      <button aria-pressed={bench.filters == :plain} on.click={bench.set_filters(:plain)}>
        "Plain light"
      </button>
      <button aria-pressed={bench.filters == :crossed} on.click={bench.set_filters(:crossed)}>
        "Crossed filters"
      </button>
    </div>
    <div class="turning">
      <input
        type="range"
        aria-label="Stage angle"
        min="0"
        max="359"
        value={@degrees}
        on.input={bench.turn(value * degree - bench.camera.stage)}
      />
      <span class="degrees">"{@degrees}°"</span>
    </div>
  </div>
}
