// Watching the slice grow again, from melt to stone.
import icons { Icon }
import ./bench
import ./motion
import ./rock/grid { cell_count }
import ./viewpoint

const seconds_to_grow = 16.0

// How much of the melt is solid in the eyepiece, from 0 to 100.
var percent = 100.0
var is_playing = false

// How many cells have frozen.
pub live solid = (@percent / 100.0 * F64(cell_count)).to_int_clamped(0, cell_count)

pub fn shows_melt() -> Bool { @solid < cell_count }

task play {
  run while @is_playing

  var last_frame: F64? = none
  while shows_melt() {
    seconds = await motion.next_step(edit last_frame)
    @percent = min(@percent + 100.0 * seconds / seconds_to_grow, 100.0)
  }

  @is_playing = false
}

fn toggle() {
  if not shows_melt() {
    @percent = 0.0
    viewpoint.glide(grid.middle, F64(grid.side) / 2.0)
  }

  @is_playing = not @is_playing
}

fn scrub(to: F64) {
  @is_playing = false
  @percent = to
}

pub fn finish() { scrub(100.0) }

pub view Replay() {
  <section class="replay" aria-label="Replay">
    <p class="caption">
      if shows_melt() {
        "{bench.slice.growing_at(@solid).title} is growing. The melt is {@percent.floor().to_fixed(0)}% solid."
      } else {
        "Ready for the answer? Turn back time."
      }
    </p>
    <input
      type="range"
      aria-label="Time"
      min="0"
      max="100"
      step="0.1"
      value={@percent}
      on.input={scrub(value)}
    />
    <button on.click={toggle()}>
      <Icon name={if @is_playing { icons.pause } else { icons.flame }}/>
      if @is_playing { "Pause" } else if shows_melt() { "Go on" } else { "Watch it grow" }
    </button>
  </section>
}
