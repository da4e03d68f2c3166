// The turning of the stage: by hand, by a quarter, or by itself. Each of these takes over from the
// other two. None of them stops a glide, which belongs to viewpoint.stet.
import ./motion { Tween }
import ./records
import ./rock/angle { Angle, degree, quarter_turn }

const spin_per_second = 9 * degree

pub var stage: Angle = 0
pub var is_spinning = motion.is_welcome()

// Stops both a spin and a quarter turn.
pub fn stop() {
  turn_a_quarter.stop()
  @is_spinning = false
}

pub fn turn_by_hand(hundredths: Int) {
  stop()
  advance(hundredths)
}

pub fn toggle_spin() {
  turn_a_quarter.stop()
  @is_spinning = not @is_spinning
}

task spin {
  run while @is_spinning

  var last_frame: F64? = none
  loop {
    seconds = await motion.next_step(edit last_frame)
    advance((seconds * F64(spin_per_second)).round().to_int_clamped())
  }
}

pub action turn_a_quarter() {
  skip if running

  @is_spinning = false
  var turned = 0
  var tween = Tween(2.0)
  while await tween.next() is some(progress) {
    step = (progress * F64(quarter_turn)).round().to_int_clamped() - turned
    advance(step)
    turned += step
  }
}

// This is one step of a turn, so it stops nothing.
fn advance(hundredths: Int) {
  before = @stage
  @stage = angle.wrap(@stage + hundredths)
  records.observe(before)
}

pub fn start_over() {
  turn_a_quarter.stop()
  @stage = 0
  @is_spinning = motion.is_welcome()
}
