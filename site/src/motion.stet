// Animation that respects a person's wish for less of it.

pub fn is_welcome() -> Bool { not Window.matches_media("(prefers-reduced-motion: reduce)") }

// Waits for the next frame, and returns how many seconds have passed since `last_frame`. A hidden
// tab gets no frames, so a long gap counts as a short one.
pub fn next_step(edit last_frame: F64?) -> F64 {
  now = await Window.next_frame()
  seconds = min(now - (last_frame else now), 100.0) / 1000.0
  last_frame = now
  seconds
}

// A change that takes a fixed time, and starts and ends gently.
pub type Tween { seconds: F64, elapsed: F64 = 0.0, last_frame: F64? = none }

pub fn Tween.new(seconds: F64) -> Tween { Tween { seconds } }

// Waits for a frame and returns the progress, which ends at exactly 1. After that it returns none.
pub fn Tween.next(edit self) -> F64? {
  if @elapsed >= @seconds { return none }
  step = if is_welcome() { await next_step(edit @last_frame) } else { @seconds }
  @elapsed += step
  fraction = min(@elapsed / @seconds, 1.0)
  fraction * fraction * (3.0 - 2.0 * fraction)
}
