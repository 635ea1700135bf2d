// Paces an animation by the browser's frames.

pub type Timer { length: F64, elapsed: F64 = 0.0, last_frame: F64? = none }

// For someone who has asked for less motion, an animation is over before it starts.
pub fn Timer.new(milliseconds: F64) -> Timer {
  is_still = Window.matches_media("(prefers-reduced-motion: reduce)")
  Timer { length: if is_still { 0.0 } else { milliseconds } }
}

// Waits for a frame, and gives how far on the animation is, from 0 to 1. It's none once it's over.
pub fn Timer.next(edit self) -> F64? {
  if @length <= 0.0 { return none }
  now = await Window.next_frame()
  @elapsed += now - (@last_frame else now - 16.0)
  @last_frame = now
  if @elapsed < @length { @elapsed / @length } else { none }
}

// Starts and ends gently.
pub fn ease(share: F64) -> F64 {
  t = share.clamp(0.0, 1.0)
  t * t * (3.0 - 2.0 * t)
}

// Goes a little too far, and comes back.
pub fn overshoot(share: F64) -> F64 {
  left = 1.0 - ease(share)
  1.0 - left * left * (2.4 * left - 1.4)
}
