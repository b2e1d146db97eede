// Timing for the page's animations.

// Calls `show` at once with 0, then on each frame with the share of the time that's gone, up to 1.
pub fn animate(seconds: F64, show: fn(F64)) {
  show(0.0)
  var elapsed = 0.0, last_frame = await Window.next_frame()
  while elapsed < seconds {
    now = await Window.next_frame()

    // A hidden tab gets no frames, and should pick up about where it left off.
    elapsed += min(now - last_frame, 250.0) / 1000.0
    last_frame = now
    show(min(elapsed / seconds, 1.0))
  }
}

pub fn ease_out(time: F64) -> F64 { 1.0 - (1.0 - time).pow(2.6) }

// A slide is seen from its very start to its very end.
expect ease_out(0.0) == 0.0 and ease_out(1.0) == 1.0
