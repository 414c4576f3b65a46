import browser

// A longer gap between frames than this is taken as a pause, as when the device has been asleep.
pub const longest_frame = 250ms
const longest_frame_ms = F64(longest_frame.ms())

// The time on the clock that frames and events are stamped by.
pub fn now_ms() -> F64 { window.performance.now() }

// Calls `show` on each frame with the time so far, until `total_ms` have passed.
pub fn animate(total_ms: F64, show: fn(F64)) {
  var elapsed_ms = 0.0, last_frame = await Window.next_frame()
  while elapsed_ms < total_ms {
    now = await Window.next_frame()
    elapsed_ms = min(elapsed_ms + min(now - last_frame, longest_frame_ms), total_ms)
    last_frame = now
    show(elapsed_ms)
  }
}

pub fn prefers_stillness() -> Bool { Window.matches_media("(prefers-reduced-motion: reduce)") }
