// The loop that moves the store's picture and the replay's.

// A hidden tab gets no frames. With this limit, a picture goes on from where it was, and doesn't
// jump.
const longest_frame_ms = 100.0

// At each frame, for ever, this calls `advance` with the seconds since the last one.
pub fn on_each(advance: fn(F64)) {
  var last_frame = await Window.next_frame()
  loop {
    now = await Window.next_frame()
    advance(min(now - last_frame, longest_frame_ms) / 1000.0)
    last_frame = now
  }
}
