// The show that's on, and the clock that drives it.
import ./rules/show { Show }
import ./rules/sun

const tick_ms = 1000.0 * sun.tick_seconds

// After a longer gap between frames, the day slows down rather than jumping ahead.
const longest_frame_ms = 500.0

pub var show = Show()

task keep_time {
  var last_frame = await Window.next_frame(), owed_ms = 0.0
  loop {
    now = await Window.next_frame()
    owed_ms += min(now - last_frame, longest_frame_ms)
    last_frame = now

    // Rounding to the nearest tick gives a 60 Hz screen one each frame, however its times jitter.
    while owed_ms > tick_ms / 2.0 {
      @show.advance()
      owed_ms -= tick_ms
    }
  }
}
