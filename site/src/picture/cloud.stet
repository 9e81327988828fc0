// The cloud in the window, which blows in from the left, dawdles over the sun and blows away.
import browser
import ../rules/season { Day }
import ../rules/sun { Time, ticks_per_hour }
import ./lens { Pixel }
import ./paint { Pen, ink, line, oval, shape }

// It takes this long to come from beyond the window's edge, at this many pixels a tick.
const approach_ticks = 15 * sun.ticks_per_minute
const wind = 0.75

// It hides the whole sun while its middle is within this many pixels of the sun's.
const cover = 56.0

const dimming_ticks = 30.0

const outline = "M-62 28a24 24 0 0 1-4-48a27 27 0 0 1 40-16a33 33 0 0 1 58 4a25 25 0 0 1 34 12a24 24 0 0 1-4 48a26 18 0 0 1-40 2a30 18 0 0 1-44 0a26 18 0 0 1-40-2z"

// How far the cloud is to the right of the sun, and how much it dims the room, from 0 to 1.
pub data Cloud { aside: F64, shade: F64 }

pub fn in_view(day: Day, time: Time) -> Cloud? {
  hour = (time + approach_ticks) / ticks_per_hour * ticks_per_hour
  if not sun.is_clouded(day, hour) { return none }

  // `clear` is the ticks until it covers the sun, as a negative number, or since it last did.
  (since, length) = (time - hour, sun.cloud_ticks(day))
  covered = since.clamp(0, length)
  clear = F64(since - covered)
  Cloud {
    aside: paint.blend(-cover, cover, F64(covered) / F64(length)) + wind * clear,
    shade: max(1.0 - clear.abs() / dimming_ticks, 0.0),
  }
}

pub fn draw(pen: Pen, cloud: Cloud, sun_at: Pixel) {
  paint.at(pen, Pixel { x: sun_at.x + cloud.aside, y: sun_at.y }, () => {
    line(pen, paint.cream, 5, outline)
    shape(pen, paint.mix((176, 150, 166), (112, 92, 122), cloud.shade), outline)

    // It's as fond of a nap in the sun as she is.
    line(pen, ink, 2.5, "M-25-6q7 7 14 0M11-6q7 7 14 0M-6 11q6 5 12 0")
    for cheek in [-31.0, 31.0] { oval(pen, "rgb(232 128 122 / 0.6)", cheek, 8, 8, 5) }
  })
}
