// The day's clock, the patch of sunlight that the window throws on the floor, and the clouds.
import ./room { Spot }
import ./season { Day }

pub const ticks_per_second = 60
pub const tick_seconds = 1.0 / 60.0

// The day runs from nine in the morning to seven in the evening, and takes four minutes to play.
const opening_hour = 9
pub const ticks_per_minute = 24
pub const ticks_per_hour = 60 * ticks_per_minute
pub const sunset = 14_400

// The ticks since the curtain rose.
pub type Time = Int where 0 <= it <= sunset

// The patch stays between these depths, and swings from left to right about the window.
const far_edge = 170.0
const near_edge = 370.0
const half_breadth = 135.0
const greatest_slant = 1.35

// How much of the day has gone, from 0 to 1.
pub fn progress(time: Time) -> F64 { F64(time) / F64(sunset) }

fn middle_at(time: Time, z: F64) -> F64 { (progress(time) * 2.0 - 1.0) * greatest_slant * z }

pub fn center(time: Time) -> Spot { patch_spot(time, 0.5, 0.5) }

// A place in the patch, by its shares of the way from left to right and from back to front.
pub fn patch_spot(time: Time, across: F64, forward: F64) -> Spot {
  z = far_edge + (near_edge - far_edge) * forward
  Spot { x: middle_at(time, z) + (across * 2.0 - 1.0) * half_breadth, z }
}

// What the claims mean by a cloud. It goes by the clock's face, with figures of its own.
pub spec fn is_under_cloud(day: Day, time: Int) -> Bool {
  (hour, minute) = (9 + time / 1440, time / 24 % 60)
  10 <= hour <= 18 and minute < [0, 20, 0, 25][Int(day)]
}

pub fn cloud_ticks(day: Day) -> Int { day.cloud_minutes * ticks_per_minute }

// A cloud comes on every hour between the day's first and sunset.
pub fn is_clouded(day: Day, time: Time) -> Bool {
  claim result == is_under_cloud(day, time)

  ticks_per_hour <= time < sunset and time % ticks_per_hour < cloud_ticks(day)
}

// When the cloud that's over the sun will have gone.
pub fn cloud_ends(day: Day, time: Time) -> Time {
  require is_clouded(day, time)
  claim result > time and not is_under_cloud(day, result)
  claim every tick in time..result { is_under_cloud(day, tick) }

  time - time % ticks_per_hour + cloud_ticks(day)
}

pub fn shines_on(spot: Spot, day: Day, time: Time) -> Bool {
  claim if time == sunset or is_under_cloud(day, time) { not result }

  // The patch is 270 wide and 200 deep, and its slant swings evenly through the day.
  spec aside = (spot.x - (F64(time) / 7200.0 - 1.0) * 1.35 * spot.z).abs()
  claim if result { 170.0 <= spot.z <= 370.0 }
  claim if spot.is_indoors()
      and 170.0 <= spot.z <= 370.0
      and time < sunset
      and not is_under_cloud(day, time) {
    if result { aside < 135.001 } else { aside > 134.999 }
  }

  if is_clouded(day, time) { return false }
  is_in_lane = far_edge <= spot.z <= near_edge
  time < sunset and is_in_lane and (spot.x - middle_at(time, spot.z)).abs() <= half_breadth
}

pub fn minute_of_day(time: Time) -> Int { opening_hour * 60 + time / ticks_per_minute }

pub fn clock_text(time: Time) -> Text {
  minutes = minute_of_day(time)
  hour = minutes / 60
  half = if hour < 12 { "am" } else { "pm" }
  "{(hour - 1) % 12 + 1}:{(minutes % 60).zero_pad(2)} {half}"
}
