// The rank of mice that sweeps the floor. Nothing here is stored: the clock says where they are.
import ./room { half_width }
import ./season { Day }
import ./sun { Time, ticks_per_hour, ticks_per_minute }

const half_past = 30 * ticks_per_minute
pub const crossing_ticks = 15 * ticks_per_minute

// The strip of floor that the brooms cross in one tick. It runs the whole depth of the kitchen.
pub data Stroke { from: F64, to: F64 } where -620.0 <= from < to <= 620.0

// The ticks since this hour's crossing began, which are negative until it does.
pub fn ticks_into_crossing(time: Time) -> Int { time % ticks_per_hour - half_past }

// How far across the room the brooms are, this many ticks into a crossing.
pub fn brooms_at(ticks: Int) -> F64 {
  2.0 * half_width * F64(ticks) / F64(crossing_ticks) - half_width
}

// What they sweep on the tick that brings the clock to this time.
pub fn stroke(day: Day, time: Time) -> Stroke? {
  // On the last two days, they sweep for the 15 minutes that follow each half past.
  spec minute = (time - 1) / 24 % 60
  claim (result is not none) == (Int(day) >= 2 and time > 0 and 30 <= minute < 45)

  // They go from wall to wall at an even pace.
  spec ticks_past = time % 1440 - 720
  claim if result is some(strip) {
    (strip.to - (F64(ticks_past) * 1240.0 / 360.0 - 620.0)).abs() <= 1e-9
      and (ticks_past != 1 or strip.from == -620.0)
      and (ticks_past != 360 or strip.to == 620.0)
  }

  ticks = ticks_into_crossing(time)
  if not day.has_mice or ticks < 1 or ticks > crossing_ticks { return none }
  Stroke { from: brooms_at(ticks - 1), to: brooms_at(ticks) }
}

// Each stroke begins just where the last one ended, so a mote that's being pushed is never dropped.
pub proof fn strokes_leave_no_gap(day: Day, time: Time) {
  require time < sun.sunset
  claim if stroke(day, time) is some(earlier) and stroke(day, time + 1) is some(later) {
    later.from == earlier.to
  }
}
