// The next change that a day has in store.
import ./mice
import ./season { Day }
import ./show { Show }
import ./sun { Time, sunset, ticks_per_minute }

pub table Change | title: Str {
  cloud          | "Cloud"
  sun            | "Sun"
  mice           | "Mice"
}

pub data Forecast { change: Change, at: Time }

// What the claims mean by a change that comes on this tick.
spec fn change_due(day: Day, time: Int) -> Change? {
  if sun.is_under_cloud(day, time) != sun.is_under_cloud(day, time - 1) {
    return if sun.is_under_cloud(day, time) { :cloud } else { :sun }
  }

  if Int(day) >= 2 and time % 1440 == 720 { :mice } else { none }
}

fn change_at(day: Day, time: Time) -> Change? {
  require time > 0
  claim result == change_due(day, time)

  match (sun.is_clouded(day, time - 1), sun.is_clouded(day, time)) {
    (false, true) => :cloud
    (true, false) => :sun
    else => if day.has_mice and mice.ticks_into_crossing(time) == 0 { :mice } else { none }
  }
}

pub fn after(day: Day, time: Time) -> Forecast? {
  // It names a change that's still to come, and skips none.
  claim if result is some(next) { next.at > time and change_due(day, next.at) == next.change }
  claim every tick in time + 1..(result?.at else 14_401) { change_due(day, tick) is none }

  for minute in time / ticks_per_minute + 1..=sunset / ticks_per_minute {
    at = minute * ticks_per_minute
    if change_at(day, at) is some(change) { return Forecast { change, at } }
  }

  none
}

// Once a show has ended its clock stops, so nothing is still to come.
pub fn for_show(show: Show) -> Forecast? {
  if show.outcome() is none { after(show.day, show.time) } else { none }
}

pub fn Forecast.text(self) -> Text { "{@change.title} at {sun.clock_text(@at)}" }
