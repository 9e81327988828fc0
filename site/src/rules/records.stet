// Each day's earliest finish, and the days that those wins have opened.
import json { Json }
import ./season { Day }
import ./sun { Time }

pub data Records {
  opening_day: Time? = none,
  passing_clouds: Time? = none,
  spring_cleaning: Time? = none,
  grand_gala: Time? = none,
}

// Opening Day's was saved under this name when it was the only day.
Records is Json { opening_day as "earliest_triumph" }

pub fn Records.of(self, day: Day) -> Time? {
  match day {
    :opening_day => @opening_day
    :passing_clouds => @passing_clouds
    :spring_cleaning => @spring_cleaning
    :grand_gala => @grand_gala
  }
}

pub fn Records.note_triumph(edit self, day: Day, time: Time) {
  claim @of(day) == min(time, old @of(day) else time)

  // No other day's record is touched, and no day that was open closes.
  claim every other: Day { other == day or @of(other) == old @of(other) }
  claim every other: Day { @is_open(other) or not old @is_open(other) }

  earliest = min(time, @of(day) else time)
  match day {
    :opening_day => @opening_day = earliest
    :passing_clouds => @passing_clouds = earliest
    :spring_cleaning => @spring_cleaning = earliest
    :grand_gala => @grand_gala = earliest
  }
}

// The better of two sets of records, day by day.
pub fn Records.merged_with(self, others: Records) -> Records {
  claim every day: Day {
    result.of(day)
      == if others.of(day) is some(time) { some(min(time, @of(day) else time)) } else { @of(day) }
  }

  var merged = copy self
  for day in Day.all {
    if others.of(day) is some(time) { merged.note_triumph(day, time) }
  }

  merged
}

pub fn Records.is_open(self, day: Day) -> Bool {
  claim result
    == (day == :opening_day or any won: Day { Int(won) + 1 == Int(day) and @of(won) is not none })

  if day.previous() is some(previous) { @of(previous) is not none } else { true }
}

// The first day not yet won, or the Gala if all are.
pub fn Records.day_to_play(self) -> Day {
  claim @of(result) is none or result == :grand_gala
  claim every day: Day { Int(day) >= Int(result) or @of(day) is not none }
  claim @is_open(result)

  Day.all.first_where(day => @of(day) is none) else :grand_gala
}
