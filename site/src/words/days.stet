// What the playbill says of each day.
import ../rules/season { Day }

pub table whats_in_store(day: Day) -> Str {
  :opening_day     => "Sunshine from nine to seven."
  :passing_clouds  => "A 20-minute cloud every hour."
  :spring_cleaning => "Mice sweep your dust away."
  :grand_gala      => "The mice, and 25-minute clouds."
}
