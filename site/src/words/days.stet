// What the posters say of each day.
import ../rules/season { Day }

pub table whats_in_store(day: Day) -> Str {
  :opening_day     => "Sunshine from nine to seven."
  :passing_clouds  => "A 20-minute cloud every hour."
  :spring_cleaning => "Mice sweep your dust away."
  :grand_gala      => "The mice, and 25-minute clouds."
}

// The interval's help on the day's troubles, each with its heading.
pub fn troubles(day: Day) -> List<(Text, Text)> {
  var lines = List<(Text, Text)>()
  if day.cloud_minutes > 0 {
    lines.push(
      (
        "Clouds",
        "On the hour, 10 am to 6 pm, the whole floor is shade for {day.cloud_minutes} minutes. Bask in between.",
      )
    )
  }

  if day.has_mice {
    lines.push(
      (
        "Mice",
        "At half past, they sweep fallen dust to the right wall. Keep it in her air, or go and fetch it.",
      )
    )
  }

  if lines.is_empty() {
    lines.push(("Troubles", "None today. There isn't a cloud or a mouse."))
  }

  lines
}
