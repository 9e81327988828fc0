// The interval's help. Each line comes with its heading.
import ../rules/season { Day }

pub const directions = [
  ("Stroll", "Click, tap or drag on the floor. Or hold the arrow keys or WASD."),
  ("Run", "Double-click or double-tap. Or hold Shift as you click or steer."),
  ("Nap", "Just stop. She needs no encouragement."),
  ("Tickle", "Tap her or press T as she naps in the sun. A purr is 15 points, once in 10 minutes."),
  ("To a hoop", "Pick its ring or its ticket, or press 1 to 7."),
  ("To the sun", "Pick the Bask ticket, or press B. Shift and B runs there."),
  ("Warmth", "A ticket's figure is the warmth to lie down with. Shade costs five points a second."),
  ("Interval", "Press P. M silences the band."),
]

pub fn troubles(day: Day) -> List<(Text, Text)> {
  var lines = List<(Text, Text)>()
  if day.cloud_minutes > 0 {
    lines.push(
      (
        "Clouds",
        "On the hour, 10 am to 6 pm, the whole floor is shade for {day.cloud_minutes} minutes. Bask in between.",
      )
    )
  }

  if day.has_mice {
    lines.push(
      (
        "Mice",
        "At half past, they sweep fallen dust to the right wall. Keep it in her air, or go and fetch it.",
      )
    )
  }

  if lines.is_empty() {
    lines.push(("Troubles", "None today. There isn't a cloud or a mouse."))
  }

  lines
}
