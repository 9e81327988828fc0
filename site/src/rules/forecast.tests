import ./playing

// Each thing that the forecast says through a day, with what the clock shows as it first says it.
fn readings(day: Day) -> List<(Text, Text?)> {
  var said = List<(Text, Text?)>()
  for time in 0..=sunset {
    text = after(day, time)?.text()
    if time > 0 and text == said[said.size - 1].1 { continue }
    expect time % 24 == 0
    said.push((sun.clock_text(time), text))
  }

  said
}

expect readings(:opening_day) == [("9:00 am", none)]

test "Passing Clouds has nine clouds, and no forecast from 6:20 pm" {
  said = readings(:passing_clouds)
  expect said[..3] == [
    ("9:00 am", "Cloud at 10:00 am"),
    ("10:00 am", "Sun at 10:20 am"),
    ("10:20 am", "Cloud at 11:00 am"),
  ]
  expect said[17..] == [("6:00 pm", "Sun at 6:20 pm"), ("6:20 pm", none)]
}

test "Spring Cleaning has ten crossings, and no forecast from 6:30 pm" {
  said = readings(:spring_cleaning)
  expect said[..2] == [("9:00 am", "Mice at 9:30 am"), ("9:30 am", "Mice at 10:30 am")]
  expect said[9..] == [("5:30 pm", "Mice at 6:30 pm"), ("6:30 pm", none)]
}

test "the Gala's forecast names whichever change is next" {
  said = readings(:grand_gala)
  expect said[..4] == [
    ("9:00 am", "Mice at 9:30 am"),
    ("9:30 am", "Cloud at 10:00 am"),
    ("10:00 am", "Sun at 10:25 am"),
    ("10:25 am", "Mice at 10:30 am"),
  ]
  expect said[27..] == [("6:25 pm", "Mice at 6:30 pm"), ("6:30 pm", none)]
}

test "a show that's won has no forecast" {
  set_time_limit(2m)
  show = playing.play_gala()
  expect after(show.day, show.time) is not none and for_show(show) is none
}
