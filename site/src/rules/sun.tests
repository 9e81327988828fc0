expect clock_text(0) == "9:00 am"
expect clock_text(4319) == "11:59 am"
expect clock_text(4320) == "12:00 pm"
expect clock_text(5880) == "1:05 pm"
expect clock_text(sunset) == "7:00 pm"

test "the patch creeps to the right, a little at a time" (time: Time) {
  if time == sunset { return }
  expect 0.0 < center(time + 1).x - center(time).x < 0.1
}

test "the sun shines just inside the patch's outline, and not just outside it" (time: Time) {
  along = each(0.01, 0.5, 0.99)
  expect shines_on(patch_spot(time, along, each(0.01, 0.99)), :opening_day, time) == (time < sunset)
  for beyond in [-0.01, 1.01] {
    expect not shines_on(patch_spot(time, along, beyond), :opening_day, time)
    expect not shines_on(patch_spot(time, beyond, along), :opening_day, time)
  }
}

// What the clock shows on each tick when the sun goes from the middle of its patch, or comes back.
fn changes_of_light(day: Day) -> List<Text> {
  var changes = List<Text>()
  for time in 1..sunset {
    if shines_on(center(time), day, time) != shines_on(center(time - 1), day, time - 1) {
      expect clock_text(time) != clock_text(time - 1)
      changes.push(clock_text(time))
    }
  }

  changes
}

test "a cloud covers the sun on every hour from 10 am to 6 pm, for its day's minutes" {
  (day, minutes) = each((Day.passing_clouds, 20), (Day.grand_gala, 25))
  var due = List<Text>()
  for hour in [10, 11, 12, 1, 2, 3, 4, 5, 6] {
    half = if hour is 10 | 11 { "am" } else { "pm" }
    due.extend(["{hour}:00 {half}", "{hour}:{minutes} {half}"])
  }

  expect changes_of_light(day) == due
}

expect changes_of_light(each(Day.opening_day, Day.spring_cleaning)).is_empty()
