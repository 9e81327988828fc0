expect clock_text(0) == "9:00 am"
expect clock_text(4319) == "11:59 am"
expect clock_text(4320) == "12:00 pm"
expect clock_text(5880) == "1:05 pm"
expect clock_text(sunset) == "7:00 pm"

test "the patch creeps to the right, a little at a time" (time: Time) {
  if time == sunset { return }
  expect 0.0 < center(time + 1).x - center(time).x < 0.1
}

test "the sun shines just inside the patch's outline, and not just outside it" (time: Time) {
  along = each(0.01, 0.5, 0.99)
  expect shines_on(patch_spot(time, along, each(0.01, 0.99)), time) == (time < sunset)
  for beyond in [-0.01, 1.01] {
    expect not shines_on(patch_spot(time, along, beyond), time)
    expect not shines_on(patch_spot(time, beyond, along), time)
  }
}
