import ./hoops { Hoop }
import ./playing { play_gala, take_hoops }
import ./show { Show }
import ./sun

// This is 5:45 pm.
const deadline = 12_600

test "each of the first three days can be won at a stroll by 5:45 pm, looking up once a second" {
  set_time_limit(2m)
  var show = Show(each(Day.opening_day, Day.passing_clouds, Day.spring_cleaning))
  take_hoops(edit show, if show.day.has_mice { Hoop.all.reversed() } else { Hoop.all }, glance: 60)
  expect show.outcome() == :triumph and show.time <= deadline
}

test "the Gala can be won at a stroll by 5:45 pm" {
  set_time_limit(2m)
  show = play_gala()
  expect show.outcome() == :triumph and show.time <= deadline
}

test "with the mice about, the order of the hoops matters" {
  set_time_limit(2m)
  (day, is_backward) = (each(Day.spring_cleaning, Day.grand_gala), each(false, true))
  var show = Show(day)
  take_hoops(edit show, if is_backward { Hoop.all.reversed() } else { Hoop.all })
  if day == :spring_cleaning and is_backward {
    expect show.outcome() == :triumph and sun.clock_text(show.time) == "1:16 pm"
  } else {
    expect show.outcome() == :nightfall
  }
}
