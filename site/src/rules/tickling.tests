import ../words/billing
import ./cat { Pace }
import ./hoops { Hoop }
import ./playing { nap_at, pass_ticks, pass_until, pass_until_nap, pass_until_over, play_gala }
import ./season { Day }
import ./show { Show }
import ./sun

// What she does when she's tickled at this time, and her warmth before and after.
fn tickle_at(edit show: Show, clock: Str) -> (Text, Int, Int) {
  pass_until(edit show, clock)
  was = copy show.cat
  show.tickle_cat()
  answer = if show.cat.purred_at != was.purred_at {
    "purr"
  } else if show.cat.flicked_at != was.flicked_at {
    "flick"
  } else {
    "nothing"
  }

  (answer, was.warmth_percent(), show.cat.warmth_percent())
}

fn time_when_hot(take show: Show) -> Text {
  while show.cat.warmth_percent() < 100 { show.advance() }

  sun.clock_text(show.time)
}

test "a purr is worth 15 points at once, in the same nap, on any day" {
  var show = Show(Day.all[each(0..4)])
  pass_until(edit show, "9:10 am")
  untickled = copy show
  expect tickle_at(edit show, "9:10 am") == ("purr", 26, 41)
  expect show.cat.at == untickled.cat.at and show.cat.posture() == :napping and show.naps == 1
  expect time_when_hot(show) == "9:19 am" and time_when_hot(untickled) == "9:22 am"
}

test "she won't purr again for ten minutes, and a flick doesn't start the wait again" {
  var show = Show()
  expect tickle_at(edit show, "9:06 am") == ("purr", 2, 17)
  expect tickle_at(edit show, "9:15 am") == ("flick", 71, 71)
  expect tickle_at(edit show, "9:16 am") == ("purr", 77, 92)
}

test "the wait is 240 ticks, wherever in a minute it begins" {
  var show = Show()
  pass_ticks(edit show, 150)
  while show.time < 390 {
    show.tickle_cat()
    expect show.cat.purred_at == 150
    show.advance()
  }

  show.tickle_cat()
  expect show.cat.purred_at == 390
}

test "a purr stops at 100%, and there she only flicks an ear" {
  var show = Show()
  expect tickle_at(edit show, "9:20 am") == ("purr", 86, 100)
  expect tickle_at(edit show, "9:35 am") == ("flick", 100, 100)
}

test "a tickle before she sets out makes up the Kettle's figure" {
  (is_tickled, warmth, headline, seated) =
    each((true, 76, "The Kettle Caper", 100), (false, 61, "A Cold Open", 0))
  var show = Show()
  pass_until(edit show, "9:17 am")
  if is_tickled { expect tickle_at(edit show, "9:17 am") == ("purr", 68, 83) }
  nap_at(edit show, Hoop.kettle.ring_middle())
  expect show.cat.warmth_percent() == warmth and billing.for_nap(show).headline == headline
  pass_until(edit show, "10:00 am")
  expect show.troupe.act(:kettle).seated() == seated
}

test "nothing happens while she strolls, runs or settles" {
  var show = Show()
  expect tickle_at(edit show, "9:02 am") == ("nothing", 0, 0)
  show.send_cat(sun.center(0), each(Pace.stroll, Pace.run))
  while show.cat.posture() != :napping {
    show.tickle_cat()
    expect show.cat.purred_at is none and show.cat.flicked_at is none and show.cat.heat == 0
    show.advance()
  }
}

test "nothing happens once the show is won or lost" {
  set_time_limit(2m)
  var show = if each(true, false) { play_gala() } else { Show() }
  pass_until_over(edit show)
  show.send_cat(sun.center(show.time), :run)
  pass_until_nap(edit show)
  expect show.is_cat_in_sun() == (show.outcome() == :triumph)
  heat = show.cat.heat
  show.tickle_cat()
  expect show.cat.purred_at is none and show.cat.flicked_at is none and show.cat.heat == heat
}

test "under a cloud she only flicks an ear, and she purrs once it has passed" {
  var show = Show(:passing_clouds)
  expect tickle_at(edit show, "10:19 am") == ("flick", 61, 61)
  expect tickle_at(edit show, "10:22 am") == ("purr", 72, 87)
}

test "on a ring, which is in the shade, she only flicks an ear" {
  var show = Show()
  pass_until(edit show, "9:17 am")
  nap_at(edit show, Hoop.kettle.ring_middle())
  expect tickle_at(edit show, "9:25 am") == ("flick", 55, 55)
}
