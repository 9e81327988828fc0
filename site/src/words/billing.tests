import ../rules/playing { nap_at, pass_ticks, pass_until }
import ../rules/room { Spot }
import ../rules/season { Day }
import ./alphabet

test "every headline can be set in type, in words narrow enough for a phone" {
  for (headline, _) in Hoop.all.map(hoop => turn_under(hoop))
      + in_the_sun
      + in_the_shade
      + under_a_cloud
      + too_cool {
    for word in headline.words() { expect alphabet.set(word) is some(set) and set.width < 100.0 }
  }
}

fn headline_at(edit show: Show, spot: Spot) -> Text {
  nap_at(edit show, spot)
  for_nap(show).headline
}

test "the billing suits the nap" {
  var show = Show()
  expect headline_at(edit show, Hoop.chair.ring_middle()) == "The Tepid Terror"
  expect headline_at(edit show, Spot { x: -360.0, z: 270.0 }) == "The Living Furnace"
  pass_ticks(edit show, 420)
  expect headline_at(edit show, Hoop.chair.ring_middle()) == "The Bentwood Bound"
  pass_ticks(edit show, 420)
  expect headline_at(edit show, Spot { x: 0.0, z: 500.0 }) == "Doze of Destiny"
  expect headline_at(edit show, Hoop.chair.ring_middle()) == "Encore!"
}

test "a bill comes from the same side, wherever on a ring she lies" {
  for hoop in Hoop.all { expect (hoop.z - upstage_z).abs() > hoops.ring_radius }
}

test "off the rings, a nap that begins under a cloud gets a cloudy bill, in the patch or out of it" {
  var show = Show(:passing_clouds)
  pass_until(edit show, "10:00 am")
  expect headline_at(edit show, sun.center(show.time)) == "Cloud Nine"
  expect headline_at(edit show, Spot { x: -300.0, z: 450.0 }) == "The Silver Lining"
  pass_until(edit show, "10:20 am")
  expect headline_at(edit show, Spot { x: -200.0, z: 450.0 }) == "Doze of Destiny"
}

test "on a ring, a cloud changes only the warmth that she lies down with" {
  (day, clock, hoop, warmth, headline, seated) = each(
    (Day.passing_clouds, "10:00 am", Hoop.kettle, 89, "The Kettle Caper", 100),
    (Day.passing_clouds, "10:10 am", Hoop.saucepan, 68, "A Cold Open", 0),
    (Day.opening_day, "10:10 am", Hoop.saucepan, 93, "The Copper Comet", 130),
  )
  var show = Show(day)
  pass_until(edit show, clock)
  expect headline_at(edit show, hoop.ring_middle()) == headline
  expect show.cat.warmth_percent() == warmth
  if hoop == :kettle {
    pass_until(edit show, "10:19 am")
  } else {
    pass_until(edit show, "11:00 am")
  }

  expect show.troupe.act(hoop).seated() == seated
}
