import ./hoops { Hoop }
import ./playing { pass_seconds, pass_until }
import ./troupe { Census }

fn motes_near(show: Show, spot: Spot) -> Int {
  show.troupe.loose.count(mote => mote.at.below().distance_to(spot) < 170.0)
}

test "the day opens with all the dust on the floor" {
  expect Show().troupe.census() == Census { fallen: 1000, aloft: 0, seated: 0 }
  expect Hoop.all.all(hoop => Show().troupe.act(hoop).hoop == hoop)
}

test "basking raises a column, but fills no hoop" {
  var show = Show()
  pass_seconds(edit show, 20)
  expect show.troupe.census().aloft > 150 and show.troupe.census().seated == 0
}

test "warmth that's carried under a hoop fills that one alone, and it stays full" {
  var show = Show()
  pass_seconds(edit show, 9)
  show.send_cat(Hoop.chair.ring_middle(), :stroll)
  pass_seconds(edit show, 40)
  expect show.troupe.acts.map(act => act.seated()) == [80, 0, 0, 0, 0, 0, 0]
  expect show.troupe.census() == Census { fallen: 920, aloft: 0, seated: 80 }
}

test "a cold nap under a hoop seats nobody" {
  var show = Show()
  show.send_cat(Hoop.chair.ring_middle(), each(Pace.stroll, Pace.run))
  pass_seconds(edit show, 15)
  expect show.troupe.census().seated == 0
}

test "a stroll brings the troupe along, and a run leaves it behind" {
  pace = each(Pace.stroll, Pace.run)
  goal = Spot { x: 250.0, z: 270.0 }
  var show = Show()
  pass_seconds(edit show, 9)
  show.send_cat(goal, pace)
  while show.cat.at != goal { show.advance() }
  near = motes_near(show, goal)
  expect if pace == :stroll { near > 300 } else { near < 100 }
}

test "dust in the farthest corners can be gathered" {
  corner = Spot { x: each(-620.0, 620.0), z: each(0.0, 520.0) }
  var show = Show()
  expect motes_near(show, corner) > 0
  pass_seconds(edit show, 9)
  show.send_cat(corner, :stroll)
  pass_seconds(edit show, 9)
  show.send_cat(Spot { x: 0.0, z: 270.0 }, :stroll)
  pass_seconds(edit show, 6)
  expect motes_near(show, corner) == 0
}

test "night falls after four minutes" {
  var show = Show()
  pass_seconds(edit show, 239)
  expect show.outcome() is none
  pass_seconds(edit show, 1)
  expect show.outcome() == :nightfall
}

// A digest of where each loose mote is, and of when each seated one arrived.
fn fingerprint(show: Show) -> u64 {
  places = show.troupe.loose.flat_map(mote => [mote.at.x, mote.at.y, mote.at.z])
  arrivals = show.troupe.acts.flat_map(act => act.arrivals)
  var digest = u64(0)
  for word in places.map(length => length.bits()) + arrivals.map(tick => u64(tick)) {
    digest = digest *% 1_000_003 +% word
  }

  digest
}

fn tour_of_hoops(day: Day) -> Show {
  var show = Show(day)
  for hoop in Hoop.all {
    pass_seconds(edit show, 10)
    show.send_cat(hoop.ring_middle(), :stroll)
    pass_seconds(edit show, 7)
    show.send_cat(sun.center(show.time), :run)
  }

  show
}

// A saved record is fair only as long as this holds.
test "the same orders give the day that they always have, mote for mote" {
  show = tour_of_hoops(:opening_day)
  expect show.troupe.acts.map(act => act.seated()) == [80, 95, 38, 130, 37, 21, 42]
  expect fingerprint(show) == 12154057616949849242
}

test "the same orders give the other three days as they always have, mote for mote" {
  (day, digest) = each(
    (Day.passing_clouds, u64(11000880838015286753)),
    (Day.spring_cleaning, u64(3314840699612502626)),
    (Day.grand_gala, u64(9733085878430798140)),
  )
  expect fingerprint(tour_of_hoops(day)) == digest
}

// The warmth that she'd lie down with, if she set out for the hoop now.
fn warmth_on_arrival(show: Show, hoop: Hoop) -> Int {
  var scout = copy show.cat, time = show.time
  scout.send(hoop.ring_middle(), :stroll)
  while scout.posture() != :napping {
    time += 1
    scout.advance(:opening_day, time)
  }

  scout.warmth_percent()
}

test "a cat who strolls from the sun, and lies down with just what a ticket asks, seats somebody" {
  hoop = Hoop.all[each(0..7)]
  var show = Show()

  // She waits in the wings until the sun is near the hoop.
  show.halt_cat()
  pass_seconds(edit show, 25 * Int(hoop))
  show.send_cat(sun.center(show.time), :stroll)
  while warmth_on_arrival(show, hoop) < hoop.warmth_needed() { show.advance() }

  expect warmth_on_arrival(show, hoop) == hoop.warmth_needed()
  show.send_cat(hoop.ring_middle(), :stroll)
  pass_seconds(edit show, 15)
  expect show.troupe.act(hoop).seated() > 0
}

test "a cloud cools a basking cat as any shade does, and the sun then warms her again" {
  var show = Show(:passing_clouds)
  for (clock, warmth) in [("9:59 am", 100), ("10:10 am", 79), ("10:20 am", 60), ("10:27 am", 100)] {
    pass_until(edit show, clock)
    expect show.cat.warmth_percent() == warmth
  }
}

test "the Gala's longer cloud takes half of her warmth" {
  var show = Show(:grand_gala)
  pass_until(edit show, "10:25 am")
  expect show.cat.warmth_percent() == 50
}
