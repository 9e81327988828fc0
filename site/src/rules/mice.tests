import ./cat { Pace }
import ./hoops { Hoop }
import ./playing { pass_ticks, pass_until, take_hoops }
import ./room { Point, Spot }
import ./show { Show }
import ./troupe { drifted }

fn places(show: Show) -> List<Point> { show.troupe.loose.map(mote => mote.at) }

fn motes_with_cat(show: Show) -> Int {
  show.troupe.loose.count(mote => mote.is_stirred_by(show.cat))
}

test "the mice sweep from half past to a quarter to, ten times, on the last two days" (day: Day) {
  var starts = List<Text>(), ends = List<Text>()
  for time in 1..=sun.sunset {
    strip = stroke(day, time) else continue
    expect (strip.to - strip.from).is_near(1240.0 / 360.0, 1e-9)
    if strip.from == -620.0 { starts.push(sun.clock_text(time - 1)) }
    if strip.to == 620.0 { ends.push(sun.clock_text(time)) }
  }

  hours = if day is :spring_cleaning | :grand_gala { List.filled_by(10, n => 9 + n) } else { [] }
  clock = hours.map(hour => ((hour - 1) % 12 + 1, if hour < 12 { "am" } else { "pm" }))
  expect starts == clock.map(((hour, half)) => "{hour}:30 {half}")
  expect ends == clock.map(((hour, half)) => "{hour}:45 {half}")
}

test "until the mice come, every mote is where it is on Opening Day" {
  var show = Show(:spring_cleaning), opening = Show(:opening_day)
  for _ in 0..720 {
    show.advance()
    opening.advance()
    expect places(show) == places(opening)
  }

  expect sun.clock_text(show.time) == "9:30 am"
}

test "a crossing takes all the dust that she isn't holding to the right wall, at its old depths" {
  var show = Show(:spring_cleaning), was_stirred = List.filled(1000, false)
  while sun.clock_text(show.time) != "9:45 am" {
    show.advance()
    for index, mote in show.troupe.loose {
      if mote.is_stirred_by(show.cat) { was_stirred[index] = true }
    }
  }

  for index, start in places(Show()) {
    if not was_stirred[index] {
      expect show.troupe.loose[index].at == Point { x: 620.0, z: start.z }
    }
  }

  expect places(show).count(at => at.x == 620.0 and at.y == 0.0) == 598
  expect motes_with_cat(show) == 402 and show.troupe.loose.size == 1000
  expect show.cat.warmth_percent() == 100 and show.cat.posture() == :napping and show.cat.naps == 1
}

test "the dust at the wall can be fetched" {
  var show = Show(:spring_cleaning)
  pass_until(edit show, "9:45 am")
  show.send_cat(Spot { x: 560.0, z: sun.center(show.time).z }, :stroll)
  while show.cat.errand is not none { show.advance() }

  pass_ticks(edit show, 60)
  show.send_cat(sun.center(show.time), :stroll)
  while show.cat.errand is not none { show.advance() }

  expect motes_with_cat(show) > 900
}

test "on each tick the mice push just the fallen motes in their way, and never trouble the cat" {
  set_time_limit(2m)
  var show = Show(:spring_cleaning), alone = Show(:opening_day), pushes = 0, passed_under = 0
  pass_until(edit show, "9:25 am")
  pass_until(edit alone, "9:25 am")

  // She leaves a cloud of dust to come down around the mice, and then meets them head on.
  orders = [(600, 500.0, Pace.run), (780, -600.0, Pace.stroll), (2200, 300.0, Pace.run)]
  for time in 601..2600 {
    for (tick, x, pace) in orders {
      if tick != show.ticks { continue }
      show.send_cat(Spot { x, z: 270.0 }, pace)
      alone.send_cat(Spot { x, z: 270.0 }, pace)
    }

    earlier = copy show.troupe.loose
    show.advance()
    alone.advance()
    expect show.cat == alone.cat and show.troupe.loose.size == 1000

    gone = time % 1440 - 720
    (rear, front) = (F64(gone - 1) * 1240.0 / 360.0 - 620.0, F64(gone) * 1240.0 / 360.0 - 620.0)
    for index, mote in earlier {
      is_met = 1 <= gone <= 360 and rear <= mote.at.x < front
      if is_met and mote.at.y == 0.0 and not mote.is_stirred_by(show.cat) {
        expect show.troupe.loose[index].at == Point { x: front, z: mote.at.z }
        pushes += 1
      } else {
        expect show.troupe.loose[index] == drifted(mote, show.cat, time)
        if is_met and mote.at.y > 0.0 { passed_under += 1 }
      }
    }
  }

  expect pushes > 10_000 and passed_under > 100
}

test "once the show is won, the mice push nothing more" {
  set_time_limit(2m)
  var show = Show(:spring_cleaning)
  take_hoops(edit show, Hoop.all.reversed(), glance: 60)
  expect show.outcome() == :triumph and sun.clock_text(show.time) == "1:36 pm"
  strip = stroke(show.day, show.time) else panic("the mice aren't crossing")

  // She takes the last of the dust to where the brooms were, and lets it fall as she cools.
  show.send_cat(Spot { x: strip.to, z: 470.0 }, :stroll)
  for _ in 0..1500 {
    earlier = copy show.troupe.loose
    show.advance()
    expect show.troupe.loose == earlier.map(mote => drifted(mote, show.cat, show.ticks))
  }

  expect show.troupe.loose.any(mote => mote.is_swept_by(strip, show.cat))
}
