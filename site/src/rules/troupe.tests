import ./playing { pass_ticks }
import ./room { Point }
import ./show { Show }
import ./understudy { Understudy }

fn passes_through(hoop: Hoop, from: Point, to: Point) -> Bool {
  height = F64(hoop.height)
  from.y < height and to.y >= height and (to.x - hoop.x).hypot(to.z - hoop.z) < 44.0
}

test "on every tick of a day, each hoop seats all the motes that rise through it, until it's full" {
  set_time_limit(2m)
  var show = Show(), understudy = Understudy.basking, turned_away = 0
  var arrivals = Hoop.all.map(_ => List<Int>())
  while show.outcome() is none {
    understudy.direct(edit show)
    loose = copy show.troupe.loose
    show.advance()
    flights = loose.map(mote => (mote.at, drifted(mote, show.cat, show.ticks).at))
    for place, hoop in Hoop.all {
      for _ in 0..flights.count(((from, to)) => passes_through(hoop, from, to)) {
        if arrivals[place].size < hoop.seats {
          arrivals[place].push(show.ticks)
        } else {
          turned_away += 1
        }
      }

      expect show.troupe.act(hoop).arrivals == arrivals[place]
    }
  }

  expect show.outcome() == :triumph and turned_away > 0
}

test "motes that rise through as she runs off take their seats" {
  var show = Show()
  pass_ticks(edit show, 600)
  show.send_cat(Hoop.chair.ring_middle(), :stroll)
  pass_ticks(edit show, 210)
  expect show.troupe.act(:chair).seated() == 17
  show.send_cat(sun.center(show.time), :run)
  pass_ticks(edit show, 120)
  expect show.troupe.act(:chair).seated() == 20
}
