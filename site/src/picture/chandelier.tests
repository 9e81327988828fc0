import test_tabs { css }
import ../helpers { Twins }
import ../rules/hoops { Hoop }
import ../rules/playing { play_out }
import ../rules/show { Show }

test "every seated mote has a place of its own, on the rim and in the chandelier" {
  var show = Show()
  play_out(edit show)
  tick = show.ticks + 100
  for act in show.troupe.acts {
    for seat in 0..act.seated() {
      expect act.hoop.center().plus(in_chandelier(act, seat, tick)).y > 100.0
      for other in 0..seat {
        expect on_rim(act, seat, tick) != on_rim(act, other, tick)
        expect in_chandelier(act, seat, tick) != in_chandelier(act, other, tick)
      }
    }
  }
}

test "a chandelier hangs about its hoop, and wheels" {
  var show = Show()
  play_out(edit show)
  for act in show.troupe.acts {
    for seat in 0..act.seated() {
      place = in_chandelier(act, seat, show.ticks)
      from_axis = place.below().length()
      expect from_axis < 81.0 and -93.0 < place.y < 14.0

      // In a second it turns by about a seventh.
      moved = in_chandelier(act, seat, show.ticks + 60).below().distance_to(place.below())
      expect 0.8 * from_axis < moved < 0.9 * from_axis
    }
  }
}

fn is_drawn(twins: Twins, act: Act, offset: Point) -> Bool {
  twins.is_pale_at(lens.project(act.hoop.center().plus(offset)))
}

test "a hoop that's filling shows each of its performers on its rim" with test_tabs {
  set_time_limit(4m)
  var twins = Twins()
  twins.pass_seconds(10)
  twins.stroll_to(:kettle)
  twins.enlarge()
  while twins.show.troupe.act(:kettle).seated() < 20 { twins.pass_seconds(1) }

  act = twins.show.troupe.act(:kettle)
  expect not act.is_full()
  for seat in 0..act.seated() {
    expect is_drawn(twins, act, on_rim(act, seat, twins.show.ticks))
  }
}

test "a triumph shows all 800 performers, in seven chandeliers" with test_tabs {
  set_time_limit(6m)
  var twins = Twins()
  for hoop in Hoop.all { twins.fill(hoop) }

  twins.pass_seconds(4)
  expect twins.tab.texts(css("h2")) == ["A Triumph!"]
  twins.enlarge()
  twins.pass_seconds(1)
  for act in twins.show.troupe.acts {
    performers = performers_in_view(act, twins.show.ticks)
    expect performers.size >= act.hoop.seats - 10
    for place in performers { expect twins.is_pale_at(place) }
  }
}

// Where each performer has something pale: an acrobat's head for the first ten, and a bead for the
// rest. It leaves out the few that are behind an acrobat's gold costume.
fn performers_in_view(act: Act, tick: Int) -> List<Pixel> {
  var places = List.filled_by(
    act.hoop.seats,
    seat => lens.project(act.hoop.center().plus(in_chandelier(act, seat, tick))),
  )
  waists = List.filled_by(10, seat => places[seat])
  for seat, waist in waists {
    (neck, turn) = (8.0 * waist.scale, F64(tick) / 22.0 + F64(seat))
    places[seat] = Pixel { x: waist.x + neck * turn.sin(), y: waist.y - neck * turn.cos() }
  }

  places.filter(place => waists.all(waist => (place.x - waist.x).hypot(place.y - waist.y) > 6.0))
}
