import random
import ./cat { Cat }
import ./playing { pass_ticks, play_out }

// The day has no chance in it, so this one performance settles the matter for every player.
test "every hoop can be filled before sunset, with half the day to spare" {
  var show = Show()
  play_out(edit show)
  expect show.troupe.acts.map(act => act.seated()) == [80, 100, 130, 150, 130, 110, 100]
  expect show.outcome() == :triumph and show.time < sun.sunset / 2
}

test "a minute of mischief doesn't spoil the day" {
  var show = Show(), rng = random.new(each(0..6))
  for tick in 0..3600 {
    if tick % 200 == 0 {
      spot = Spot { x: F64(rng.between(-620, 620)), z: F64(rng.between(0, 520)) }
      show.send_cat(spot, if rng.chance(0.7) { :run } else { :stroll })
    }

    show.advance()
  }

  play_out(edit show)
  expect show.outcome() == :triumph
}

test "at any hour, a stroll from the sun brings enough heat to reach any hoop" {
  hoop = Hoop.all[each(0..7)]
  for start in 0..=13_200 by 600 {
    var cat = Cat(sun.center(start)), time = start
    while cat.at != hoop.ring_middle() or cat.posture() != :napping {
      if cat.heat == full_heat { cat.send(hoop.ring_middle(), :stroll) }
      time += 1
      cat.advance(:opening_day, time)
    }

    expect air.column_height(cat.heat) > hoop.height
  }
}

// The back of the patch is its nearest part to the high hoops.
test "a hoop that's left until the last minute and a half can still be filled" {
  hoop = Hoop.all[each(0..7)]
  var show = Show()
  pass_ticks(edit show, sun.sunset - 5400)
  while not show.troupe.act(hoop).is_full() {
    if show.cat.heat == full_heat {
      show.send_cat(hoop.ring_middle(), :stroll)
    } else if show.cat.errand is none
        and not show.is_cat_in_sun()
        and not hoop.is_in_reach_of(show.cat) {
      show.send_cat(sun.patch_spot(show.time, 0.25, 0.15), :stroll)
    }

    show.advance()
    expect show.outcome() is none
  }
}
