import test_tabs
import ../helpers { Twins }

test "the floor looks sunny just where it would warm the cat" with test_tabs {
  set_time_limit(4m)
  var twins = Twins()

  // She's out of the way here.
  twins.stroll_to(:kettle)
  twins.pass_seconds(29)
  twins.enlarge()
  twins.pass_seconds(1)

  // These are shares of the way across the patch, so they straddle each of its four edges.
  shares = [-0.03, 0.03, 0.5, 0.97, 1.03]
  for across in shares {
    for forward in shares {
      spot = sun.patch_spot(twins.show.time, across, forward)
      expect (twins.color_at(lens.on_floor(spot)).r > 210)
        == sun.shines_on(spot, twins.show.day, twins.show.time)
    }
  }
}
