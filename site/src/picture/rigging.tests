import test_tabs
import ../helpers { Twins }

test "each hoop is drawn on the rim that motes must pass inside, over a ring on the floor"
    with test_tabs {
  set_time_limit(4m)
  var twins = Twins()

  // She passes in front of a ring on her way to the sun.
  twins.pass_seconds(2)
  twins.enlarge()
  twins.pass_seconds(1)
  for hoop in Hoop.all {
    // Its stripes are scarlet and gold, which both have more red than what's behind them.
    for rim in [Point { x: -44.0 }, Point { x: 44.0 }, Point { z: -44.0 }, Point { z: 44.0 }] {
      expect twins.color_at(lens.project(hoop.center().plus(rim))).r > 200
    }

    for edge in [Spot { x: -52.0, z: 0.0 }, Spot { x: 52.0, z: 0.0 }] {
      expect twins.color_at(lens.on_floor(hoop.ring_middle().plus(edge))).g > 160
    }
  }
}
