import test_tabs { css, wait }
import ../helpers { Twins, color_at, open_show, scene }

test "a cloud crosses smoothly, and hides the whole sun just while the floor is shade" (day: Day) {
  for time in 1..=sun.sunset {
    (earlier, now) = (in_view(day, time - 1), in_view(day, time))
    expect (now is some(cloud) and -cover <= cloud.aside < cover) == sun.is_clouded(day, time)

    // It's only made or replaced far outside the window.
    (from, to) = (earlier?.aside else -999.0, now?.aside else 999.0)
    expect 0.0 < to - from < 1.0 or (from.abs() > 320.0 and to.abs() > 320.0)
  }
}

test "a cloud comes in at the window, dims the room and puts out the beam" with test_tabs {
  set_time_limit(4m)
  tab = open_show(:passing_clouds, frame_rate: 2)

  // The looks are at 9:42, 9:55, 10:10 and 10:30.
  for (time, is_coming, is_covered) in [
    (17s, false, false),
    (5s, true, false),
    (6s, false, true),
    (8s, false, false),
  ] {
    wait(time)
    (left_pane, sun_disc) = (color_at(tab, 730.0, 328.0), color_at(tab, 874.0, 340.0))
    expect (left_pane.b > 140) == is_coming and (sun_disc.g < 200) == is_covered
    (wall, beam) = (color_at(tab, 1300.0, 390.0), color_at(tab, 640.0, 570.0))
    expect wall.r == (if is_covered { 73 } else { 115 }) and (beam.r < 70) == is_covered
  }
}

test "under a cloud, only a faint outline marks the patch, and Bask goes there" with test_tabs {
  set_time_limit(4m)
  var twins = Twins(:passing_clouds)
  twins.stroll_to(:chair)
  twins.pass_seconds(24)
  twins.enlarge()
  twins.pass_seconds(1)
  for (across, forward) in [(0.5, 0.0), (1.0, 0.5), (0.8, 1.0), (0.0, 0.1)] {
    edge = sun.patch_spot(twins.show.time, across, forward)
    within = sun.patch_spot(twins.show.time, 0.1 + 0.8 * across, 0.1 + 0.8 * forward)
    expect 70 < twins.color_at(lens.on_floor(edge)).g < 120
    expect twins.color_at(lens.on_floor(within)).r < 70
  }

  twins.stroll_to_sun()
  twins.pass_seconds(3)
  expect twins.tab.texts(css(".announcement h2")) == ["Cloud Nine"]
  expect scene(twins.tab) == "The cat is napping in the shade."
  twins.pass_seconds(4)
  expect scene(twins.tab) == "The cat is napping in the sun."
}
