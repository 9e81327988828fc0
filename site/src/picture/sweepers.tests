import test_tabs { wait }
import ../helpers { Twins }
import ../rules/hoops { Hoop }
import ../rules/playing { pass_ticks, take_hoops }
import ../rules/season { Day }

test "the mice come and go through the wings, and their brooms are where the sweeping is" {
  var show = Show(each(Day.opening_day, Day.passing_clouds, Day.spring_cleaning, Day.grand_gala))
  var last_x: F64? = none
  for _ in 0..2700 {
    show.advance()
    rank = rank_in(show)
    if mice.stroke(show.day, show.time) is some(stroke) {
      expect rank == Rank { x: stroke.to, raised: 0.0, bow: 0.0 }
    }

    expect show.day.has_mice or rank is none
    if last_x is not none or rank is not none {
      expect 0.0 <= (rank?.x else offstage) - (last_x else -offstage) <= scamper
    }

    last_x = rank?.x
  }
}

test "a win sends the mice off, brooms up, before the curtain call" {
  set_time_limit(2m)
  var show = Show(:spring_cleaning)
  take_hoops(edit show, Hoop.all.reversed(), glance: 60)
  pass_ticks(edit show, 30)
  expect rank_in(show)?.raised == 1.0
  pass_ticks(edit show, 150)
  expect rank_in(show) is none
}

// Each mouse's pose, from the back of the room to the front.
fn poses(show: Show) -> List<Pose> {
  rank = rank_in(show) else panic("the mice aren't on stage")
  List.filled_by(5, lane => {
    pose_of(rank, lane, Spot { x: rank.x, z: 52.0 + 104.0 * F64(lane) }, show)
  })
}

test "the mouse in her lane somersaults over her, and all five bow at the wall and leave" {
  var show = Show(:spring_cleaning)
  pass_ticks(edit show, 810)
  expect poses(show).map(pose => pose.height.round()) == [0.0, 0.0, 150.0, 0.0, 0.0]
  expect poses(show)[2].vault.is_near(0.5, 0.01)

  pass_ticks(edit show, 1099 - show.ticks)
  for is_deepest in [false, true, false] {
    expect rank_in(show)?.x == 620.0
    expect poses(show).all(pose => pose.bow > 0.99 and (pose.bow == 1.0) == is_deepest)
    show.advance()
  }

  pass_ticks(edit show, 1157 - show.ticks)
  expect rank_in(show) is not none
  show.advance()
  expect rank_in(show) is none
}

// How many lanes have a blue coat in them, behind brooms that are this far across the room.
fn coats_behind(twins: Twins, x: F64) -> Int {
  [52.0, 156.0, 260.0, 364.0, 468.0].count(z => {
    [18.0, 22.0, 26.0, 30.0].any(height => {
      color = twins.color_at(lens.project(Spot { x: x - 57.0, z }.raised(height)))
      (color.r, color.g, color.b) == (47, 111, 181)
    })
  })
}

test "the mice are on the canvas, wait out an interval, and are gone if the day restarts"
    with test_tabs {
  set_time_limit(4m)
  var twins = Twins(:grand_gala)
  twins.pass_seconds(14)
  twins.enlarge()
  twins.pass_seconds(1)
  expect coats_behind(twins, 0.0) == 5
  twins.tab.press("p")
  wait(3s)
  expect coats_behind(twins, 0.0) == 5
  twins.tab.click("Start the day again")
  wait(1s)
  expect coats_behind(twins, 0.0) == 0
}
