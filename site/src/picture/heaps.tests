import test_tabs { TestColor }
import ../helpers { Twins }

with test_tabs

test "every mote at the right wall is in view, even behind the high chair" {
  set_time_limit(4m)
  var twins = Twins(:spring_cleaning)
  twins.pass_seconds(20)
  twins.enlarge()
  twins.pass_seconds(1)
  swept = twins.show.troupe.loose.filter(mote => mote.at.x == 620.0)
  expect swept.size == 598
  for mote in swept { expect twins.is_pale_at(lens.project(mote.at)) }
}

// The colors along a level line of the floor, near the right wall.
fn colors_across(twins: Twins, z: F64) -> List<TestColor> {
  List.filled_by(30, step => twins.color_at(lens.on_floor(Spot { x: 550.0 + 3.5 * F64(step), z })))
}

test "swept dust lies in broad, dull heaps, with the high chair standing in them" {
  set_time_limit(4m)
  var twins = Twins(:spring_cleaning)
  twins.pass_seconds(20)
  twins.enlarge()
  twins.pass_seconds(1)
  for z in [50.0, 120.0, 225.0, 490.0] {
    colors = colors_across(twins, z)
    expect colors.count(color => color.b >= 120) >= 10 and colors.all(color => color.g < 200)
  }

  // This is the chair's right front leg, which has a heap behind it.
  leg = twins.color_at(lens.on_floor(Spot { x: 649.5, z: 470.0 }))
  expect (leg.r, leg.g, leg.b) == (140, 69, 29)
}
