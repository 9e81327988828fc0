import test_tabs { BoundingBox, BrowserTab, css, role, wait }
import ../helpers { chosen_day, open_playbill, open_quick_show, press_on }

with test_tabs

// Places all over a window of 844 by 390, leaving out the controls that work. They fall on the
// picture, the curtains beside it, the poster's own paper and a day that's closed.
fn idle_places(tab: BrowserTab) -> List<BoundingBox> {
  tab.resize(844, 390)
  controls = tab.bounding_boxes(css("button, .day:not(.closed)"))
  [20.0, 230.0, 450.0, 700.0, 830.0]
    .flat_map(x => [15.0, 140.0, 290.0, 375.0].map(y => BoundingBox { x, y, width: 1, height: 1 }))
    .filter(place => not controls.any(control => control.overlaps(place)))
}

// The wait keeps it from being half of a double click.
fn press_idly(tab: BrowserTab, place: BoundingBox, is_finger: Bool) {
  wait(500ms)
  press_on(tab, css("main"), place.x, place.y, is_finger)
}

test "the playbill hears Enter and the arrows after a press anywhere" {
  set_time_limit(6m)
  is_finger = each(false, true)
  tab = open_playbill(:spring_cleaning)
  tab.set_frame_rate(2)
  for place in idle_places(tab) {
    press_idly(tab, place, is_finger)
    tab.press("left")
    expect chosen_day(tab) == :passing_clouds
    press_idly(tab, place, is_finger)
    tab.press("enter")
    tab.press("p")
    expect tab.texts(css("dialog .ribbon")) == ["Passing Clouds"]
    tab.click("Back to the playbill")
  }
}

test "the curtain call hears Enter after a press anywhere" {
  set_time_limit(6m)
  tab = open_quick_show()
  wait(244s)
  for place in idle_places(tab) {
    for is_finger in [false, true] {
      press_idly(tab, place, is_finger)
      expect tab.is_focused("Play this day again")
    }
  }

  tab.press("enter")
  expect tab.texts(role(:timer)) == ["9:00 am"]
}
