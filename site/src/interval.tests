// How the interval's poster fits the window. test/directions.py scrolls to its last direction.
import test_tabs { BoundingBox, BrowserTab, css }
import ./helpers { open_show }
import ./rules/season { Day }
import ./windows { is_inside, resize, supported_windows }

with test_tabs

fn open_interval(day: Day, is_touch: Bool) -> BrowserTab {
  tab = open_show(day, is_touch: is_touch)
  tab.set_reduced_motion(true)
  tab.click("Interval and help")
  tab
}

// The heading, the day's name and three finger-sized buttons are in sight, and so is the box that
// holds the directions.
fn expect_frame_in_sight(tab: BrowserTab, window: BoundingBox) {
  poster = tab.bounding_box(css("dialog"))
  expect is_inside(poster, window)
  for part in tab.bounding_boxes(css("dialog :is(svg, p, dl, button)")) {
    expect is_inside(part, poster)
  }

  buttons = tab.bounding_boxes(css("dialog button"))
  expect buttons.size == 3 and buttons.all(button => min(button.width, button.height) >= 44.0)
}

fn expect_no_scrolling(tab: BrowserTab) {
  list = tab.bounding_box(css("dl"))
  for line in tab.bounding_boxes(css("dt, dd")) { expect is_inside(line, list) }
}

test "on a phone, either way up, each day's whole poster shows without scrolling" {
  set_time_limit(4m)
  tab = open_interval(each(Day.all), each(true, false))
  for (width, height) in [(390, 800), (844, 390)] {
    expect_frame_in_sight(tab, resize(tab, width, height))
    expect_no_scrolling(tab)
  }
}

test "on a small phone, the Gala's heading and buttons stay in sight as its directions scroll" {
  set_time_limit(4m)
  tab = open_interval(:grand_gala, true)
  for (width, height) in [(360, 640), (568, 320)] {
    window = resize(tab, width, height)
    expect_frame_in_sight(tab, window)
    tab.scroll_by(css("dl"), 0.0, 2000.0)
    expect_frame_in_sight(tab, window)
  }
}

// The Gala has the most directions.
test "in any window the heading and buttons are in sight, and only a small one has to scroll" {
  set_time_limit(4m)
  tab = open_interval(:grand_gala, each(true, false))
  for (width, height) in supported_windows() {
    expect_frame_in_sight(tab, resize(tab, width, height))
    if (width >= 390 and height >= 800) or (width >= 844 and height >= 390) {
      expect_no_scrolling(tab)
    }
  }
}
