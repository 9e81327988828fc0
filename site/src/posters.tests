import test_tabs { BoundingBox, BrowserTab, becomes_true, css, open_blank_tab, open_tab, role, wait }
import ./helpers { Twins, chosen_day, open_days, open_playbill, open_quick_show, press_on, scene }
import ./rules/hoops { Hoop }
import ./windows { is_inside, resize, shrink, supported_windows }

with test_tabs

test "the understudy rehearses behind the playbill, and the real day starts afresh" {
  set_time_limit(4m)
  tab = open_tab("/")
  tab.set_frame_rate(2)
  expect tab.texts(css("h1")) == ["The Great Dust Circus"]
  tab.press("7")
  wait(13s)
  expect scene(tab) != "The cat is napping under the High Chair hoop."
  expect becomes_true(20s, () => scene(tab) == "The cat is napping under the Chair-Back hoop.")
  wait(4s)
  tab.press("enter")
  expect tab.texts(role(:timer)) == ["9:00 am"]
  expect tab.texts(css(".census")) == ["1000 on the floor · 0 aloft · 0 in hoops"]
}

test "records that can't be read give a new season, whose rehearsal starts over at 50 seconds" {
  set_time_limit(4m)
  tab = open_blank_tab()
  shrink(tab)
  tab.store(:local, "scrapbook", "not a record")
  tab.visit("/")
  tab.set_frame_rate(2)
  expect chosen_day(tab) == :opening_day and open_days(tab) == [:opening_day]
  expect not tab.screen().contains("House record")
  for (time, doing) in [
    (49s, "napping under the Saucepan hoop"),
    (2s, "strolling in the sun"),
    (3s, "napping in the sun"),
  ] {
    wait(time)
    expect scene(tab) == "The cat is {doing}."
  }
}

// Nothing of a poster is off the screen, or outside its border.
fn expect_poster_to_fit(tab: BrowserTab, windows: [(Int, Int)]) {
  for (width, height) in windows {
    window = resize(tab, width, height)
    poster = tab.bounding_box(css(".poster"))
    expect is_inside(poster, window)
    for part in tab.bounding_boxes(css(".poster :is(svg, p, button)")) {
      expect is_inside(part, poster)
    }
  }
}

test "the playbill fits the window" {
  set_time_limit(4m)
  windows = [(360, 640), (667, 375), (768, 1024), (1024, 768), (1920, 900)]
  expect_poster_to_fit(open_tab("/"), windows)
}

test "the playbill fits any touch screen" {
  set_time_limit(4m)
  expect_poster_to_fit(open_playbill(is_touch: true), supported_windows())
}

// A win that can't be saved has the most lines and buttons.
test "the curtain call fits any touch screen" {
  set_time_limit(8m)
  var twins = Twins(is_touch: true)
  twins.tab.set_storage_full(true)
  for hoop in Hoop.all { twins.fill(hoop) }

  wait(4s)
  expect twins.tab.count(css(".curtain-call :is(p, button)")) == 8
  expect_poster_to_fit(twins.tab, supported_windows())
}

// Places all over a window of 844 by 390, leaving out the controls that work. They fall on the
// picture, the curtains beside it, the poster's own paper and a day that's closed.
fn idle_places(tab: BrowserTab) -> List<BoundingBox> {
  tab.resize(844, 390)
  controls = tab.bounding_boxes(css("button, .day:not(.closed)"))
  [20.0, 230.0, 450.0, 700.0, 830.0]
    .flat_map(x => [15.0, 140.0, 290.0, 375.0].map(y => BoundingBox { x, y, width: 1, height: 1 }))
    .filter(place => not controls.any(control => control.overlaps(place)))
}

// The wait keeps it from being half of a double click.
fn press_idly(tab: BrowserTab, place: BoundingBox, is_finger: Bool) {
  wait(500ms)
  press_on(tab, css("main"), place.x, place.y, is_finger)
}

test "the playbill hears Enter and the arrows after a press anywhere" {
  set_time_limit(6m)
  is_finger = each(false, true)
  tab = open_playbill(:spring_cleaning)
  tab.set_frame_rate(2)
  for place in idle_places(tab) {
    press_idly(tab, place, is_finger)
    tab.press("left")
    expect chosen_day(tab) == :passing_clouds
    press_idly(tab, place, is_finger)
    tab.press("enter")
    tab.press("p")
    expect tab.texts(css("dialog .ribbon")) == ["Passing Clouds"]
    tab.click("Back to the playbill")
  }
}

test "the curtain call hears Enter after a press anywhere" {
  set_time_limit(6m)
  tab = open_quick_show()
  wait(244s)
  for place in idle_places(tab) {
    for is_finger in [false, true] {
      press_idly(tab, place, is_finger)
      expect tab.is_focused("Play this day again")
    }
  }

  tab.press("enter")
  expect tab.texts(role(:timer)) == ["9:00 am"]
}

// What's behind each button depends on the window's size: the floor, a ticket or another button.
test "a double click that puts up a poster or takes one down does just what a click does" {
  set_time_limit(6m)
  (width, height) = each((360, 640), (667, 375), (1920, 1000))
  tab = open_tab("/")
  tab.resize(width, height)
  expect tour_of_posters(tab, true) == tour_of_posters(tab, false)
}

// What the page says a while after each button is pressed.
fn tour_of_posters(tab: BrowserTab, is_doubled: Bool) -> List<Text> {
  tab.reload()
  tab.set_frame_rate(2)
  pause = "Interval and help"
  var screens = List<Text>()
  for button in [
    "Raise the curtain",
    pause,
    "On with the show",
    pause,
    "Start the day again",
    pause,
    "Back to the playbill",
  ] {
    if is_doubled { tab.double_click(button) } else { tab.click(button) }
    wait(3s)
    screens.push(tab.screen())
  }

  screens
}
