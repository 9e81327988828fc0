import test_tabs { BoundingBox, BrowserTab, css, open_tab, role, wait }
import ../helpers { Twins, chosen_day, open_basking, open_playbill, open_show, scene }
import ../rules/season { Day }
import ../rules/show { Show }
import ../rules/sun
import ../windows { expect_poster_inside, is_inside, resize, shrink, supported_windows }

with test_tabs

test "the interval stops the day, however it's begun and ended" {
  set_time_limit(4m)
  tab = open_basking()
  tab.press("p")
  wait(3s)
  expect tab.is_visible("The sun has agreed to wait.")
  tab.press("p")
  tab.click("Interval and help")
  wait(3s)
  tab.press("escape")
  tab.press("p")
  tab.press("3")
  tab.click("On with the show")
  wait(1s)
  expect tab.texts(role(:timer)) == ["9:27 am"]
  expect scene(tab) == "The cat is napping in the sun."
}

test "the interval's help explains the tickets' figures" {
  set_time_limit(4m)
  tab = open_show()
  tab.press("p")
  expect tab.is_visible(
    "A ticket's figure is the warmth to lie down with. Shade costs five points a second."
  )
}

test "the interval's help explains tickling" {
  set_time_limit(4m)
  tab = open_show()
  tab.press("p")
  expect tab.is_visible(
    "Tap her or press T as she naps in the sun. A purr is 15 points, once in 10 minutes."
  )
}

test "the interval names the day, and explains just its troubles" {
  set_time_limit(4m)
  (day, troubles, detail) = each(
    (Day.opening_day, "Troubles", "None today"),
    (Day.passing_clouds, "Clouds", "shade for 20 minutes"),
    (Day.spring_cleaning, "Mice", "to the right wall"),
    (Day.grand_gala, "Clouds Mice", "shade for 25 minutes"),
  )
  tab = open_show(day)
  tab.press("p")
  expect tab.texts(css("dialog .ribbon")) == [day.title]
  expect tab.texts(css("dt:has(+ .trouble)")).join(" ") == troubles
  expect tab.texts(css(".trouble"))[0].contains(detail)
}

test "the interval leads back to the playbill, which chooses afresh and rehearses from the start" {
  set_time_limit(4m)
  tab = open_playbill(:spring_cleaning)
  tab.set_frame_rate(2)
  tab.press("up")
  tab.press("enter")
  wait(5s)
  tab.press("p")
  tab.click("Back to the playbill")
  expect chosen_day(tab) == :spring_cleaning and tab.is_focused("Raise the curtain")
  expect scene(tab) == "The cat is strolling in the shade."
  wait(4s)
  expect scene(tab) == "The cat is napping in the sun." and tab.count(role(:timer)) == 0
}

test "an interval with the mice in mid-floor changes nothing, and the day starts again as it began" {
  set_time_limit(6m)
  var twins = Twins(:grand_gala)
  tab = copy twins.tab
  twins.pass_seconds(15)
  expect tab.texts(role(:timer)) == ["9:37 am"]
  tab.press("p")
  wait(each(1s, 20s))
  tab.press("p")

  // This stroll fetches what the mice have swept.
  twins.stroll_to(:teacup)
  twins.pass_seconds(12)
  expect_twins_agree(twins)

  tab.press("p")
  tab.click("Start the day again")
  twins.show = Show(:grand_gala)
  expect tab.texts(role(:timer)) == ["9:00 am"]
  for seconds in [0, 15, 19] {
    twins.pass_seconds(seconds)
    expect_twins_agree(twins)
  }
}

fn expect_twins_agree(twins: Twins) {
  census = twins.show.troupe.census()
  expect twins.tab.texts(css(".census b, .clock b, .sun small")) == [
    "{census.fallen}",
    "{census.aloft}",
    "{census.seated}",
    sun.clock_text(twins.show.time),
    "Warmth {twins.show.cat.warmth_percent()}%",
  ]
}

// A capital that's sent without Shift is what Caps Lock gives.
test "P ends the interval with Caps Lock on" {
  set_time_limit(4m)
  tab = open_show()
  for is_paused in [true, false] {
    tab.key_down("P")
    tab.key_up("P")
    expect tab.is_visible("The sun has agreed to wait.") == is_paused
  }
}

test "a key that's pressed in the interval undoes just what it does in the show" {
  set_time_limit(4m)
  tab = open_show()
  for letter in ["p", "m", "b", "x"] {
    for modifier in ["", "shift+", "ctrl+", "alt+"] {
      key = "{modifier}{letter}"
      tab.press(key)
      expect tab.is_visible("The sun has agreed to wait.") == (key == "p")
      expect tab.is_visible("Strike up the band") == (key == "m")

      if key != "p" { tab.click("Interval and help") }
      tab.press(key)
      expect tab.is_visible("The sun has agreed to wait.") == (key != "p")
      if key != "p" { tab.press("escape") }
      expect tab.is_visible("Silence the band")
    }
  }
}

test "an arrow that's let go during the interval doesn't stay held" {
  set_time_limit(4m)
  tab = open_basking()
  tab.key_down("right")
  wait(2s)
  tab.press("p")
  tab.key_up("right")
  tab.click("On with the show")
  wait(1s)
  expect scene(tab) == "The cat is napping in the shade."
}

test "the day can be started again from the interval" {
  set_time_limit(4m)
  tab = open_basking()
  tab.press("p")
  tab.click("Start the day again")
  expect tab.texts(role(:timer)) == ["9:00 am"] and tab.is_visible("Warmth 0%")
  wait(3s)
  expect tab.is_visible("★ Madame Marmalade in Nap No. 1 ★")
}

test "leaving the window calls an interval" {
  set_time_limit(4m)
  tab = open_basking()
  tab.hide()
  wait(1m)
  tab.show()
  wait(2s)
  tab.click("On with the show")
  expect tab.texts(role(:timer)) == ["9:25 am"]
}

test "an arrow that's held while leaving the window is forgotten" {
  set_time_limit(4m)
  tab = open_basking()
  tab.key_down("right")
  wait(2s)
  tab.hide()
  tab.show()
  tab.click("On with the show")
  tab.press("x")
  wait(1s)
  expect scene(tab) == "The cat is napping in the shade."
}

test "a double click on the interval's button doesn't wake the cat" {
  set_time_limit(4m)
  tab = open_basking()
  tab.press("p")
  tab.double_click("On with the show")
  expect scene(tab) == "The cat is napping in the sun."
}

test "quick clicks beside the interval's poster only end it, and a later one there sends the cat" {
  set_time_limit(4m)
  tab = open_basking()
  tab.press("p")
  wait(1s)
  tab.point_at(css("dialog"), 700.0, 300.0)
  for _ in 0..3 {
    tab.pointer_down()
    tab.pointer_up()
  }

  expect not tab.is_visible("The sun has agreed to wait.")
  expect scene(tab) == "The cat is napping in the sun."
  wait(500ms)
  tab.pointer_down()
  expect scene(tab) == "The cat is strolling in the sun."
}

test "what follows an interval doesn't depend on how long it lasted" {
  set_time_limit(6m)
  tab = open_tab("/")
  shrink(tab)

  // She's strolling, lying down, newly announced, and about to lose her bill.
  start = each(1s, 2s, 2500ms, 4500ms)
  expect after_interval(tab, start, 4s) == after_interval(tab, start, 500ms)
}

fn after_interval(tab: BrowserTab, start: Duration, length: Duration) -> List<Text> {
  tab.reload()
  tab.set_frame_rate(2)
  tab.click("Raise the curtain")
  for time in [start, length] {
    wait(time)
    tab.press("p")
  }

  List.filled_by(4, _ => {
    wait(1s)
    tab.screen()
  })
}

fn open_interval(day: Day, is_touch: Bool) -> BrowserTab {
  tab = open_show(day, is_touch: is_touch)
  tab.set_reduced_motion(true)
  tab.click("Interval and help")
  tab
}

// The heading, the day's name and three finger-sized buttons are in sight, and so is the box that
// holds the directions.
fn expect_frame_in_sight(tab: BrowserTab, window: BoundingBox) {
  expect_poster_inside(tab, window)
  buttons = tab.bounding_boxes(css("dialog button"))
  expect buttons.size == 3 and buttons.all(button => min(button.width, button.height) >= 44.0)
}

fn expect_no_scrolling(tab: BrowserTab) {
  list = tab.bounding_box(css("dl"))
  for line in tab.bounding_boxes(css("dt, dd")) { expect is_inside(line, list) }
}

test "on a phone, either way up, each day's whole poster shows without scrolling" {
  set_time_limit(4m)
  tab = open_interval(each(Day.all), each(true, false))
  for (width, height) in [(390, 800), (844, 390)] {
    expect_frame_in_sight(tab, resize(tab, width, height))
    expect_no_scrolling(tab)
  }
}

// test/directions.py scrolls to the last direction.
test "on a small phone, the Gala's heading and buttons stay in sight as its directions scroll" {
  set_time_limit(4m)
  tab = open_interval(:grand_gala, true)
  for (width, height) in [(360, 640), (568, 320)] {
    window = resize(tab, width, height)
    expect_frame_in_sight(tab, window)
    tab.scroll_by(css("dl"), 0.0, 2000.0)
    expect_frame_in_sight(tab, window)
  }
}

// The Gala has the most directions, and Opening Day the fewest.
test "in any window the heading and buttons are in sight, and only a small one has to scroll" {
  set_time_limit(4m)
  (day, is_touch) = each((Day.grand_gala, true), (Day.grand_gala, false), (Day.opening_day, false))
  tab = open_interval(day, is_touch)
  for (width, height) in supported_windows() {
    expect_frame_in_sight(tab, resize(tab, width, height))
    if (width >= 390 and height >= 800) or (width >= 844 and height >= 390) {
      expect_no_scrolling(tab)
    }
  }
}
