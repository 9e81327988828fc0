import test_tabs {
  BoundingBox, BrowserTab, becomes_true, css, open_blank_tab, open_tab, role, wait,
}
import ./helpers {
  Twins, chosen_day, open_basking, open_days, open_playbill, open_quick_show, open_show, press_on,
  scene,
}
import ./rules/hoops { Hoop }
import ./rules/show { Show }
import ./windows { is_inside, resize, shrink, supported_windows }

with test_tabs

test "the understudy rehearses behind the playbill, and the real day starts afresh" {
  set_time_limit(4m)
  tab = open_tab("/")
  tab.set_frame_rate(2)
  expect tab.texts(css("h1")) == ["The Great Dust Circus"]
  tab.press("7")
  wait(13s)
  expect scene(tab) != "The cat is napping under the High Chair hoop."
  expect becomes_true(20s, () => scene(tab) == "The cat is napping under the Chair-Back hoop.")
  wait(4s)
  tab.press("enter")
  expect tab.texts(role(:timer)) == ["9:00 am"]
  expect tab.texts(css(".census")) == ["1000 on the floor · 0 aloft · 0 in hoops"]
}

test "records that can't be read give a new season, whose rehearsal starts over at 50 seconds" {
  set_time_limit(4m)
  tab = open_blank_tab()
  shrink(tab)
  tab.store(:local, "scrapbook", "not a record")
  tab.visit("/")
  tab.set_frame_rate(2)
  expect chosen_day(tab) == :opening_day and open_days(tab) == [:opening_day]
  expect not tab.screen().contains("House record")
  for (time, doing) in [
    (49s, "napping under the Saucepan hoop"),
    (2s, "strolling in the sun"),
    (3s, "napping in the sun"),
  ] {
    wait(time)
    expect scene(tab) == "The cat is {doing}."
  }
}

test "the interval stops the day, however it's begun and ended" {
  set_time_limit(4m)
  tab = open_basking()
  tab.press("p")
  wait(3s)
  expect tab.is_visible("The sun has agreed to wait.")
  tab.press("p")
  tab.click("Interval and help")
  wait(3s)
  tab.press("escape")
  tab.press("p")
  tab.press("3")
  tab.click("On with the show")
  wait(1s)
  expect tab.texts(role(:timer)) == ["9:27 am"]
  expect scene(tab) == "The cat is napping in the sun."
}

test "the interval's help explains the tickets' figures" {
  set_time_limit(4m)
  tab = open_show()
  tab.press("p")
  expect tab.is_visible(
    "A ticket's figure is the warmth to lie down with. Shade costs five points a second."
  )
}

test "the interval's help explains tickling" {
  set_time_limit(4m)
  tab = open_show()
  tab.press("p")
  expect tab.is_visible(
    "Tap her or press T as she naps in the sun. A purr is 15 points, once in 10 minutes."
  )
}

test "the interval names the day, and explains just its troubles" {
  set_time_limit(4m)
  (day, troubles, detail) = each(
    (Day.opening_day, "Troubles", "None today"),
    (Day.passing_clouds, "Clouds", "shade for 20 minutes"),
    (Day.spring_cleaning, "Mice", "to the right wall"),
    (Day.grand_gala, "Clouds Mice", "shade for 25 minutes"),
  )
  tab = open_show(day)
  tab.press("p")
  expect tab.texts(css("dialog .ribbon")) == [day.title]
  expect tab.texts(css("dt:has(+ .trouble)")).join(" ") == troubles
  expect tab.texts(css(".trouble"))[0].contains(detail)
}

test "the interval leads back to the playbill, which chooses afresh and rehearses from the start" {
  set_time_limit(4m)
  tab = open_playbill(:spring_cleaning)
  tab.set_frame_rate(2)
  tab.press("up")
  tab.press("enter")
  wait(5s)
  tab.press("p")
  tab.click("Back to the playbill")
  expect chosen_day(tab) == :spring_cleaning and tab.is_focused("Raise the curtain")
  expect scene(tab) == "The cat is strolling in the shade."
  wait(4s)
  expect scene(tab) == "The cat is napping in the sun." and tab.count(role(:timer)) == 0
}

test "an interval with the mice in mid-floor changes nothing, and the day starts again as it began" {
  set_time_limit(6m)
  var twins = Twins(:grand_gala)
  tab = copy twins.tab
  twins.pass_seconds(15)
  expect tab.texts(role(:timer)) == ["9:37 am"]
  tab.press("p")
  wait(each(1s, 20s))
  tab.press("p")

  // This stroll fetches what the mice have swept.
  twins.stroll_to(:teacup)
  twins.pass_seconds(12)
  expect_twins_agree(twins)

  tab.press("p")
  tab.click("Start the day again")
  twins.show = Show(:grand_gala)
  expect tab.texts(role(:timer)) == ["9:00 am"]
  for seconds in [0, 15, 19] {
    twins.pass_seconds(seconds)
    expect_twins_agree(twins)
  }
}

fn expect_twins_agree(twins: Twins) {
  census = twins.show.troupe.census()
  expect twins.tab.texts(css(".census b, .clock b, .sun small")) == [
    "{census.fallen}",
    "{census.aloft}",
    "{census.seated}",
    sun.clock_text(twins.show.time),
    "Warmth {twins.show.cat.warmth_percent()}%",
  ]
}

// A capital that's sent without Shift is what Caps Lock gives.
test "P ends the interval with Caps Lock on" {
  set_time_limit(4m)
  tab = open_show()
  for is_paused in [true, false] {
    tab.key_down("P")
    tab.key_up("P")
    expect tab.is_visible("The sun has agreed to wait.") == is_paused
  }
}

test "a key that's pressed in the interval undoes just what it does in the show" {
  set_time_limit(4m)
  tab = open_show()
  for letter in ["p", "m", "b", "x"] {
    for modifier in ["", "shift+", "ctrl+", "alt+"] {
      key = "{modifier}{letter}"
      tab.press(key)
      expect tab.is_visible("The sun has agreed to wait.") == (key == "p")
      expect tab.is_visible("Strike up the band") == (key == "m")

      if key != "p" { tab.click("Interval and help") }
      tab.press(key)
      expect tab.is_visible("The sun has agreed to wait.") == (key != "p")
      if key != "p" { tab.press("escape") }
      expect tab.is_visible("Silence the band")
    }
  }
}

test "an arrow that's let go during the interval doesn't stay held" {
  set_time_limit(4m)
  tab = open_basking()
  tab.key_down("right")
  wait(2s)
  tab.press("p")
  tab.key_up("right")
  tab.click("On with the show")
  wait(1s)
  expect scene(tab) == "The cat is napping in the shade."
}

test "the day can be started again from the interval" {
  set_time_limit(4m)
  tab = open_basking()
  tab.press("p")
  tab.click("Start the day again")
  expect tab.texts(role(:timer)) == ["9:00 am"] and tab.is_visible("Warmth 0%")
  wait(3s)
  expect tab.is_visible("★ Madame Marmalade in Nap No. 1 ★")
}

// Nothing of a poster is off the screen, or outside its border.
fn expect_poster_to_fit(tab: BrowserTab, windows: [(Int, Int)]) {
  for (width, height) in windows {
    window = resize(tab, width, height)
    poster = tab.bounding_box(css(".poster"))
    expect is_inside(poster, window)
    for part in tab.bounding_boxes(css(".poster :is(svg, p, button)")) {
      expect is_inside(part, poster)
    }
  }
}

test "the playbill fits the window" {
  set_time_limit(4m)
  windows = [(360, 640), (667, 375), (768, 1024), (1024, 768), (1920, 900)]
  expect_poster_to_fit(open_tab("/"), windows)
}

test "the playbill fits any touch screen" {
  set_time_limit(4m)
  expect_poster_to_fit(open_playbill(is_touch: true), supported_windows())
}

// A win that can't be saved has the most lines and buttons.
test "the curtain call fits any touch screen" {
  set_time_limit(8m)
  var twins = Twins(is_touch: true)
  twins.tab.set_storage_full(true)
  for hoop in Hoop.all { twins.fill(hoop) }

  wait(4s)
  expect twins.tab.count(css(".curtain-call :is(p, button)")) == 8
  expect_poster_to_fit(twins.tab, supported_windows())
}

test "the interval's poster shows whole, on a phone too" {
  set_time_limit(4m)
  tab = open_show(each(Day.opening_day, Day.grand_gala))
  tab.press("p")
  for (width, height) in [(844, 390), (390, 800), (667, 375), (1280, 800)] {
    window = resize(tab, width, height)
    poster = tab.bounding_box(css("dialog"))
    expect is_inside(poster, window)
    for part in tab.bounding_boxes(css("dialog > *")) { expect is_inside(part, poster) }
  }
}

// Places all over a window of 844 by 390, leaving out the controls that work. They fall on the
// picture, the curtains beside it, the poster's own paper and a day that's closed.
fn idle_places(tab: BrowserTab) -> List<BoundingBox> {
  tab.resize(844, 390)
  controls = tab.bounding_boxes(css("button, .day:not(.closed)"))
  [20.0, 230.0, 450.0, 700.0, 830.0]
    .flat_map(x => [15.0, 140.0, 290.0, 375.0].map(y => BoundingBox { x, y, width: 1, height: 1 }))
    .filter(place => not controls.any(control => control.overlaps(place)))
}

// The wait keeps it from being half of a double click.
fn press_idly(tab: BrowserTab, place: BoundingBox, is_finger: Bool) {
  wait(500ms)
  press_on(tab, css("main"), place.x, place.y, is_finger)
}

test "the playbill hears Enter and the arrows after a press anywhere" {
  set_time_limit(6m)
  is_finger = each(false, true)
  tab = open_playbill(:spring_cleaning)
  tab.set_frame_rate(2)
  for place in idle_places(tab) {
    press_idly(tab, place, is_finger)
    tab.press("left")
    expect chosen_day(tab) == :passing_clouds
    press_idly(tab, place, is_finger)
    tab.press("enter")
    tab.press("p")
    expect tab.texts(css("dialog .ribbon")) == ["Passing Clouds"]
    tab.click("Back to the playbill")
  }
}

test "the curtain call hears Enter after a press anywhere" {
  set_time_limit(6m)
  tab = open_quick_show()
  wait(244s)
  for place in idle_places(tab) {
    for is_finger in [false, true] {
      press_idly(tab, place, is_finger)
      expect tab.is_focused("Play this day again")
    }
  }

  tab.press("enter")
  expect tab.texts(role(:timer)) == ["9:00 am"]
}

test "leaving the window calls an interval" {
  set_time_limit(4m)
  tab = open_basking()
  tab.hide()
  wait(1m)
  tab.show()
  wait(2s)
  tab.click("On with the show")
  expect tab.texts(role(:timer)) == ["9:25 am"]
}

test "an arrow that's held while leaving the window is forgotten" {
  set_time_limit(4m)
  tab = open_basking()
  tab.key_down("right")
  wait(2s)
  tab.hide()
  tab.show()
  tab.click("On with the show")
  tab.press("x")
  wait(1s)
  expect scene(tab) == "The cat is napping in the shade."
}

test "a double click on the interval's button doesn't wake the cat" {
  set_time_limit(4m)
  tab = open_basking()
  tab.press("p")
  tab.double_click("On with the show")
  expect scene(tab) == "The cat is napping in the sun."
}

test "quick clicks beside the interval's poster only end it, and a later one there sends the cat" {
  set_time_limit(4m)
  tab = open_basking()
  tab.press("p")
  wait(1s)
  tab.point_at(css("dialog"), 700.0, 300.0)
  for _ in 0..3 {
    tab.pointer_down()
    tab.pointer_up()
  }

  expect not tab.is_visible("The sun has agreed to wait.")
  expect scene(tab) == "The cat is napping in the sun."
  wait(500ms)
  tab.pointer_down()
  expect scene(tab) == "The cat is strolling in the sun."
}

// What's behind each button depends on the window's size: the floor, a ticket or another button.
test "a double click that puts up a poster or takes one down does just what a click does" {
  set_time_limit(6m)
  (width, height) = each((360, 640), (667, 375), (1920, 1000))
  tab = open_tab("/")
  tab.resize(width, height)
  expect tour_of_posters(tab, true) == tour_of_posters(tab, false)
}

// What the page says a while after each button is pressed.
fn tour_of_posters(tab: BrowserTab, is_doubled: Bool) -> List<Text> {
  tab.reload()
  tab.set_frame_rate(2)
  pause = "Interval and help"
  var screens = List<Text>()
  for button in [
    "Raise the curtain",
    pause,
    "On with the show",
    pause,
    "Start the day again",
    pause,
    "Back to the playbill",
  ] {
    if is_doubled { tab.double_click(button) } else { tab.click(button) }
    wait(3s)
    screens.push(tab.screen())
  }

  screens
}

test "what follows an interval doesn't depend on how long it lasted" {
  set_time_limit(6m)
  tab = open_tab("/")
  shrink(tab)

  // She's strolling, lying down, newly announced, and about to lose her bill.
  start = each(1s, 2s, 2500ms, 4500ms)
  expect after_interval(tab, start, 4s) == after_interval(tab, start, 500ms)
}

fn after_interval(tab: BrowserTab, start: Duration, length: Duration) -> List<Text> {
  tab.reload()
  tab.set_frame_rate(2)
  tab.click("Raise the curtain")
  for time in [start, length] {
    wait(time)
    tab.press("p")
  }

  List.filled_by(4, _ => {
    wait(1s)
    tab.screen()
  })
}
