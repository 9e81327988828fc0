// Tickling, on the page. A second is two and a half minutes of the clock.
import test_tabs { BrowserTab, css, open_tab, wait }
import ./helpers { box_around, click_at, color_at, open_quick_show, point_at, scene, tap_at }
import ./picture/lens { Pixel }
import ./rules/room { Spot }
import ./rules/season { Day }
import ./windows { is_inside, main_windows }

with test_tabs

// At five frames a second, a frame falls on each tick on which the clock shows a new minute.
fn open_at(minutes: Int, day: Day = :opening_day) -> BrowserTab {
  tab = open_quick_show(day, frame_rate: 5)
  wait(400ms * minutes)
  tab
}

fn clock_and_warmth(tab: BrowserTab) -> Text { tab.texts(css(".clock b, .sun small")).join(", ") }

test "T warms her in the same nap, with no new bill" {
  set_time_limit(4m)
  tab = open_at(10, each(Day.opening_day, Day.grand_gala))
  expect clock_and_warmth(tab) == "9:10 am, Warmth 26%"
  tab.press("t")
  expect clock_and_warmth(tab) == "9:10 am, Warmth 41%"
  expect scene(tab) == "The cat is napping in the sun."
  wait(1s)
  expect tab.is_visible("★ Madame Marmalade in Nap No. 1 ★")
  wait(1s)
  expect tab.count(css(".announcement")) == 0
}

test "T and then 2 at once fills the Kettle" {
  set_time_limit(4m)
  tab = open_at(17)
  tab.press("t")
  tab.press("2")
  expect clock_and_warmth(tab) == "9:17 am, Warmth 83%"
  wait(3s)
  expect tab.texts(css(".announcement h2")) == ["The Kettle Caper"]
  wait(8s)
  expect tab.count(css("#ticket-2.full")) == 1
}

test "an interval doesn't shorten the wait, and a new day begins with none" {
  set_time_limit(4m)
  tab = open_at(2)
  tab.press("t")
  expect clock_and_warmth(tab) == "9:02 am, Warmth 0%"
  wait(1600ms)
  tab.press("t")
  expect clock_and_warmth(tab) == "9:06 am, Warmth 17%"
  wait(800ms)
  tab.press("p")
  wait(each(1s, 20s))
  tab.press("t")
  expect clock_and_warmth(tab) == "9:08 am, Warmth 29%"
  tab.press("p")
  wait(2800ms)
  tab.press("t")
  expect clock_and_warmth(tab) == "9:15 am, Warmth 71%"

  tab.press("p")
  tab.click("Start the day again")
  wait(2400ms)
  tab.press("t")
  expect clock_and_warmth(tab) == "9:06 am, Warmth 17%"
}

test "T does nothing in the interval, even when she's ready to purr" {
  set_time_limit(4m)
  tab = open_at(10)
  tab.press("p")
  tab.press("t")
  tab.press("p")
  expect clock_and_warmth(tab) == "9:10 am, Warmth 26%"
}

// She takes her first nap here. These are the middle of her body, and the floor a cat's length on.
const first_bed = Spot { x: -364.5, z: 270.0 }
const her_middle = lens.project(first_bed.raised(25.0))
const beside_her = lens.on_floor(first_bed.plus(Spot { x: 130.0, z: 0.0 }))

fn open_in_window(window: (Int, Int)) -> BrowserTab {
  tab = open_at(10)
  tab.resize(window.0, window.1)
  tab
}

test "a tap or a double click on her is one purr, and a tap beside her sends her strolling" {
  set_time_limit(6m)
  tab = open_in_window(each(main_windows))
  if each(false, true) {
    for _ in 0..2 { click_at(tab, her_middle.x, her_middle.y) }
  } else {
    tap_at(tab, her_middle.x, her_middle.y)
  }

  expect clock_and_warmth(tab) == "9:10 am, Warmth 41%"
  expect scene(tab) == "The cat is napping in the sun."
  tap_at(tab, beside_her.x, beside_her.y)
  expect scene(tab) == "The cat is strolling in the sun."
}

test "a drag that begins on her leads her away once it leaves her, and can then cross her" {
  set_time_limit(6m)
  tab = open_in_window(each(main_windows))
  point_at(tab, her_middle.x, her_middle.y)
  tab.pointer_down()
  point_at(tab, her_middle.x + 60.0, her_middle.y)
  expect clock_and_warmth(tab) == "9:10 am, Warmth 41%"
  expect scene(tab) == "The cat is napping in the sun."
  point_at(tab, beside_her.x, beside_her.y)
  expect scene(tab) == "The cat is strolling in the sun."

  // This is a much shorter walk than the one to the floor beside her.
  point_at(tab, her_middle.x, her_middle.y + 20.0)
  tab.pointer_up()
  wait(600ms)
  expect scene(tab) == "The cat is napping in the sun."
}

test "a double click that begins on her is no run, even if it slips off her or is dragged" {
  set_time_limit(4m)
  tab = open_at(10)
  click_at(tab, her_middle.x, her_middle.y)
  point_at(tab, her_middle.x, her_middle.y + each(0.0, 50.0))
  tab.pointer_down()
  point_at(tab, beside_her.x, beside_her.y)
  expect scene(tab) == "The cat is strolling in the sun."
}

test "a press on her while she settles still gets her up, and two make her run" {
  set_time_limit(4m)
  tab = open_at(5)
  wait(200ms)
  expect scene(tab) == "The cat is settling in the sun."
  click_at(tab, her_middle.x, her_middle.y)
  expect scene(tab) == "The cat is strolling in the sun."
  click_at(tab, her_middle.x, her_middle.y)
  expect scene(tab) == "The cat is running in the sun."
}

test "on a ring a press on her doesn't warm her or wake her, until the show has ended" {
  set_time_limit(6m)
  tab = open_quick_show()
  wait(10s)
  tab.press("2")
  wait(4s)

  // This is her head, which is too far from the ring's middle to count as the ring.
  head = lens.project(Spot { x: -500.0, z: 70.0 }.raised(35.0))
  before = clock_and_warmth(tab)
  click_at(tab, head.x, head.y)
  expect scene(tab) == "The cat is napping under the Kettle hoop."
  expect clock_and_warmth(tab) == before
  wait(227s)
  expect clock_and_warmth(tab) == "7:00 pm, Warmth 0%"
  click_at(tab, head.x, head.y)
  expect scene(tab) == "The cat is strolling under the Kettle hoop."
}

test "a purr is lettered over her for a second, and a flick of the ear isn't" {
  set_time_limit(6m)
  tab = open_in_window(each(main_windows))
  tab.set_reduced_motion(true)
  tab.press("t")
  expect tab.texts(css(".purr")) == ["Prrr!"]
  word = tab.bounding_box(css(".purr svg"))
  expect is_inside(word, tab.bounding_box(css(".proscenium"))) and word.height > 30.0
  expect is_inside(word, box_around(tab, first_bed.raised(96.0), 80.0, 130.0, 0.0))
  wait(800ms)
  expect tab.is_visible("Prrr!")
  wait(400ms)
  tab.press("t")
  expect not tab.is_visible("Prrr!")
}

// Her fur is much paler than the floor behind her. The place is so far ahead, and so high.
fn is_fur_at(tab: BrowserTab, ahead: F64, high: F64) -> Bool {
  pixel = lens.project(first_bed.plus(Spot { x: ahead, z: 0.0 }).raised(high))
  color_at(tab, pixel.x, pixel.y).g > 120
}

fn is_rump_up(tab: BrowserTab) -> Bool { is_fur_at(tab, -46.0, 56.0) }

fn is_ear_up(tab: BrowserTab) -> Bool { is_fur_at(tab, 87.0, 58.6) }

test "a purr's wriggle lifts her rump, and a flick only lowers her ear" {
  set_time_limit(4m)
  tab = open_at(10)
  tab.resize(1280, 800)
  tab.press("t")
  wait(400ms)
  expect is_rump_up(tab)
  wait(800ms)
  expect not is_rump_up(tab) and is_ear_up(tab)
  tab.press("t")
  wait(200ms)
  expect not is_rump_up(tab) and not is_ear_up(tab)
  wait(400ms)
  expect is_ear_up(tab)
}

test "behind the playbill, neither T nor a press on her makes her purr" {
  set_time_limit(4m)
  tab = open_tab("/")
  tab.set_frame_rate(5)
  wait(4s)
  tab.press("t")
  click_at(tab, her_middle.x, her_middle.y)
  wait(400ms)
  expect scene(tab) == "The cat is napping in the sun." and not is_rump_up(tab)
}
