// Tickling, on the page. A second is two and a half minutes of the clock.
import test_tabs { BrowserTab, css, wait }
import ./helpers { open_show, scene }
import ./rules/season { Day }

with test_tabs

// At five frames a second, a frame falls on each tick on which the clock shows a new minute.
fn open_at(minutes: Int, day: Day = :opening_day) -> BrowserTab {
  tab = open_show(day, frame_rate: 5)
  tab.resize(700, 400)
  wait(400ms * minutes)
  tab
}

fn clock_and_warmth(tab: BrowserTab) -> Text { tab.texts(css(".clock b, .sun small")).join(", ") }

test "T warms her in the same nap, with no new bill" {
  set_time_limit(4m)
  tab = open_at(10, each(Day.opening_day, Day.grand_gala))
  expect clock_and_warmth(tab) == "9:10 am, Warmth 26%"
  tab.press("t")
  expect clock_and_warmth(tab) == "9:10 am, Warmth 41%"
  expect scene(tab) == "The cat is napping in the sun."
  wait(1s)
  expect tab.is_visible("★ Madame Marmalade in Nap No. 1 ★")
  wait(1s)
  expect tab.count(css(".announcement")) == 0
}

test "T and then 2 at once fills the Kettle" {
  set_time_limit(4m)
  tab = open_at(17)
  tab.press("t")
  tab.press("2")
  expect clock_and_warmth(tab) == "9:17 am, Warmth 83%"
  wait(3s)
  expect tab.texts(css(".announcement h2")) == ["The Kettle Caper"]
  wait(8s)
  expect tab.count(css("#ticket-2.full")) == 1
}

test "an interval doesn't shorten the wait, and a new day begins with none" {
  set_time_limit(4m)
  tab = open_at(2)
  tab.press("t")
  expect clock_and_warmth(tab) == "9:02 am, Warmth 0%"
  wait(1600ms)
  tab.press("t")
  expect clock_and_warmth(tab) == "9:06 am, Warmth 17%"
  wait(800ms)
  tab.press("p")
  wait(each(1s, 20s))
  tab.press("t")
  expect clock_and_warmth(tab) == "9:08 am, Warmth 29%"
  tab.press("p")
  wait(2800ms)
  tab.press("t")
  expect clock_and_warmth(tab) == "9:15 am, Warmth 71%"

  tab.press("p")
  tab.click("Start the day again")
  wait(2400ms)
  tab.press("t")
  expect clock_and_warmth(tab) == "9:06 am, Warmth 17%"
}

test "T does nothing in the interval, even when she's ready to purr" {
  set_time_limit(4m)
  tab = open_at(10)
  tab.press("p")
  tab.press("t")
  tab.press("p")
  expect clock_and_warmth(tab) == "9:10 am, Warmth 26%"
}
