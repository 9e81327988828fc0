import test_tabs { css, wait }
import ./helpers { click_at, open_basking, open_show, scene }

with test_tabs

test "each nap is announced for a moment, and the bill doesn't get in the way of a click" {
  set_time_limit(4m)
  tab = open_basking()
  expect tab.count(css(".announcement")) == 0
  tab.press("2")
  wait(3s)
  expect tab.texts(css(".announcement > *")) == [
    "★ Madame Marmalade in Nap No. 2 ★",
    "The Kettle Caper",
    "She brings the very air to a boil",
  ]

  click_at(tab, 578.0, 232.0)
  wait(2500ms)
  expect scene(tab) == "The cat is napping under the Saucepan hoop."
  expect tab.texts(css(".announcement h2")) == ["The Copper Comet"]
  wait(3s)
  expect tab.count(css(".announcement")) == 0
}

test "a nap that begins just before an interval is announced after it" {
  set_time_limit(4m)
  tab = open_show()
  wait(2500ms)
  tab.press("p")
  wait(5s)
  tab.press("p")
  wait(2s)
  expect tab.texts(css(".announcement h2")) == ["The Great Bask"]
  wait(1s)
  expect tab.count(css(".announcement")) == 0
}
