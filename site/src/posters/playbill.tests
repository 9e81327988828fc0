import test_tabs { becomes_true, css, open_blank_tab, open_tab, role, wait }
import ../helpers { chosen_day, open_days, open_playbill, scene }
import ../windows { expect_poster_inside, resize, shrink, supported_windows }

with test_tabs

test "the understudy rehearses behind the playbill, and the real day starts afresh" {
  set_time_limit(4m)
  tab = open_tab("/")
  tab.set_frame_rate(2)
  expect tab.texts(css("h1")) == ["The Great Dust Circus"]
  tab.press("7")
  wait(13s)
  expect scene(tab) != "The cat is napping under the High Chair hoop."
  expect becomes_true(20s, () => scene(tab) == "The cat is napping under the Chair-Back hoop.")
  wait(4s)
  tab.press("enter")
  expect tab.texts(role(:timer)) == ["9:00 am"]
  expect tab.texts(css(".census")) == ["1000 on the floor · 0 aloft · 0 in hoops"]
}

test "records that can't be read give a new season, whose rehearsal starts over at 50 seconds" {
  set_time_limit(4m)
  tab = open_blank_tab()
  shrink(tab)
  tab.store(:local, "scrapbook", "not a record")
  tab.visit("/")
  tab.set_frame_rate(2)
  expect chosen_day(tab) == :opening_day and open_days(tab) == [:opening_day]
  expect not tab.screen().contains("House record")
  for (time, doing) in [
    (49s, "napping under the Saucepan hoop"),
    (2s, "strolling in the sun"),
    (3s, "napping in the sun"),
  ] {
    wait(time)
    expect scene(tab) == "The cat is {doing}."
  }
}

test "the playbill fits any window" {
  set_time_limit(4m)
  tab = open_playbill(is_touch: each(true, false))
  for (width, height) in supported_windows() {
    expect_poster_inside(tab, resize(tab, width, height))
  }
}
