// Whole days, played from the first poster to the last.
import test_tabs { BrowserTab, becomes_true, css, role, wait }
import ./helpers { open_quick_show, scene }
import ./rules/playing { pass_ticks }
import ./rules/show { Show }

with test_tabs

fn is_open(tab: BrowserTab, hoop: Int) -> Bool { tab.count(css("#ticket-{hoop}:not(.full)")) == 1 }

// Plays as the page's own words suggest, going only by the tickets.
fn fill(tab: BrowserTab, hoop: Int) {
  while is_open(tab, hoop) {
    tab.press("b")
    expect becomes_true(20s, () => tab.texts(css(".sun small")) == ["Warmth 100%"])
    tab.press("{hoop}")
    expect becomes_true(20s, () => tab.count(css("#ticket-{hoop}.in-reach:not(.full)")) == 0)
  }
}

test "following the tickets fills every hoop, and only an earlier finish replaces the record" {
  set_time_limit(6m)
  tab = open_quick_show()
  record = each(30, 11_000)
  tab.store(:local, "scrapbook", "\{\"earliest_triumph\":{record}}")
  for hoop in 1..=7 { fill(tab, hoop) }

  finish = tab.texts(role(:timer))[0]
  expect tab.texts(css(".census b"))[2] == "800"
  wait(4s)
  expect tab.texts(css("h2")) == ["A Triumph!"]
  expect tab.has_text(css(".summary"), "All 7 hoops filled by {finish}, in ")
  expect tab.is_visible("House record: {if record == 30 { "9:01 am" } else { finish }}")
}

test "sunset ends an unfinished show, which sets no record, and the day can be played again" {
  set_time_limit(6m)
  tab = open_quick_show()
  fill(tab, 1)
  wait(230s)
  expect tab.texts(css(".curtain-call h2, .curtain-call p")) == [
    "A Fine Start",
    "Opening Day",
    "1 of 7 hoops filled by sunset, in 2 naps.",
    "“Flashes of genius, between naps.” — The Daily Crumb",
  ]

  tab.press("4")
  expect scene(tab) == "The cat is napping under the Chair-Back hoop."
  tab.click("Play this day again")
  wait(5s)
  expect tab.texts(role(:timer)) == ["9:12 am"] and tab.count(css(".full")) == 0
}

test "the show survives a heckler" {
  set_time_limit(6m)
  open_quick_show().run_random_steps(40)
}

// The understudy's win speaks for every player only if their screens all get its day.
test "the day is the same on a slow screen and a fast one" {
  set_time_limit(4m)
  tab = open_quick_show(frame_rate: each(5, 60, 125))
  wait(4s)
  var show = Show()
  pass_ticks(edit show, 240)
  census = show.troupe.census()
  expect tab.texts(css(".census b")) == ["{census.fallen}", "{census.aloft}", "0"]
  expect tab.is_visible("Warmth {show.cat.warmth_percent()}%")
}
