// Whole days, played from the first poster to the last.
import test_tabs { BrowserTab, becomes_true, css, role, wait }
import ./helpers { open_basking, open_quick_show, scene }
import ./rules/playing { pass_ticks }
import ./rules/show { Show }

with test_tabs

fn remark(tab: BrowserTab) -> Text { tab.texts(css(".remark"))[0] }

// README.md gives this as its example.
test "a newcomer fills a first hoop with one key" {
  set_time_limit(4m)
  tab = open_basking()
  expect tab.is_visible("Warmth 100%") and remark(tab) == "Piping hot! Send her to a numbered ring."
  tab.press("1")
  wait(3s)
  expect tab.texts(css(".announcement h2")) == ["The Bentwood Bound"]
  wait(3s)
  expect tab.texts(css("#ticket-1 small")) == ["80/80 ★ full"]
  expect remark(tab) == "Bravo! The Chair-Back is full. Back to the sun!"
}

// Each key has the second at which it's pressed.
const four_hoops = [
  (12, "1"), (22, "b"), (34, "2"), (44, "b"), (56, "3"), (66, "b"), (78, "4"), (88, "b"),
]

const last_three_hoops = [(100, "5"), (110, "b"), (122, "6"), (132, "b"), (144, "7")]

// Plays the day's first seconds, and returns the headlines of her naps in the sun.
fn play_keys(tab: BrowserTab, keys: [(Int, Str)], seconds: Int) -> List<Text> {
  var headlines = List<Text>()
  for second in 0..seconds {
    if keys.first_where(key => key.0 == second) is some((_, key)) { tab.press(key) }
    wait(1s)
    headline = tab.texts(css(".announcement h2")).join("")
    is_new = not headline.is_empty() and headlines.last() != headline
    if is_new and scene(tab) == "The cat is napping in the sun." { headlines.push(headline) }
  }

  headlines
}

fn notice(tab: BrowserTab) -> List<Text> { tab.texts(css(".curtain-call h2, .curtain-call p")) }

test "a day that fills four hoops has a new bill for each bask, and ends in a Bravo" {
  set_time_limit(6m)
  tab = open_quick_show()
  expect play_keys(tab, four_hoops, 100)
    == ["The Great Bask", "Solar Slumber", "Her Radiance", "Sultana of Sun", "The Living Furnace"]
  wait(140s)
  expect tab.texts(role(:timer)) == ["7:00 pm"] and remark(tab) == "The sun has left the building."
  wait(4s)
  expect notice(tab) == [
    "Bravo!",
    "Opening Day",
    "4 of 7 hoops filled by sunset, in 9 naps.",
    "“We gasped. We wept. We sneezed.” — The Skirting Board Gazette",
  ]
}

test "the same day, carried on to the seventh hoop, ends in a triumph" {
  set_time_limit(6m)
  tab = open_quick_show()
  _ = play_keys(tab, four_hoops[..] + last_three_hoops, 152)
  expect tab.texts(role(:timer)) == ["3:17 pm"]
  expect remark(tab) == "Seven chandeliers! The kitchen is on its feet."
  wait(4s)
  expect notice(tab) == [
    "A Triumph!",
    "Opening Day",
    "All 7 hoops filled by 3:17 pm, in 14 naps.",
    "“The greatest show on hearth.” — The Mousehole Times",
    "House record: 3:17 pm",
  ]
}

fn has_room(tab: BrowserTab, hoop: Int) -> Bool { tab.count(css("#ticket-{hoop}:not(.full)")) == 1 }

// Plays as the page's own words suggest, going only by the tickets.
fn fill(tab: BrowserTab, hoop: Int) {
  while has_room(tab, hoop) {
    tab.press("b")
    expect becomes_true(20s, () => tab.texts(css(".sun small")) == ["Warmth 100%"])
    tab.press("{hoop}")
    expect becomes_true(20s, () => tab.count(css("#ticket-{hoop}.lit:not(.full)")) == 0)
  }
}

test "following the tickets fills every hoop, and only an earlier finish replaces the record" {
  set_time_limit(6m)
  tab = open_quick_show()
  record = each(30, 11_000)
  tab.store(:local, "scrapbook", "\{\"earliest_triumph\":{record}}")
  for hoop in 1..=7 { fill(tab, hoop) }

  finish = tab.texts(role(:timer))[0]
  expect tab.texts(css(".census b"))[2] == "800"
  wait(4s)
  expect tab.texts(css("h2")) == ["A Triumph!"]
  expect tab.has_text(css(".summary"), "All 7 hoops filled by {finish}, in ")
  expect tab.is_visible("House record: {if record == 30 { "9:01 am" } else { finish }}")
}

test "sunset ends an unfinished show, which sets no record, and the day can be played again" {
  set_time_limit(6m)
  tab = open_quick_show()
  fill(tab, 1)
  wait(230s)
  expect notice(tab) == [
    "A Fine Start",
    "Opening Day",
    "1 of 7 hoops filled by sunset, in 2 naps.",
    "“Flashes of genius, between naps.” — The Daily Crumb",
  ]

  tab.press("4")
  expect scene(tab) == "The cat is napping under the Chair-Back hoop."
  tab.click("Play this day again")
  wait(5s)
  expect tab.texts(role(:timer)) == ["9:12 am"] and tab.count(css(".full")) == 0
}

test "the show survives a heckler" {
  set_time_limit(6m)
  open_quick_show().run_random_steps(40)
}

// The understudy's win speaks for every player only if their screens all get its day.
test "the day is the same on a slow screen and a fast one" {
  set_time_limit(4m)
  tab = open_quick_show(frame_rate: each(5, 60, 125))
  wait(4s)
  var show = Show()
  pass_ticks(edit show, 240)
  census = show.troupe.census()
  expect tab.texts(css(".census b")) == ["{census.fallen}", "{census.aloft}", "0"]
  expect tab.is_visible("Warmth {show.cat.warmth_percent()}%")
}

test "below two frames a second, the day slows down and doesn't jump" {
  set_time_limit(4m)
  (frame_rate, clock, warmth) = each((1, "9:12 am", "Warmth 41%"), (2, "9:25 am", "Warmth 100%"))
  tab = open_quick_show(frame_rate: frame_rate)
  wait(10s)
  expect tab.texts(css(".clock b, .sun small")) == [clock, warmth]
}
