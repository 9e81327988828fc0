import test_tabs { BrowserTab, css, open_tab, wait }
import ../helpers { chosen_day, click_at, open_days, open_playbill, press_on }
import ../windows { is_inside, main_windows, resize, shrink }

with test_tabs

test "in a new browser, Opening Day is chosen, and each of the others says what opens it" {
  set_time_limit(4m)
  tab = open_playbill()
  expect chosen_day(tab) == :opening_day and open_days(tab) == [:opening_day]
  expect tab.texts(css(".day b, .day i, .day small")) == [
    "Opening Day",
    "Sunshine from nine to seven.",
    "Passing Clouds",
    "A 20-minute cloud every hour.",
    "Win Opening Day to open",
    "Spring Cleaning",
    "Mice sweep your dust away.",
    "Win Passing Clouds to open",
    "The Grand Gala",
    "The mice, and 25-minute clouds.",
    "Win Spring Cleaning to open",
  ]
}

test "a record from before the season is Opening Day's, and opens Passing Clouds" {
  set_time_limit(4m)
  tab = open_tab("/")
  tab.store(:local, "scrapbook", `{"earliest_triumph":5280}`)
  tab.reload()
  expect chosen_day(tab) == :passing_clouds and open_days(tab) == [:opening_day, :passing_clouds]
  expect tab.texts(css(".day:first-child small")) == ["★ House record: 12:40 pm"]
}

test "the arrows and the pointer choose among the open days, and never a closed one" {
  set_time_limit(4m)
  tab = open_playbill(:spring_cleaning)
  for (key, day) in [
    ("up", Day.passing_clouds),
    ("left", Day.opening_day),
    ("up", Day.spring_cleaning),
    ("down", Day.opening_day),
    ("right", Day.passing_clouds),
  ] {
    tab.press(key)
    expect chosen_day(tab) == day and tab.is_focused(css("#day-{day.name}"))
  }

  for (card, day) in [(1, Day.opening_day), (4, Day.opening_day), (3, Day.spring_cleaning)] {
    press_on(tab, css(".day:nth-child({card})"), 20.0, 20.0)
    wait(500ms)
    expect chosen_day(tab) == day
  }
}

test "after a click on the kitchen floor, the arrows still choose a day and Enter plays it" {
  set_time_limit(4m)
  tab = open_playbill(:grand_gala)
  click_at(tab, 400.0, 800.0)
  tab.press("left")
  expect chosen_day(tab) == :spring_cleaning
  tab.press("enter")
  tab.press("p")
  expect tab.texts(css("dialog .ribbon")) == ["Spring Cleaning"]
}

test "the small print says when its advice is for" {
  set_time_limit(4m)
  expect open_playbill().texts(css(".small-print"))
    == ["Once the curtain is up, click or tap where the cat should lie, or use the arrow keys."]
}

// At 10:10 am she's fully warm, unless the day has clouds.
fn has_clouds(tab: BrowserTab) -> Bool {
  tab.set_frame_rate(2)
  shrink(tab)
  wait(28s)
  not tab.is_visible("Warmth 100%")
}

test "Enter, or the button, plays the chosen day" {
  set_time_limit(4m)
  tab = open_playbill(:spring_cleaning)
  tab.press("up")
  tab.press("enter")
  expect has_clouds(tab)
  tab.reload()
  tab.click(css("#day-passing_clouds"))
  tab.click(css("#day-opening_day"))
  tab.click("Raise the curtain")
  expect not has_clouds(tab)
}

test "a chosen day gives way if another tab clears the records that opened it" {
  set_time_limit(4m)
  tab = open_playbill(:spring_cleaning)
  tab.press("up")
  tab.store(:local, "scrapbook", "\{}")
  expect chosen_day(tab) == :opening_day and open_days(tab) == [:opening_day]
}

test "the playbill shows every day whole, large enough to read and to tap" {
  set_time_limit(4m)
  tab = open_playbill(each(Day.opening_day, Day.grand_gala))
  for (width, height) in main_windows {
    window = resize(tab, width, height)
    poster = tab.bounding_box(css(".playbill"))
    expect is_inside(poster, window)
    for card in tab.bounding_boxes(css(".day")) {
      expect is_inside(card, poster) and card.height >= 44.0
    }

    expect tab.bounding_boxes(css(".day > :not(input)")).all(line => line.height >= 14.0)
    expect not tab.overflows_horizontally(css(".day"))
  }
}
