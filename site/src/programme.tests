import test_tabs { BrowserTab, css, role, wait }
import ./helpers { color_at, open_basking, open_quick_show, open_show, scene }
import ./rules/season { Day }
import ./windows { is_inside, main_windows, resize, small_phones, supported_windows }

with test_tabs

fn tallies(tab: BrowserTab) -> List<Int> {
  tab.texts(css(".census b")).filter_map(text => text.to_int())
}

fn lit_tickets(tab: BrowserTab) -> List<Text> { tab.texts(css(".lit b")) }

// A full column is 700 high, so a hoop at 230 needs a third of her heat, and 15 points for cooling.
test "the tickets give each hoop's seats, and the warmth to lie down with" {
  set_time_limit(4m)
  tab = open_basking()
  expect tab.texts(css(".ticket")) == [
    "Bask Warmth 100%",
    "1 Chair-Back 0/80 needs 48%",
    "2 Kettle 0/100 needs 68%",
    "3 Saucepan 0/130 needs 78%",
    "4 Colander 0/150 needs 85%",
    "5 Skillet 0/130 needs 76%",
    "6 Teacup 0/110 needs 70%",
    "7 High Chair 0/100 needs 54%",
  ]

  // Each second is two and a half minutes of the day.
  expect tab.texts(role(:timer)) == ["9:25 am"]
  expect tallies(tab).sum() == 1000 and tallies(tab)[1] > 300 and tallies(tab)[2] == 0
}

test "a ticket sends the cat to fill its hoop, which lights up and keeps its motes" {
  set_time_limit(4m)
  tab = open_basking()
  tab.click(css("#ticket-2"))
  wait(9500ms)
  expect tab.texts(css(".sun small")) == ["Warmth 55%"]
  expect lit_tickets(tab) == ["Chair-Back", "High Chair"]
  wait(2500ms)
  expect tab.texts(css(".full")) == ["2 Kettle 100/100 ★ full"]
  expect tab.texts(css(".remark")) == ["Bravo! The Kettle is full. Back to the sun!"]

  // She has had eleven and a half seconds of shade, at five percent a second.
  expect tab.texts(css(".sun small")) == ["Warmth 42%"]
  expect lit_tickets(tab).is_empty()
  wait(20s)
  expect tallies(tab) == [900, 0, 100] and lit_tickets(tab).is_empty()

  // The wall above the Kettle hoop is brighter than the wall above the Teacup.
  expect color_at(tab, 401.0, 278.0).g > color_at(tab, 1199.0, 268.0).g + 15
}

test "the number keys and B send her too, and Shift or a double click hurries her" {
  set_time_limit(4m)
  tab = open_basking()
  tab.press("3")
  wait(3s)
  expect scene(tab) == "The cat is napping under the Saucepan hoop."
  tab.press("shift+b")
  wait(1500ms)
  expect scene(tab) == "The cat is napping in the sun."
  tab.double_click(css("#ticket-7"))
  wait(3s)
  expect scene(tab) == "The cat is napping under the High Chair hoop."
  tab.click(css(".sun"))
  wait(8s)
  expect scene(tab) == "The cat is napping in the sun."
}

// The picture has half the height, and each line of the programme is whole, large enough to read,
// and clear of the others.
fn expect_room_for_both(tab: BrowserTab, width: Int, height: Int) {
  window = resize(tab, width, height)
  picture = tab.bounding_box(css("canvas"))
  expect picture.height >= window.height / 2.0

  parts = tab.bounding_boxes(css("footer :is(p, button)"))
  for place, part in parts {
    expect is_inside(part, window) and part.y >= picture.y + picture.height
    expect not parts[..place].any(other => other.overlaps(part))
  }

  expect tab.bounding_boxes(css("footer :is(p, b, small)")).all(line => line.height >= 12.0)
  expect not tab.overflows_horizontally(css("html, footer, footer p, .ticket"))
}

test "on a small phone's side, the picture has half the height and all eight tickets show" {
  set_time_limit(4m)
  tab = open_show(each(Day.opening_day, Day.grand_gala), is_touch: true)
  wait(10s)
  for (width, height) in small_phones {
    expect_room_for_both(tab, width, height)
    tickets = tab.bounding_boxes(css(".ticket"))
    expect tickets.size == 8 and tickets.all(ticket => min(ticket.width, ticket.height) >= 44.0)
  }
}

// Only a window on its side has to leave the picture half the height.
fn expect_fit_in_any_window(tab: BrowserTab) {
  for (width, height) in supported_windows() {
    if width > height {
      expect_room_for_both(tab, width, height)
    } else {
      tab.resize(width, height)
      expect not tab.overflows_horizontally(css("html, footer, .ticket"))
    }
  }
}

test "in any window the programme fits, with her warmth at its widest" {
  set_time_limit(4m)
  tab = open_basking()
  expect tab.is_visible("Warmth 100%")
  expect_fit_in_any_window(tab)
}

test "in any window the programme fits, with a long remark and a forecast" {
  set_time_limit(4m)
  tab = open_show(:grand_gala, frame_rate: 2, is_touch: each(true, false))
  tab.press("1")
  wait(13s)

  // These are among the longest of their kinds.
  expect tab.texts(css(".remark, .forecast"))
    == ["Too cool to reach the Chair-Back. Go and bask.", "Cloud at 10:00 am"]
  expect_fit_in_any_window(tab)
}

test "a nap with too little warmth gets a dark ticket, a too-cool bill and no cheer" {
  set_time_limit(4m)
  tab = open_show()
  wait(6500ms)
  tab.press("2")
  wait(2s)
  expect tab.texts(css(".sun small")) == ["Warmth 56%"]
  expect lit_tickets(tab) == ["Chair-Back", "High Chair"]
  expect tab.texts(css(".announcement h2")) == ["A Cold Open"]
  expect tab.texts(css(".remark")) == ["Too cool to reach the Kettle. Go and bask."]
}

test "a ticket stays lit below its figure for as long as its hoop is cheered" {
  set_time_limit(4m)
  tab = open_show(frame_rate: 10)
  wait(7500ms)
  tab.press("2")
  wait(5700ms)
  expect tab.texts(css(".remark, .sun small"))
    == ["Up they go, through the Kettle hoop!", "Warmth 53%"]
  expect lit_tickets(tab) == ["Chair-Back", "Kettle"]
  wait(100ms)
  expect tab.texts(css(".remark, .sun small"))
    == ["Too cool to reach the Kettle. Go and bask.", "Warmth 52%"]
  expect lit_tickets(tab) == ["Chair-Back"]
}

test "steered onto a ring's edge she's off her mark, and its number then fills the hoop" {
  set_time_limit(4m)
  tab = open_quick_show(frame_rate: 10)
  wait(6500ms)
  for (key, time) in [("left", 1200ms), ("down", 1900ms)] {
    tab.key_down(key)
    wait(time)
    tab.key_up(key)
  }

  wait(300ms)
  expect tab.texts(css(".announcement h2, .remark, .sun small"))
    == ["The Bentwood Bound", "Off her mark! Try the middle of the ring.", "Warmth 54%"]
  tab.press("1")
  wait(1s)
  expect tab.texts(css(".remark")) == ["Up they go, through the Chair-Back hoop!"]
  wait(5s)
  expect tab.texts(css(".full")) == ["1 Chair-Back 80/80 ★ full"]
}

test "Opening Day has no forecast" {
  set_time_limit(4m)
  expect open_basking().texts(css(".almanac p")) == ["9:25 am · sunset 7:00 pm"]
}

test "the forecast, her warmth and the ringmaster follow a passing cloud" {
  set_time_limit(4m)
  tab = open_quick_show(:passing_clouds, frame_rate: 5)
  for (time, clock, next, warmth) in [
    (23600ms, "9:59 am", "Cloud at 10:00 am", "Warmth 100%"),
    (4400ms, "10:10 am", "Sun at 10:20 am", "Warmth 79%"),
    (4s, "10:20 am", "Cloud at 11:00 am", "Warmth 60%"),
    (2800ms, "10:27 am", "Cloud at 11:00 am", "Warmth 100%"),
  ] {
    wait(time)
    expect tab.texts(css(".clock b, .forecast, .sun small")) == [clock, next, warmth]
    expect tab.is_visible("A cloud! The sun is back at 10:20 am.") == (clock == "10:10 am")
  }
}

test "the forecast stands beside the clock, and takes no room from the stage" {
  set_time_limit(4m)
  tab = open_show(frame_rate: 2)
  stages = main_windows.map(((width, height)) => {
    tab.resize(width, height)
    tab.bounding_box(css(".proscenium"))
  })

  tab.close()

  // This gets one of the ringmaster's longest remarks.
  gala = open_show(:grand_gala, frame_rate: 2)
  gala.press("1")
  wait(13s)
  expect gala.is_visible("Too cool to reach the Chair-Back. Go and bask.")
  expect gala.texts(css(".forecast")) == ["Cloud at 10:00 am"]
  for index, (width, height) in main_windows {
    gala.resize(width, height)
    (clock, next) = (gala.bounding_box(css(".clock")), gala.bounding_box(css(".forecast")))
    expect 0.0 < next.x - clock.x - clock.width < 20.0 and (next.y - clock.y).abs() < 10.0
    expect gala.bounding_box(css(".proscenium")) == stages[index]
    expect not gala.overflows_horizontally(css("html, footer"))
  }
}
