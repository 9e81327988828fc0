// The season, played on the page: what each win records, opens and offers.
import test_tabs { BrowserTab, css, open_tab, role, wait }
import ./helpers { Twins, chosen_day, click_at, open_days, open_quick_show }
import ./rules/hoops { Hoop }
import ./rules/playing { gala_cues }
import ./rules/show { Show }
import ./rules/sun
import ./windows { shrink }

with test_tabs

// Plays a day that the page has just begun, and returns the time of the win.
fn win(tab: BrowserTab, day: Day, order: [Int] = [4, 3, 1, 2, 7, 6, 5]) -> Text {
  var twins = Twins { tab, show: Show(day) }
  for number in order { twins.fill(Hoop.all[number - 1]) }

  sun.clock_text(twins.show.time)
}

fn buttons(tab: BrowserTab) -> List<Text> { tab.texts(css(".curtain-call button")) }

fn records_shown(tab: BrowserTab) -> List<Text> {
  tab.texts(css(".day:not(.closed) small")).map(line => line.replace("★ House record: ", ""))
}

test "losing Opening Day opens nothing, and winning it opens Passing Clouds" {
  set_time_limit(8m)
  tab = open_quick_show()
  wait(244s)
  expect buttons(tab) == ["Play this day again", "Back to the playbill"]
  expect tab.is_focused("Play this day again")
  tab.click("Back to the playbill")
  expect chosen_day(tab) == :opening_day and open_days(tab) == [:opening_day]

  tab.press("enter")
  finish = win(tab, :opening_day)
  wait(4s)
  expect buttons(tab) == ["On to Passing Clouds", "Play this day again", "Back to the playbill"]
  expect tab.is_focused("On to Passing Clouds")
  tab.reload()
  expect chosen_day(tab) == :passing_clouds and open_days(tab) == [:opening_day, :passing_clouds]
  expect records_shown(tab) == [finish]
}

test "a win is its own day's record from that moment, and a later win changes nothing" {
  set_time_limit(8m)
  tab = open_tab("/")
  shrink(tab)
  tab.set_frame_rate(2)
  tab.store(:local, "scrapbook", `{"earliest_triumph":5280}`)
  tab.click("Raise the curtain")
  finish = win(tab, :passing_clouds)

  // The curtain call hasn't come yet.
  expect tab.texts(role(:timer)) == [finish]
  tab.reload()
  expect chosen_day(tab) == :spring_cleaning and records_shown(tab) == ["12:40 pm", finish]

  stored = tab.stored(:local, "scrapbook")
  tab.set_frame_rate(2)
  tab.press("up")
  tab.press("enter")
  later = win(tab, :passing_clouds, order: [3, 4, 1, 2, 6, 7, 5])
  wait(4s)
  expect (finish, later) == ("2:51 pm", "3:55 pm") and tab.has_text(css(".summary"), later)
  expect tab.texts(css(".curtain-call .ribbon")) == ["Passing Clouds"]
  expect tab.is_visible("House record: {finish}") and tab.stored(:local, "scrapbook") == stored
}

test "after a win and a click on the kitchen, Enter still begins the next day" {
  set_time_limit(8m)
  tab = open_quick_show()
  _ = win(tab, :opening_day)
  wait(4s)
  click_at(tab, 800.0, 800.0)
  tab.press("enter")
  expect tab.texts(css(".clock b, .forecast")) == ["9:00 am", "Cloud at 10:00 am"]
}

test "if the browser can't save, days still open for that visit" {
  set_time_limit(8m)
  tab = open_quick_show()
  tab.set_storage_full(true)
  first = win(tab, :opening_day)
  wait(4s)
  tab.press("enter")
  second = win(tab, :passing_clouds)
  wait(4s)
  expect tab.is_visible("This browser can't save, so wins last for this visit.")
  tab.click("Back to the playbill")
  expect chosen_day(tab) == :spring_cleaning and records_shown(tab) == [first, second]
  tab.reload()
  expect open_days(tab) == [:opening_day]
}

test "the Gala can be won with the keys, and ends the season" {
  set_time_limit(8m)
  var twins = Twins(:grand_gala)
  tab = copy twins.tab
  for (second, cue) in gala_cues {
    twins.pass_seconds(second - twins.show.ticks / 60)
    if cue is some(hoop) { twins.stroll_to(hoop) } else { twins.stroll_to_sun() }
  }

  twins.pass_seconds(13)
  expect tab.texts(css(".curtain-call h2, .curtain-call .ribbon"))
    == ["Immortal!", "The Grand Gala"]
  expect buttons(tab) == ["Play this day again", "Back to the playbill"]
  tab.click("Back to the playbill")
  expect chosen_day(tab) == :grand_gala and tab.is_focused("Raise the curtain")
  expect records_shown(tab) == ["6:00 pm", "6:00 pm", "6:00 pm", "1:53 pm"]
}
