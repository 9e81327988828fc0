import test_tabs { wait }
import ./helpers { Twins, open_show }
import ./rules/hoops { Hoop }
import ./windows { shrink }

with test_tabs

test "the band is silenced by its button or by M, and stays as it was left" {
  set_time_limit(4m)
  tab = open_show()
  wait(2s)
  tab.click("Silence the band")
  tab.reload()
  tab.click("Raise the curtain")
  expect tab.is_visible("Strike up the band")
  tab.press("m")
  expect tab.is_visible("Silence the band")
}

test "with storage full, the band stays silenced for the visit, and no notice comes up" {
  set_time_limit(8m)
  var twins = Twins()
  tab = copy twins.tab
  tab.resize(390, 800)
  tab.set_storage_full(true)
  tab.press("m")
  expect tab.is_visible("Strike up the band") and not tab.screen().contains("be saved")

  // Leaving the window calls an interval.
  tab.hide()
  tab.show()
  tab.click("Start the day again")
  expect tab.is_visible("Strike up the band")

  shrink(tab)
  for hoop in Hoop.all { twins.fill(hoop) }

  wait(4s)
  expect tab.is_visible("This browser can't save, so wins last for this visit.")
  expect not tab.screen().contains("be saved")
  tab.press("enter")
  expect tab.is_visible("Strike up the band")
}
