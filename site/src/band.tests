import test_tabs { wait }
import ./helpers { open_show }

test "the band is silenced by its button or by M, and stays as it was left" with test_tabs {
  set_time_limit(4m)
  tab = open_show()
  wait(2s)
  tab.click("Silence the band")
  tab.reload()
  tab.click("Raise the curtain")
  expect tab.is_visible("Strike up the band")
  tab.press("m")
  expect tab.is_visible("Silence the band")
}
