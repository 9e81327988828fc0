import test_tabs { css, open_tab }

with test_tabs

test "the kitchen is papered in scarlet" {
  tab = open_tab("/")
  wall = tab.color_at(css("canvas"), 480.0, 350.0)
  expect wall.r > 80 and wall.g < 40
}
