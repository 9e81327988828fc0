import test_tabs { BrowserTab, open_tab, wait }
import ./helpers { color_at, open_show }

with test_tabs

fn is_sunlit(tab: BrowserTab, x: F64) -> Bool { color_at(tab, x, 770.0).r > 180 }

test "the kitchen is papered in scarlet" {
  set_time_limit(4m)
  wall = color_at(open_tab("/"), 600.0, 390.0)
  expect wall.r > 80 and wall.g < 40
}

test "the patch of sun crosses the floor from left to right, and goes at sunset" {
  set_time_limit(4m)
  tab = open_show(frame_rate: 2)
  tab.resize(700, 480)
  wait(1s)
  expect [300.0, 800.0, 1300.0].map(x => is_sunlit(tab, x)) == [true, false, false]
  wait(119s)
  expect [300.0, 800.0, 1300.0].map(x => is_sunlit(tab, x)) == [false, true, false]
  wait(115s)
  expect [300.0, 800.0, 1300.0].map(x => is_sunlit(tab, x)) == [false, false, true]
  wait(10s)
  expect not is_sunlit(tab, 1300.0)
}

test "the cat lies down in the sun, and her fur turns from ash to marmalade" {
  set_time_limit(4m)
  tab = open_show()
  wait(2500ms)

  // This place is on her rump, clear of the motes in the column.
  expect color_at(tab, 378.0, 712.0).b > 120
  wait(8s)
  fur = color_at(tab, 378.0, 712.0)
  expect (fur.r, fur.g, fur.b) == (255, 138, 30)
}

// How many places along a level line have the pale color of dust.
fn dust_along(tab: BrowserTab, from: F64, y: F64) -> Int {
  List.filled_by(40, step => color_at(tab, from + F64(step) * 2.0, y)).count(color => color.b > 90)
}

test "dust is drawn in its drift until the cat passes, and then in the air over her" {
  set_time_limit(4m)
  tab = open_show()
  wait(10s)

  // The drift lies around (912, 650), and the column under the Skillet rises along x = 1022.
  column_heights = [330.0, 360.0, 390.0, 420.0]
  expect dust_along(tab, 860.0, 650.0) > 0
  expect column_heights.sum(y => dust_along(tab, 982.0, y)) == 0
  tab.press("5")
  wait(7s)
  expect dust_along(tab, 860.0, 650.0) == 0
  expect column_heights.sum(y => dust_along(tab, 982.0, y)) > 0
}
