import test_tabs { BrowserTab, css, open_tab, wait }
import ./helpers { click_at, open_basking, point_at, scene }

with test_tabs

test "a click on a hoop sends the cat strolling to nap beneath it" {
  set_time_limit(4m)
  tab = open_basking()
  click_at(tab, 578.0, 213.0)
  expect scene(tab) == "The cat is strolling in the sun."
  wait(3s)
  expect scene(tab) == "The cat is napping under the Saucepan hoop."
}

test "two quick clicks in one place make her run, but not two slow ones or two apart" {
  set_time_limit(4m)
  tab = open_basking()
  click_at(tab, 1000.0, 800.0)
  click_at(tab, 1200.0, 640.0)
  expect scene(tab) == "The cat is strolling in the sun."
  wait(500ms)
  click_at(tab, 1200.0, 640.0)
  expect scene(tab) == "The cat is strolling in the sun."
  click_at(tab, 1200.0, 640.0)
  expect scene(tab) == "The cat is running in the sun."
  wait(3s)
  expect scene(tab) == "The cat is napping under the Teacup hoop."
}

test "a right click gives no order, and one click with Shift makes her run" {
  set_time_limit(4m)
  tab = open_basking()
  tab.right_click(css("canvas"))
  expect scene(tab) == "The cat is napping in the sun."
  tab.key_down("shift")
  click_at(tab, 1000.0, 760.0)
  expect scene(tab) == "The cat is running in the sun."
  expect tab.texts(css(".remark")) == ["A stampede! The troupe scatters."]
}

test "she follows the pointer only while it's held down" {
  set_time_limit(4m)
  tab = open_basking()
  point_at(tab, 900.0, 800.0)
  tab.pointer_down()
  point_at(tab, 400.0, 640.0)
  tab.pointer_up()
  point_at(tab, 900.0, 800.0)
  wait(3s)
  expect scene(tab) == "The cat is napping under the Kettle hoop."
}

test "a touch that's interrupted leaves her to finish her walk" {
  set_time_limit(4m)
  tab = open_basking()
  tab.finger_down(css("canvas"), 560.0, 540.0)
  tab.cancel_touch()
  point_at(tab, 400.0, 640.0)
  wait(5s)
  expect scene(tab) == "The cat is napping in the shade."
}

test "she walks while an arrow is held, runs with Shift, and lies down when it's let go" {
  set_time_limit(4m)
  tab = open_basking()
  tab.key_down("right")
  wait(2s)
  expect scene(tab) == "The cat is strolling in the shade."
  tab.key_down("shift")
  wait(500ms)
  expect scene(tab) == "The cat is running in the shade."
  tab.key_up("shift")
  wait(500ms)
  expect scene(tab) == "The cat is strolling in the shade."
  tab.key_up("right")
  wait(750ms)
  expect scene(tab) == "The cat is napping in the shade."
}

// If a diagonal were faster, she'd overshoot the Saucepan's ring.
test "two keys walk her along a diagonal, no faster than one" {
  set_time_limit(4m)
  tab = open_basking()
  tab.key_down("w")
  tab.key_down("d")
  wait(1500ms)
  tab.key_up("d")
  wait(500ms)
  tab.key_up("w")
  wait(500ms)
  expect scene(tab) == "The cat is napping under the Saucepan hoop."
  expect tab.texts(css(".announcement h2, .sun small")) == ["The Copper Comet", "Warmth 93%"]
}

test "Ctrl stops her, though an arrow is still down" {
  set_time_limit(4m)
  tab = open_basking()
  tab.key_down("right")
  wait(2s)
  expect scene(tab) == "The cat is strolling in the shade."
  tab.key_down("ctrl")
  wait(1s)
  expect scene(tab) == "The cat is napping in the shade."
}

test "opposite keys cancel out, and other keys don't interrupt a walk" {
  set_time_limit(4m)
  tab = open_basking()
  tab.key_down("a")
  tab.key_down("right")
  wait(2s)
  tab.key_up("a")
  tab.key_up("right")
  expect scene(tab) == "The cat is napping in the sun."
  click_at(tab, 400.0, 640.0)
  tab.press("x")
  wait(3s)
  expect scene(tab) == "The cat is napping under the Kettle hoop."
}

// What's behind each button depends on the window's size: the floor, a ticket or another button.
test "a double click that puts up a poster or takes one down does just what a click does" {
  set_time_limit(6m)
  (width, height) = each((360, 640), (667, 375), (1920, 1000))
  tab = open_tab("/")
  tab.resize(width, height)
  expect tour_of_posters(tab, true) == tour_of_posters(tab, false)
}

// What the page says a while after each button is pressed.
fn tour_of_posters(tab: BrowserTab, is_doubled: Bool) -> List<Text> {
  tab.reload()
  tab.set_frame_rate(2)
  pause = "Interval and help"
  var screens = List<Text>()
  for button in [
    "Raise the curtain",
    pause,
    "On with the show",
    pause,
    "Start the day again",
    pause,
    "Back to the playbill",
  ] {
    if is_doubled { tab.double_click(button) } else { tab.click(button) }
    wait(3s)
    screens.push(tab.screen())
  }

  screens
}
