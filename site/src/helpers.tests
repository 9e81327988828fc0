import test_tabs { BrowserTab, TestColor, css, open_tab, wait }

// The color at a place in the 1600 by 900 picture, whatever size the canvas is.
pub fn color_at(tab: BrowserTab, x: F64, y: F64) -> TestColor {
  scale = tab.bounding_box(css("canvas")).width / 1600.0
  tab.color_at(css("canvas"), x * scale, y * scale)
}

pub fn point_at(tab: BrowserTab, x: F64, y: F64) {
  scale = tab.bounding_box(css("canvas")).width / 1600.0
  tab.point_at(css("canvas"), x * scale, y * scale)
}

pub fn click_at(tab: BrowserTab, x: F64, y: F64) {
  point_at(tab, x, y)
  tab.pointer_down()
  tab.pointer_up()
}

// What a screen reader says of the picture.
pub fn scene(tab: BrowserTab) -> Text { tab.name_of(css("canvas")) }

pub fn open_show(frame_rate: Int = 4) -> BrowserTab {
  tab = open_tab("/")
  tab.set_frame_rate(frame_rate)
  tab.click("Raise the curtain")
  tab
}

// Starts the show, and waits until the cat has made her entrance and is fully warm.
pub fn open_basking() -> BrowserTab {
  tab = open_show()
  wait(10s)
  tab
}
