import test_tabs { BrowserTab, TestColor, css }

// The color at a place in the 1600 by 900 picture, whatever size the canvas is.
pub fn color_at(tab: BrowserTab, x: F64, y: F64) -> TestColor {
  scale = tab.bounding_box(css("canvas")).width / 1600.0
  tab.color_at(css("canvas"), x * scale, y * scale)
}
