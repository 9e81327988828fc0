// The sizes of window that the page's tests share, and what it means to fit one.
import test_tabs { BoundingBox, BrowserTab, css }

// A laptop, a phone on its side and a phone upright.
pub const main_windows = [(1280, 800), (844, 390), (390, 800)]

pub const small_phones = [(568, 320), (640, 360), (667, 331), (750, 342)]

// The main three, and other sizes that phones, tablets and desktops often have.
pub const common_windows = main_windows[..] + [
  (320, 568), (360, 640), (360, 740), (667, 375), (768, 1024), (900, 900), (1024, 768), (1200, 700),
  (1920, 900),
]

// The common windows, and ones of every shape from the smallest that the game supports, either way
// up. Most of these lengths are where the layout changes, since that's where it's tightest.
pub fn supported_windows() -> List<(Int, Int)> {
  widths = [320, 390, 500, 568, 659, 660, 820, 844, 1200, 1920]
  heights = [320, 390, 499, 500, 568, 600, 640, 800, 1200]
  shapes = widths
    .flat_map(width => heights.map(height => (width, height)))
    .filter(((width, height)) => max(width, height) >= 568)
  common_windows.filter(window => not shapes.has(window)) + shapes
}

// Gives the window this size, and returns its box.
pub fn resize(tab: BrowserTab, width: Int, height: Int) -> BoundingBox {
  tab.resize(width, height)
  BoundingBox { x: 0.0, y: 0.0, width: F64(width), height: F64(height) }
}

// A small window makes a day quicker to play.
pub fn shrink(tab: BrowserTab) { tab.resize(700, 400) }

pub fn is_inside(inner: BoundingBox, outer: BoundingBox) -> Bool {
  outer.x <= inner.x <= outer.x + outer.width - inner.width
    and outer.y <= inner.y <= outer.y + outer.height - inner.height
}

// Nothing of the poster that's up is off the screen, or outside its border.
pub fn expect_poster_inside(tab: BrowserTab, window: BoundingBox) {
  poster = tab.bounding_box(css(".poster"))
  expect is_inside(poster, window)
  for part in tab.bounding_boxes(css(".poster > *, .poster :is(svg, p, button)")) {
    expect is_inside(part, poster)
  }
}
