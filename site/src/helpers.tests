import test_tabs { BoundingBox, BrowserTab, TestColor, css, open_blank_tab, wait }
import ./picture/lens { Pixel }
import ./rules/cat { full_heat }
import ./rules/hoops { Hoop }
import ./rules/room { Point }
import ./rules/season { Day }
import ./rules/show { Show }
import ./rules/sun

// The color at a place in the 1600 by 900 picture, whatever size the canvas is.
pub fn color_at(tab: BrowserTab, x: F64, y: F64) -> TestColor {
  scale = tab.bounding_box(css("canvas")).width / 1600.0
  tab.color_at(css("canvas"), x * scale, y * scale)
}

pub fn point_at(tab: BrowserTab, x: F64, y: F64) {
  scale = tab.bounding_box(css("canvas")).width / 1600.0
  tab.point_at(css("canvas"), x * scale, y * scale)
}

pub fn click_at(tab: BrowserTab, x: F64, y: F64) {
  point_at(tab, x, y)
  tab.pointer_down()
  tab.pointer_up()
}

// The part of the window that shows a thing which reaches this far from a point in the kitchen.
pub fn box_around(tab: BrowserTab, point: Point, aside: F64, up: F64, down: F64) -> BoundingBox {
  canvas = tab.bounding_box(css("canvas"))
  pixel = lens.project(point)
  (across, tall) = (canvas.width / lens.width, canvas.height / lens.height)
  BoundingBox {
    x: canvas.x + (pixel.x - aside * pixel.scale) * across,
    y: canvas.y + (pixel.y - up * pixel.scale) * tall,
    width: 2.0 * aside * pixel.scale * across,
    height: (up + down) * pixel.scale * tall,
  }
}

pub fn is_inside(inner: BoundingBox, outer: BoundingBox) -> Bool {
  outer.x <= inner.x <= outer.x + outer.width - inner.width
    and outer.y <= inner.y <= outer.y + outer.height - inner.height
}

pub const small_phones = [(568, 320), (640, 360), (667, 331), (750, 342)]

// Windows of every shape, from the smallest that the game supports, either way up. Most of these
// lengths are where the layout changes, since that's where it's tightest.
pub fn supported_windows() -> List<(Int, Int)> {
  widths = [320, 390, 500, 568, 659, 660, 820, 844, 1200, 1920]
  heights = [320, 390, 499, 500, 568, 600, 640, 800, 1200]
  widths
    .flat_map(width => heights.map(height => (width, height)))
    .filter(((width, height)) => max(width, height) >= 568)
}

// Gives the window this size, and returns its box.
pub fn resize(tab: BrowserTab, width: Int, height: Int) -> BoundingBox {
  tab.resize(width, height)
  BoundingBox { x: 0.0, y: 0.0, width: F64(width), height: F64(height) }
}

// What a screen reader says of the picture.
pub fn scene(tab: BrowserTab) -> Text { tab.name_of(css("canvas")) }

// The playbill, in a browser that has won each day before this one at 6:00 pm.
pub fn open_playbill(day: Day = :opening_day, is_touch: Bool = false) -> BrowserTab {
  tab = open_blank_tab()
  if is_touch { tab.add_touch_screen() }
  if day != :opening_day {
    names = ["earliest_triumph", "passing_clouds", "spring_cleaning"]
    wins = names[..Int(day)].map(name => "\"{name}\":12960")
    tab.store(:local, "scrapbook", "\{{wins.join(",")}}")
  }

  tab.visit("/")
  tab
}

pub fn chosen_day(tab: BrowserTab) -> Day {
  chosen = Day.all.filter(day => tab.is_checked(css("#day-{day.name}")))
  expect chosen.size == 1 and tab.texts(css(".chosen b")) == [chosen[0].title]
  chosen[0]
}

pub fn open_days(tab: BrowserTab) -> List<Day> {
  Day.all.filter(day => not tab.is_disabled(css("#day-{day.name}")))
}

pub fn open_show(
  day: Day = :opening_day,
  frame_rate: Int = 4,
  is_touch: Bool = false,
) -> BrowserTab {
  tab = open_playbill(day, is_touch)
  tab.set_frame_rate(frame_rate)
  tab.click("Raise the curtain")
  tab
}

// Starts the show, and waits until the cat has made her entrance and is fully warm.
pub fn open_basking() -> BrowserTab {
  tab = open_show()
  wait(10s)
  tab
}

// The same day, played on the page and in a Show of the test's own. The day has no chance in it, so
// that show says where each thing ought to be on the canvas.
pub data Twins { tab: BrowserTab, show: Show, scale: F64 = 1.0 }

// A small window and few frames make a day quicker to play.
pub fn Twins.new(day: Day = :opening_day, is_touch: Bool = false) -> Twins {
  tab = open_show(day, frame_rate: 2, is_touch: is_touch)
  tab.resize(700, 400)
  Twins { tab, show: Show(day) }
}

pub fn Twins.pass(edit self, seconds: Int) {
  wait(1s * seconds)
  for _ in 0..seconds * 60 { @show.advance() }

  // This ends a test that's waiting for something that never comes.
  expect @show.outcome() != :nightfall
}

pub fn Twins.stroll_to(edit self, hoop: Hoop) {
  @tab.press("{hoop.number()}")
  @show.send_cat(hoop.mark(), :stroll)
}

pub fn Twins.stroll_to_sun(edit self) {
  @tab.press("b")
  @show.send_cat(sun.center(@show.time), :stroll)
}

pub fn Twins.fill(edit self, hoop: Hoop) {
  while not @show.troupe.act(hoop).is_full() {
    @stroll_to_sun()
    while @show.cat.heat < full_heat { @pass(1) }

    @stroll_to(hoop)
    while hoop.is_in_reach_of(@show.cat) and not @show.troupe.act(hoop).is_full() { @pass(1) }
  }
}

// From the next frame on, the canvas is so large that the smallest speck covers a whole pixel.
pub fn Twins.enlarge(edit self) {
  @tab.resize(1280, 800, pixel_ratio: 2.0)
  @scale = @tab.bounding_box(css("canvas")).width / lens.width
}

pub fn Twins.color_at(self, pixel: Pixel) -> TestColor {
  @tab.color_at(css("canvas"), pixel.x * @scale, pixel.y * @scale)
}

// Dust is paler than the walls, the floor and the sunlight.
pub fn Twins.is_pale_at(self, pixel: Pixel) -> Bool { @color_at(pixel).b >= 120 }
