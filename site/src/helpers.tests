// Ways to open the page, press on it and look at it, which several files' tests share.
import test_tabs { BoundingBox, BrowserTab, TestColor, css, open_blank_tab, wait }
import ./picture/lens { Pixel }
import ./rules/cat { full_heat }
import ./rules/hoops { Hoop }
import ./rules/playing
import ./rules/room { Point }
import ./rules/season { Day }
import ./rules/show { Show }
import ./rules/sun
import ./windows { shrink }

// A click or a tap, this far from the target's top left corner.
pub fn press_on(tab: BrowserTab, target: Str, x: F64, y: F64, is_finger: Bool = false) {
  if is_finger {
    tab.finger_down(target, x, y)
    tab.finger_up()
  } else {
    tab.point_at(target, x, y)
    tab.pointer_down()
    tab.pointer_up()
  }
}

// The next four take a place in the 1600 by 900 picture, whatever size the canvas is.
pub fn color_at(tab: BrowserTab, x: F64, y: F64) -> TestColor {
  scale = canvas_scale(tab)
  tab.color_at(css("canvas"), x * scale, y * scale)
}

pub fn point_at(tab: BrowserTab, x: F64, y: F64) {
  scale = canvas_scale(tab)
  tab.point_at(css("canvas"), x * scale, y * scale)
}

pub fn click_at(tab: BrowserTab, x: F64, y: F64) {
  scale = canvas_scale(tab)
  press_on(tab, css("canvas"), x * scale, y * scale)
}

pub fn tap_at(tab: BrowserTab, x: F64, y: F64) {
  scale = canvas_scale(tab)
  press_on(tab, css("canvas"), x * scale, y * scale, is_finger: true)
}

fn canvas_scale(tab: BrowserTab) -> F64 { tab.bounding_box(css("canvas")).width / 1600.0 }

// The part of the window that shows a thing which reaches this far from a point in the kitchen.
pub fn box_around(tab: BrowserTab, point: Point, aside: F64, up: F64, down: F64) -> BoundingBox {
  canvas = tab.bounding_box(css("canvas"))
  pixel = lens.project(point)
  (across, tall) = (canvas.width / lens.width, canvas.height / lens.height)
  BoundingBox {
    x: canvas.x + (pixel.x - aside * pixel.scale) * across,
    y: canvas.y + (pixel.y - up * pixel.scale) * tall,
    width: 2.0 * aside * pixel.scale * across,
    height: (up + down) * pixel.scale * tall,
  }
}

// What a screen reader says of the picture.
pub fn scene(tab: BrowserTab) -> Text { tab.name_of(css("canvas")) }

// The playbill, in a browser that has won each day before this one at 6:00 pm.
pub fn open_playbill(day: Day = :opening_day, is_touch: Bool = false) -> BrowserTab {
  tab = open_blank_tab()
  if is_touch { tab.add_touch_screen() }
  if day != :opening_day {
    names = ["earliest_triumph", "passing_clouds", "spring_cleaning"]
    wins = names[..Int(day)].map(name => "\"{name}\":12960")
    tab.store(:local, "scrapbook", "\{{wins.join(",")}}")
  }

  tab.visit("/")
  tab
}

pub fn chosen_day(tab: BrowserTab) -> Day {
  chosen = Day.all.filter(day => tab.is_checked(css("#day-{day.name}")))
  expect chosen.size == 1 and tab.texts(css(".chosen b")) == [chosen[0].title]
  chosen[0]
}

pub fn open_days(tab: BrowserTab) -> List<Day> {
  Day.all.filter(day => not tab.is_disabled(css("#day-{day.name}")))
}

pub fn open_show(
  day: Day = :opening_day,
  frame_rate: Int = 4,
  is_touch: Bool = false,
) -> BrowserTab {
  tab = open_playbill(day, is_touch)
  tab.set_frame_rate(frame_rate)
  tab.click("Raise the curtain")
  tab
}

// Few frames, in a small window, make a day quicker to play.
pub fn open_quick_show(
  day: Day = :opening_day,
  frame_rate: Int = 2,
  is_touch: Bool = false,
) -> BrowserTab {
  tab = open_show(day, frame_rate, is_touch)
  shrink(tab)
  tab
}

// Starts the show, and waits until the cat has made her entrance and is fully warm.
pub fn open_basking() -> BrowserTab {
  tab = open_show()
  wait(10s)
  tab
}

// The same day, played on the page and in a Show of the test's own. The day has no chance in it, so
// that show says where each thing ought to be on the canvas.
pub data Twins { tab: BrowserTab, show: Show, scale: F64 = 1.0 }

pub fn Twins.new(day: Day = :opening_day, is_touch: Bool = false) -> Twins {
  Twins { tab: open_quick_show(day, is_touch: is_touch), show: Show(day) }
}

pub fn Twins.pass_seconds(edit self, seconds: Int) {
  wait(1s * seconds)
  playing.pass_seconds(edit @show, seconds)

  // This ends a test that's waiting for something that never comes.
  expect @show.outcome() != :nightfall
}

pub fn Twins.stroll_to(edit self, hoop: Hoop) {
  @tab.press("{hoop.number()}")
  @show.send_cat(hoop.ring_middle(), :stroll)
}

pub fn Twins.stroll_to_sun(edit self) {
  @tab.press("b")
  @show.send_cat(sun.center(@show.time), :stroll)
}

// Sends her to the sun, and plays on until she's fully warm.
pub fn Twins.bask(edit self) {
  @stroll_to_sun()
  while @show.cat.heat < full_heat { @pass_seconds(1) }
}

// Sends her to the hoop, and plays on until the second in which her nap begins.
pub fn Twins.nap_under(edit self, hoop: Hoop) {
  @stroll_to(hoop)
  while @show.cat.posture() != :napping { @pass_seconds(1) }
}

pub fn Twins.fill(edit self, hoop: Hoop) {
  while not @show.troupe.act(hoop).is_full() {
    @bask()
    @stroll_to(hoop)
    while hoop.is_in_reach_of(@show.cat) and not @show.troupe.act(hoop).is_full() {
      @pass_seconds(1)
    }
  }
}

// From the next frame on, the canvas is so large that the smallest speck covers a whole pixel.
pub fn Twins.enlarge(edit self) {
  @tab.resize(1280, 800, pixel_ratio: 2.0)
  @scale = canvas_scale(@tab)
}

pub fn Twins.color_at(self, pixel: Pixel) -> TestColor {
  @tab.color_at(css("canvas"), pixel.x * @scale, pixel.y * @scale)
}

// Dust is paler than the walls, the floor and the sunlight.
pub fn Twins.is_pale_at(self, pixel: Pixel) -> Bool { @color_at(pixel).b >= 120 }
