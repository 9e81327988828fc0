import test_tabs { BoundingBox, BrowserTab, css, wait }
import ../helpers { Twins, box_around, open_show, scene, tap_at }
import ../picture/lens
import ../rules/hoops { Hoop }
import ../windows { common_windows, expect_poster_inside, is_inside, resize, supported_windows }

with test_tabs

// How many hoops are on the stage, with room for a chandelier and its acrobats' limbs.
fn whole_chandeliers(tab: BrowserTab) -> Int {
  stage = tab.bounding_box(css(".proscenium"))
  Hoop.all.count(hoop => is_inside(box_around(tab, hoop.center(), 100.0, 60.0, 110.0), stage))
}

test "an upright phone shows all seven chandeliers at the curtain call" {
  set_time_limit(6m)
  var twins = Twins()
  tab = copy twins.tab
  tab.resize(390, 800)
  opening = tab.bounding_box(css("canvas"))
  for hoop in Hoop.all { twins.fill(hoop) }

  twins.pass_seconds(4)
  expect tab.texts(css("h2")) == ["A Triumph!"]
  expect whole_chandeliers(tab) == 7
  expect_whole_finale(tab)
  expect_new_day(tab, opening)
}

test "a win among the mice shows all seven chandeliers and all three buttons" {
  set_time_limit(6m)
  var twins = Twins(:spring_cleaning)
  for hoop in Hoop.all.reversed() { twins.fill(hoop) }

  twins.pass_seconds(4)
  expect twins.tab.is_visible("House record: 1:36 pm")
  expect twins.tab.texts(css("button"))
    == ["On to The Grand Gala", "Play this day again", "Back to the playbill"]
  expect_whole_finale(twins.tab)
}

test "a lost day's curtain call shows all seven hoops too" {
  set_time_limit(6m)
  tab = open_show(frame_rate: 2)
  tab.resize(390, 800)
  opening = tab.bounding_box(css("canvas"))
  wait(244s)
  expect tab.texts(css("h2")) == ["Good Night"]
  expect_whole_finale(tab)
  expect_new_day(tab, opening)
}

fn expect_whole_finale(tab: BrowserTab) {
  for (width, height) in common_windows {
    window = resize(tab, width, height)
    expect whole_chandeliers(tab) == 7
    for part in tab.bounding_boxes(css(".proscenium, .curtain-call, .curtain-call > *, button")) {
      expect is_inside(part, window)
    }

    expect not tab.overflows_horizontally(css("html, .curtain-call"))

    // The picture keeps its shape, and shrinks no more than it must to fit.
    (picture, stage) = (tab.bounding_box(css("canvas")), tab.bounding_box(css(".proscenium")))
    expect picture.width.is_near(picture.height * 16.0 / 9.0, 1.0)
    expect picture.width.is_near(min(stage.width, stage.height * 16.0 / 9.0), 1.0)
  }
}

fn expect_new_day(tab: BrowserTab, opening: BoundingBox) {
  tab.resize(390, 800)
  tab.click("Play this day again")
  expect tab.bounding_box(css("canvas")) == opening

  wait(1s)
  (ring, scale) = (lens.on_floor(Hoop.kettle.ring_middle()), opening.width / lens.width)
  tap_at(tab, ring.x, ring.y)
  wait(3s)
  expect scene(tab) == "The cat is napping under the Kettle hoop."
  expect tab.bounding_box(css("canvas")).x.is_near(195.0 - ring.x * scale, 1.0)
}

// A win that can't be saved has the most lines and buttons.
test "the curtain call fits any touch screen" {
  set_time_limit(8m)
  var twins = Twins(is_touch: true)
  twins.tab.set_storage_full(true)
  for hoop in Hoop.all { twins.fill(hoop) }

  wait(4s)
  expect twins.tab.count(css(".curtain-call :is(p, button)")) == 8
  for (width, height) in supported_windows() {
    expect_poster_inside(twins.tab, resize(twins.tab, width, height))
  }
}
