import test_tabs { BoundingBox, BrowserTab, css, wait }
import ../helpers { Twins, box_around, open_show, scene, tap_at }
import ../rules/hoops { Hoop }
import ../rules/playing { play_out }
import ../rules/show { Show }
import ../windows { is_inside, resize }

test "every seated mote has a place of its own, on the rim and in the chandelier" {
  var show = Show()
  play_out(edit show)
  tick = show.ticks + 100
  for act in show.troupe.acts {
    for seat in 0..act.seated() {
      expect act.hoop.center().plus(in_chandelier(act, seat, tick)).y > 100.0
      for other in 0..seat {
        expect on_rim(act, seat, tick) != on_rim(act, other, tick)
        expect in_chandelier(act, seat, tick) != in_chandelier(act, other, tick)
      }
    }
  }
}

test "a chandelier hangs about its hoop, and wheels" {
  var show = Show()
  play_out(edit show)
  for act in show.troupe.acts {
    for seat in 0..act.seated() {
      place = in_chandelier(act, seat, show.ticks)
      from_axis = place.below().length()
      expect from_axis < 81.0 and -93.0 < place.y < 14.0

      // In a second it turns by about a seventh.
      moved = in_chandelier(act, seat, show.ticks + 60).below().distance_to(place.below())
      expect 0.8 * from_axis < moved < 0.9 * from_axis
    }
  }
}

fn is_drawn(twins: Twins, act: Act, offset: Point) -> Bool {
  twins.is_pale_at(lens.project(act.hoop.center().plus(offset)))
}

test "a hoop that's filling shows each of its performers on its rim" with test_tabs {
  set_time_limit(4m)
  var twins = Twins()
  twins.pass_seconds(10)
  twins.stroll_to(:kettle)
  twins.enlarge()
  while twins.show.troupe.act(:kettle).seated() < 20 { twins.pass_seconds(1) }

  act = twins.show.troupe.act(:kettle)
  expect not act.is_full()
  for seat in 0..act.seated() {
    expect is_drawn(twins, act, on_rim(act, seat, twins.show.ticks))
  }
}

test "a triumph shows all 800 performers, in seven chandeliers" with test_tabs {
  set_time_limit(6m)
  var twins = Twins()
  for hoop in Hoop.all { twins.fill(hoop) }

  twins.pass_seconds(4)
  expect twins.tab.texts(css("h2")) == ["A Triumph!"]
  twins.enlarge()
  twins.pass_seconds(1)
  for act in twins.show.troupe.acts {
    performers = performers_in_view(act, twins.show.ticks)
    expect performers.size >= act.hoop.seats - 10
    for place in performers { expect twins.is_pale_at(place) }
  }
}

// Where each performer has something pale: an acrobat's head for the first ten, and a bead for the
// rest. It leaves out the few that are behind an acrobat's gold costume.
fn performers_in_view(act: Act, tick: Int) -> List<Pixel> {
  var places = List.filled_by(
    act.hoop.seats,
    seat => lens.project(act.hoop.center().plus(in_chandelier(act, seat, tick))),
  )
  waists = List.filled_by(10, seat => places[seat])
  for seat, waist in waists {
    (neck, turn) = (8.0 * waist.scale, F64(tick) / 22.0 + F64(seat))
    places[seat] = Pixel { x: waist.x + neck * turn.sin(), y: waist.y - neck * turn.cos() }
  }

  places.filter(place => waists.all(waist => (place.x - waist.x).hypot(place.y - waist.y) > 6.0))
}

// How many hoops are on the stage, with room for a chandelier and its acrobats' limbs.
fn whole_chandeliers(tab: BrowserTab) -> Int {
  stage = tab.bounding_box(css(".proscenium"))
  Hoop.all.count(hoop => is_inside(box_around(tab, hoop.center(), 100.0, 60.0, 110.0), stage))
}

test "an upright phone shows all seven chandeliers at the curtain call" with test_tabs {
  set_time_limit(6m)
  var twins = Twins()
  tab = copy twins.tab
  tab.resize(390, 800)
  opening = tab.bounding_box(css("canvas"))
  for hoop in Hoop.all { twins.fill(hoop) }

  twins.pass_seconds(4)
  expect tab.texts(css("h2")) == ["A Triumph!"]
  expect whole_chandeliers(tab) == 7
  expect_whole_finale(tab)
  expect_new_day(tab, opening)
}

test "a win among the mice shows all seven chandeliers and all three buttons" with test_tabs {
  set_time_limit(6m)
  var twins = Twins(:spring_cleaning)
  for hoop in Hoop.all.reversed() { twins.fill(hoop) }

  twins.pass_seconds(4)
  expect twins.tab.is_visible("House record: 1:36 pm")
  expect twins.tab.texts(css("button"))
    == ["On to The Grand Gala", "Play this day again", "Back to the playbill"]
  expect_whole_finale(twins.tab)
}

test "a lost day's curtain call shows all seven hoops too" with test_tabs {
  set_time_limit(6m)
  tab = open_show(frame_rate: 2)
  tab.resize(390, 800)
  opening = tab.bounding_box(css("canvas"))
  wait(244s)
  expect tab.texts(css("h2")) == ["Good Night"]
  expect_whole_finale(tab)
  expect_new_day(tab, opening)
}

fn expect_whole_finale(tab: BrowserTab) {
  for (width, height) in [
    (320, 568), (390, 800), (768, 1024), (844, 390), (900, 900), (1280, 800),
  ] {
    window = resize(tab, width, height)
    expect whole_chandeliers(tab) == 7
    for part in tab.bounding_boxes(css(".proscenium, .curtain-call, .curtain-call > *, button")) {
      expect is_inside(part, window)
    }

    expect not tab.overflows_horizontally(css("html, .curtain-call"))

    // The picture keeps its shape, and shrinks no more than it must to fit.
    (picture, stage) = (tab.bounding_box(css("canvas")), tab.bounding_box(css(".proscenium")))
    expect picture.width.is_near(picture.height * 16.0 / 9.0, 1.0)
    expect picture.width.is_near(min(stage.width, stage.height * 16.0 / 9.0), 1.0)
  }
}

fn expect_new_day(tab: BrowserTab, opening: BoundingBox) {
  tab.resize(390, 800)
  tab.click("Play this day again")
  expect tab.bounding_box(css("canvas")) == opening

  wait(1s)
  (ring, scale) = (lens.on_floor(Hoop.kettle.mark()), opening.width / lens.width)
  tap_at(tab, ring.x, ring.y)
  wait(3s)
  expect scene(tab) == "The cat is napping under the Kettle hoop."
  expect tab.bounding_box(css("canvas")).x.is_near(195.0 - ring.x * scale, 1.0)
}
