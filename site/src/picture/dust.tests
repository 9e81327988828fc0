import test_tabs { BrowserTab, TestColor, css, wait }
import ../helpers { Twins, click_at, color_at, open_show }

with test_tabs

// Fallen motes are painted before the cat and the chairs.
fn may_be_hidden(mote: Mote, cat: Cat) -> Bool {
  (at, paws) = (lens.project(mote.at), lens.on_floor(cat.at))
  is_by_cat = (at.x - paws.x).abs() < 130.0 and -70.0 < at.y - paws.y < 25.0
  is_by_chair = (at.x - 800.0).abs() > 630.0
  mote.is_fallen() and (is_by_cat or is_by_chair)
}

test "every loose mote is on the canvas at its own place, and is counted in the programme" {
  set_time_limit(4m)
  var twins = Twins()
  twins.pass_seconds(10)
  twins.stroll_to(:kettle)
  twins.pass_seconds(11)
  twins.enlarge()
  twins.pass_seconds(1)

  loose = twins.show.troupe.loose
  fallen = loose.count(mote => mote.at.y == 0.0)
  expect 200 < fallen < 700
  expect twins.tab.texts(css(".census b")) == ["{fallen}", "{900 - fallen}", "100"]

  in_view = loose.filter(mote => not may_be_hidden(mote, twins.show.cat))
  expect in_view.size > 800
  for mote in in_view { expect twins.is_pale_at(lens.project(mote.at)) }
}

// A column here rises between the Skillet and the Teacup, so it lights no chandelier.
const between_hoops = 1110.0

// A level line of the picture, across that column.
fn row(tab: BrowserTab, y: F64) -> List<TestColor> {
  List.filled_by(40, step => color_at(tab, between_hoops + F64(step - 20) * 2.0, y))
}

// How many places have gone just 17% of the way to a wisp's orange, which no dust does to them.
fn wisps_between(bare: [TestColor], now: [TestColor]) -> Int {
  var count = 0
  for place, was in bare {
    channels = [(was.r, now[place].r, 255), (was.g, now[place].g, 170), (was.b, now[place].b, 70)]
    if channels.all(((from, to, ink)) => (from + (ink - from) * 17 / 100 - to).abs() <= 2) {
      count += 1
    }
  }

  count
}

test "the wisps stop at the top of the column, which sinks as she cools" {
  set_time_limit(4m)
  tab = open_show(frame_rate: 2)
  tab.resize(1280, 800, pixel_ratio: 2.0)
  wait(10s)

  // Each look has the time to wait, her warmth by then, and the picture's row for the column's top.
  // By the cupboards the floor is at row 615, and a full column would be 630 rows tall.
  looks = [(3s, 88, 58.0), (8s, 48, 310.0), (3s, 33, 404.0)]
  bare = looks.map(((_, _, top)) => (row(tab, top - 6.0), row(tab, top + 6.0)))

  // She runs there, to leave her dust behind.
  for _ in 0..2 { click_at(tab, between_hoops, 400.0) }

  for index, (time, warmth, top) in looks {
    wait(time)
    (above, below) = bare[index]
    expect tab.is_visible("Warmth {warmth}%")
    expect wisps_between(above, row(tab, top - 6.0)) == 0
    expect wisps_between(below, row(tab, top + 6.0)) > 0
  }
}
