import ../rules/playing { nap_at, pass_seconds, pass_ticks, pass_until, pass_until_nap }
import ../rules/room { Spot }
import ../rules/season { Day }
import ./billing
import ./tickets

// Each different thing that the ringmaster says as this time passes.
fn heard(edit show: Show, seconds: Int) -> List<Text> {
  var remarks = List<Text>()
  for _ in 0..seconds * 60 {
    show.advance()
    if remarks.last() != remark(show) { remarks.push(remark(show)) }
  }

  remarks
}

test "the ringmaster talks a newcomer through their first hoop" {
  var show = Show()
  expect heard(edit show, 10) == [
    "She strolls, and the troupe trails after her.",
    "She basks. Her fur warms, and the dust rises…",
    "Piping hot! Send her to a numbered ring.",
  ]

  show.send_cat(Hoop.kettle.ring_middle(), :stroll)
  expect heard(edit show, 10)[1..]
    == ["Up they go, through the Kettle hoop!", "Bravo! The Kettle is full. Back to the sun!"]
}

test "the ringmaster says why a nap isn't working" {
  var show = Show()
  show.send_cat(Hoop.chair.ring_middle(), :stroll)
  expect heard(edit show, 3).last() == "Too cool to reach the Chair-Back. Go and bask."
  show.send_cat(Spot { x: 0.0, z: 500.0 }, :run)
  expect heard(edit show, 3).last() == "No warmth to be had here. Try a ring, or the sun."
}

test "a warm cat who has outrun her troupe is told to gather some dust" {
  var show = Show()
  pass_seconds(edit show, 12)

  // She first leads away the dust that was lying there.
  show.send_cat(Spot { x: 490.0, z: 350.0 }, :stroll)
  pass_seconds(edit show, 10)
  show.send_cat(sun.center(show.time), :stroll)
  pass_seconds(edit show, 15)
  show.send_cat(Hoop.high_chair.ring_middle(), :run)
  expect heard(edit show, 3).has("Hardly an acrobat here! Stroll through some dust.")
}

test "a cat at the edge of a ring isn't told to try a ring" {
  var show = Show()
  pass_seconds(edit show, 10)
  show.send_cat(Hoop.kettle.ring_middle().plus(Spot { x: 48.0, z: 0.0 }), :stroll)
  expect heard(edit show, 10)[1..] == [
    off_her_mark,
    "Up they go, through the Kettle hoop!",
    "Bravo! The Kettle is full. Back to the sun!",
  ]
}

// The day as she begins a nap under the Kettle, having been sent there after this tick.
fn kettle_nap(tick: Int) -> Show {
  var show = Show()
  pass_ticks(edit show, tick)
  nap_at(edit show, Hoop.kettle.ring_middle())
  show
}

test "a nap that's too cool to seat anyone is never cheered" {
  var show = kettle_nap(390)
  expect show.cat.warmth_percent() == 56
  expect heard(edit show, 10) == ["Too cool to reach the Kettle. Go and bask."]
  expect show.troupe.census().seated == 0
}

// Her warmth, the hoop's performers, his remark and whether its ticket is lit, each time that
// either of the last two changes in the next ten seconds.
fn turning_points(edit show: Show, hoop: Hoop = :kettle) -> List<(Int, Int, Text, Bool)> {
  var points = List<(Int, Int, Text, Bool)>()
  for _ in 0..600 {
    (said, is_lit) = (remark(show), tickets.is_lit(hoop, show))
    if points.last().map(point => (point.2, point.3)) != (said, is_lit) {
      points.push((show.cat.warmth_percent(), show.troupe.act(hoop).seated(), said, is_lit))
    }

    show.advance()
  }

  points
}

test "a nap that begins with the ticket's figure is cheered for as long as her column reaches" {
  var show = kettle_nap(450)
  expect billing.for_nap(show).headline == "The Kettle Caper"
  points = turning_points(edit show).map(((warmth, _, said, is_lit)) => (warmth, said, is_lit))
  expect points == [
    (71, "Up they go, through the Kettle hoop!", true),
    (52, "Too cool to reach the Kettle. Go and bask.", false),
  ]

  expect show.troupe.act(:kettle).seated() == 72
}

test "a nap that begins a little short is cheered once a mote takes its seat" {
  var show = kettle_nap(427)
  expect billing.for_nap(show).headline == "A Cold Open"
  expect turning_points(edit show) == [
    (66, 0, "Too cool to reach the Kettle. Go and bask.", false),
    (54, 1, "Up they go, through the Kettle hoop!", true),
    (52, 4, "Too cool to reach the Kettle. Go and bask.", false),
  ]

  expect show.troupe.act(:kettle).seated() == 7
}

test "while she settles he goes by her warmth, and thinks again if it falls below the figure" {
  var show = Show()
  pass_ticks(edit show, 432)
  show.send_cat(Hoop.kettle.ring_middle(), :stroll)
  while show.cat.posture() != :settling { show.advance() }

  expect turning_points(edit show)[..2] == [
    (68, 0, "Up they go, through the Kettle hoop!", true),
    (67, 0, "Too cool to reach the Kettle. Go and bask.", false),
  ]
}

test "while she rests under a cloud, he says when it ends" {
  (day, hour, back) = each(
    (Day.passing_clouds, "10:00 am", "10:20 am"),
    (Day.grand_gala, "12:00 pm", "12:25 pm"),
    (Day.grand_gala, "6:00 pm", "6:25 pm"),
  )
  var show = Show(day)
  pass_until(edit show, hour)
  while sun.clock_text(show.time) != back {
    expect remark(show) == "A cloud! The sun is back at {back}."
    show.advance()
  }

  expect not remark(show).contains("cloud")
}

test "under a cloud he still talks of a stroll, and of the hoop whose ring she's on" {
  var show = Show(:passing_clouds)
  pass_until(edit show, "10:00 am")
  show.send_cat(Hoop.kettle.ring_middle(), :stroll)
  expect heard(edit show, 7) == [
    "She strolls, and the troupe trails after her.",
    "Up they go, through the Kettle hoop!",
    "Bravo! The Kettle is full. Back to the sun!",
  ]
}

const left = Spot { x: -1.0, z: 0.0 }
const up = Spot { x: 0.0, z: -1.0 }
const down = Spot { x: 0.0, z: 1.0 }
const off_her_mark = "Off her mark! Try the middle of the ring."

// The day as she stops, once each arrow has been held for its ticks, beginning after this tick.
fn steered(tick: Int, holds: [(Spot, Int)]) -> Show {
  var show = Show()
  pass_ticks(edit show, tick)
  for (way, ticks) in holds {
    for _ in 0..ticks {
      show.send_cat(show.cat.at.plus(way.times(110.0)), :stroll)
      show.advance()
    }
  }

  show.halt_cat()
  show
}

fn from_middle(show: Show, hoop: Hoop) -> Text {
  show.cat.at.distance_to(hoop.ring_middle()).to_fixed(1)
}

test "a warm nap at a ring's edge that seats nobody is called off her mark, and never cheered" {
  var show = steered(390, [(left, 72), (down, 114)])
  expect from_middle(show, :chair) == "44.8"
  var napping = copy show
  pass_until_nap(edit napping)
  expect napping.ticks == 594 and napping.cat.warmth_percent() == 54
  expect billing.for_nap(napping).headline == "The Bentwood Bound"
  expect turning_points(edit show, :chair) == [
    (55, 0, off_her_mark, true),
    (47, 0, off_her_mark, false),
    (32, 0, "Too cool to reach the Chair-Back. Go and bask.", false),
  ]

  expect show.troupe.census().seated == 0
}

test "a step from there to the middle is cheered, and fills the hoop" {
  var show = steered(390, [(left, 72), (down, 114)])
  pass_until_nap(edit show)
  nap_at(edit show, Hoop.chair.ring_middle())
  expect show.cat.warmth_percent() == 51
  expect heard(edit show, 10) == [
    "Up they go, through the Chair-Back hoop!",
    "Bravo! The Chair-Back is full. Back to the sun!",
  ]
  expect show.troupe.act(:chair).seated() == 80
}

test "just within 25 of the middle, she's cheered at once" {
  var show = steered(450, [(left, 36), (up, 107)])
  expect from_middle(show, :kettle) == "24.8"
  expect turning_points(edit show).map(point => point.2)
    == ["Up they go, through the Kettle hoop!", "Too cool to reach the Kettle. Go and bask."]
  expect show.troupe.act(:kettle).seated() == 24
}

test "just beyond 25, she's off her mark until a mote takes its seat" {
  var show = steered(450, [(left, 36), (up, 108)])
  expect from_middle(show, :kettle) == "26.7"
  while show.troupe.act(:kettle).seated() == 0 {
    expect remark(show) == off_her_mark
    show.advance()
  }

  expect show.ticks == 767
  points = turning_points(edit show)
  expect points.map(point => point.2)
    == ["Up they go, through the Kettle hoop!", "Too cool to reach the Kettle. Go and bask."]
  expect points[1].0 == 52 and show.troupe.act(:kettle).seated() == 19
}

test "exactly 25 from the middle is still her mark" {
  (distance, said) = each((25.0, "Up they go, through the Kettle hoop!"), (25.01, off_her_mark))
  var show = Show()
  pass_seconds(edit show, 10)
  show.send_cat(Hoop.kettle.ring_middle().plus(Spot { x: distance, z: 0.0 }), :stroll)
  expect heard(edit show, 10)[1] == said
}
