import ../rules/room { Spot }
import ../rules/sun

// Each different thing that the ringmaster says as this time passes.
fn heard(edit show: Show, seconds: Int) -> List<Text> {
  var remarks = List<Text>()
  for _ in 0..seconds * 60 {
    show.advance()
    if remarks.last() != remark(show) { remarks.push(remark(show)) }
  }

  remarks
}

test "the ringmaster talks a newcomer through their first hoop" {
  var show = Show()
  expect heard(edit show, 10) == [
    "She strolls, and the troupe trails after her.",
    "She basks. Her fur warms, and the dust rises…",
    "Piping hot! Send her to a numbered ring.",
  ]

  show.send_cat(Hoop.kettle.mark(), :stroll)
  expect heard(edit show, 10)[1..]
    == ["Up they go, through the Kettle hoop!", "Bravo! The Kettle is full. Back to the sun!"]
}

test "the ringmaster says why a nap isn't working" {
  var show = Show()
  show.send_cat(Hoop.chair.mark(), :stroll)
  expect heard(edit show, 3).last() == "Too cool to reach the Chair-Back. Go and bask."
  show.send_cat(Spot { x: 0.0, z: 500.0 }, :run)
  expect heard(edit show, 3).last() == "No warmth to be had here. Try a ring, or the sun."
}

test "a warm cat who has outrun her troupe is told to gather some dust" {
  var show = Show()
  _ = heard(edit show, 12)

  // She first leads away the dust that was lying there.
  show.send_cat(Spot { x: 490.0, z: 350.0 }, :stroll)
  _ = heard(edit show, 10)
  show.send_cat(sun.center(show.time), :stroll)
  _ = heard(edit show, 15)
  show.send_cat(Hoop.high_chair.mark(), :run)
  expect heard(edit show, 3).has("Hardly an acrobat here! Stroll through some dust.")
}

test "a cat at the edge of a ring isn't told to try a ring" {
  var show = Show()
  _ = heard(edit show, 10)
  show.send_cat(Hoop.kettle.mark().plus(Spot { x: 48.0, z: 0.0 }), :stroll)
  expect heard(edit show, 10)[1..]
    == ["Up they go, through the Kettle hoop!", "Bravo! The Kettle is full. Back to the sun!"]
}

// The day as she begins a nap under the Kettle, having been sent there after this tick.
fn kettle_nap(tick: Int) -> Show {
  var show = Show()
  while show.ticks < tick { show.advance() }

  show.send_cat(Hoop.kettle.mark(), :stroll)
  while show.cat.posture() != :napping { show.advance() }

  show
}

test "a nap that's too cool to seat anyone is never cheered" {
  var show = kettle_nap(390)
  expect show.cat.warmth_percent() == 56
  expect heard(edit show, 10) == ["Too cool to reach the Kettle. Go and bask."]
  expect show.troupe.census().seated == 0
}
