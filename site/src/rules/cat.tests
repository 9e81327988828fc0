const midday = sun.sunset / 2
const sunny = Spot { x: 0.0, z: 270.0 }
const shady = Spot { x: 0.0, z: 20.0 }

fn pass_ticks(edit cat: Cat, ticks: Int) {
  for _ in 0..ticks { cat.advance(:opening_day, midday) }
}

test "she goes where she's sent, and takes one nap there" {
  (pace, ticks) = each((Pace.stroll, 120), (Pace.run, 38))
  var cat = Cat(shady)
  cat.send(sunny, pace)
  pass_ticks(edit cat, ticks - 1)
  expect cat.at != sunny and cat.naps == 0
  pass_ticks(edit cat, 2)
  expect cat.at == sunny and cat.posture() == :settling
  pass_ticks(edit cat, 600)
  expect cat.posture() == :napping and cat.naps == 1
}

test "sending her to where she lies doesn't wake her" {
  var cat = Cat(sunny)
  pass_ticks(edit cat, 60)
  cat.send(sunny, :run)
  expect cat.posture() == :napping
}

test "seven seconds of sun warm her fully, and twenty of shade leave her cold" {
  var cat = Cat(sunny)
  pass_ticks(edit cat, 420)
  expect cat.heat == full_heat
  for _ in 0..1199 { cat.advance(:opening_day, sun.sunset) }
  expect cat.heat == 1
}

test "she stops at the wall" {
  var cat = Cat(shady)
  cat.send(Spot { x: 5000.0, z: 20.0 }, :run)
  pass_ticks(edit cat, 200)
  expect cat.at == Spot { x: 620.0, z: 20.0 } and cat.posture() == :napping and cat.heat == 0
}
