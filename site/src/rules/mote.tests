import ./cat { full_heat }
import ./sun

const midday = sun.sunset / 2
const sunny = Spot { x: 0.0, z: 270.0 }

type Percent = Int where 0 <= it <= 100
type Traits = (Percent, Percent, Percent)

fn mote_at(x: F64, traits: Traits) -> Mote {
  (phase, spread, daring) = (F64(traits.0) / 100.0, F64(traits.1) / 100.0, F64(traits.2) / 100.0)
  Mote(Spot { x, z: sunny.z }, Flair { phase, spread, daring })
}

fn warm_cat() -> Cat {
  var cat = Cat(sunny)
  while cat.heat < full_heat { cat.advance(:opening_day, midday) }
  cat
}

// Lets time pass for both of them, and returns the greatest height that the mote reached.
fn fly(edit mote: Mote, edit cat: Cat, ticks: Int, time: sun.Time = midday) -> F64 {
  var highest = 0.0
  for tick in 0..ticks {
    cat.advance(:opening_day, time)
    mote.drift(cat, F64(tick) * tick_seconds)
    highest = max(highest, mote.at.y)
  }

  highest
}

test "a basking cat draws a mote along the floor, and lifts it high" (traits: Traits) {
  var cat = warm_cat(), mote = mote_at(240.0, traits)
  expect fly(edit mote, edit cat, 30) == 0.0
  expect fly(edit mote, edit cat, 400) > 420.0
}

test "a mote trails behind a cat who strolls, warm or cold" (traits: Traits) {
  var cat = each(warm_cat(), Cat(sunny)), mote = mote_at(-60.0, traits)
  cat.send(Spot { x: 600.0, z: 270.0 }, :stroll)
  _ = fly(edit mote, edit cat, 240)
  expect 46.0 < cat.at.x - mote.at.x < 280.0
}

test "a running cat throws a mote out of her way" (traits: Traits) {
  var cat = Cat(sunny), mote = mote_at(-30.0, traits)
  cat.send(Spot { x: 600.0, z: 270.0 }, :run)
  _ = fly(edit mote, edit cat, 240)
  expect mote.at.below().distance_to(sunny) > 50.0 and mote.at.x < 30.0
}

test "a running cat can't push a mote along ahead of her" (traits: Traits) {
  var cat = Cat(Spot { x: -600.0, z: 270.0 }), mote = mote_at(-550.0, traits)
  cat.send(Spot { x: 600.0, z: 270.0 }, :run)
  _ = fly(edit mote, edit cat, 240)
  expect cat.at.x - mote.at.x > 400.0
}

test "a cold cat can't raise a mote above her hat" (traits: Traits, pace: cat.Pace) {
  var cold = Cat(sunny), mote = mote_at(each(-180.0, 20.0, 300.0), traits)
  cold.send(Spot { x: 600.0, z: 270.0 }, pace)
  expect fly(edit mote, edit cold, 400, time: sun.sunset) < 150.0
}

test "a mote falls as the cat cools, waits, and can be lifted again" (traits: Traits) {
  var cat = warm_cat(), mote = mote_at(20.0, traits)
  expect fly(edit mote, edit cat, 1500, time: sun.sunset) > 300.0
  landed = copy mote.at
  expect fly(edit mote, edit cat, 300, time: sun.sunset) == 0.0 and mote.at == landed
  expect fly(edit mote, edit cat, 900) > 420.0
}

// She isn't advanced while the mote flies, so her heat stays as it is.
test "a mote rides to about the top of the column, whatever its height" (traits: Traits) {
  (heat, top) = each((420, 245.0), (600, 350.0), (900, 525.0), (1200, 700.0))
  var cat = warm_cat(), mote = mote_at(20.0, traits), highest = 0.0
  while cat.heat > heat { cat.advance(:opening_day, sun.sunset) }

  for tick in 0..900 {
    mote.drift(cat, F64(tick) * tick_seconds)
    highest = max(highest, mote.at.y)
  }

  expect 0.84 * top < highest < top + 25.0
}

// The lightest sinks at 25 a second, so it takes a little over 30 seconds from the ceiling.
test "a mote that's left in the air sinks to the floor" (traits: Traits) {
  var cat = warm_cat(), mote = mote_at(20.0, traits)
  expect fly(edit mote, edit cat, 150) > 500.0
  var absent = Cat(Spot { x: -600.0, z: 20.0 })
  _ = fly(edit mote, edit absent, 120)
  expect mote.at.y > 300.0
  _ = fly(edit mote, edit absent, 1860)
  expect mote.at.y == 0.0
}
