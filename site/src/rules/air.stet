// The air that the cat stirs. Nothing here is stored: it's worked out from the cat whenever it's
// needed, so it can't fall out of step with her heat. Speeds are in lengths a second.
import math { tau }
import ./cat { Cat, Heat, Pace, full_heat }
import ./room { Point, Spot }

const tallest_column = 700
const fastest_updraft = 300
pub const column_radius = 46.0

// Below this height the air is drawn in along the floor.
const inflow_height = 45.0

pub const scatter_reach = 190.0

// What makes one mote fly differently from the next.
pub data Flair { phase: F64, spread: F64, daring: F64 }
  where 0.0 <= phase <= 1.0 and 0.0 <= spread <= 1.0 and 0.0 <= daring <= 1.0

pub fn column_height(heat: Heat) -> Int {
  claim result == heat * 7 / 12

  heat * tallest_column / full_heat
}

pub fn updraft_speed(heat: Heat) -> Int { heat * fastest_updraft / full_heat }

pub proof fn more_heat_never_lifts_less(cooler: Heat, warmer: Heat) {
  require cooler <= warmer
  claim column_height(cooler) <= column_height(warmer)
  claim updraft_speed(cooler) <= updraft_speed(warmer)
}

// How far from the cat the air moves at all.
pub fn reach(cat: Cat) -> F64 {
  claim 0.0 <= result <= 280.0
  claim if cat.heat == 0 and cat.errand is none { result == 0.0 }

  // All of the column moves, unless she's lying down with under 3% of her heat.
  claim if cat.heat >= 36 or cat.errand is not none { result >= 46.0 }

  match cat.posture() {
    :running => scatter_reach
    :strolling => 110.0 + 170.0 * cat.warmth().sqrt()
    :settling | :napping => 270.0 * cat.warmth().sqrt()
  }
}

// Where the claims say that the air rises. It has figures of its own, and is kept apart from
// `is_in_column`, so that one slip can't change both.
pub spec fn is_in_updraft(cat: Cat, at: Point) -> Bool {
  room.is_within(at, 46.0, cat.at) and at.y < F64(cat.heat * 7 / 12)
}

fn is_in_column(cat: Cat, at: Point) -> Bool {
  at.below().distance_to(cat.at) < column_radius and at.y < F64(column_height(cat.heat))
}

// The wind that a mote feels. What the cat is doing steers it sideways, but only her heat lifts it.
pub fn wind(cat: Cat, at: Point, flair: Flair, seconds: F64) -> Point {
  // The updraft matches her heat, whatever she's doing, and air rises nowhere else.
  claim result.y == F64(if is_in_updraft(cat, at) { cat.heat / 4 } else { -(cat.heat / 12) })

  breeze = match cat.posture() {
    :running => gust(cat, at.below(), flair)
    :strolling => wake(cat, at.below(), flair, seconds)
    :settling | :napping => fountain(cat, at, flair, seconds)
  }

  // The air that goes up the column comes down around it, more slowly.
  speed = updraft_speed(cat.heat)
  breeze.raised(F64(if is_in_column(cat, at) { speed } else { -speed / 3 }))
}

// Nothing is thrown forward as fast as the cat runs, or she could herd motes on her bow wave.
fn gust(cat: Cat, at: Spot, flair: Flair) -> Spot {
  away = at.minus(cat.at).with_length(1.0)
  thrown =
    away.plus(Spot.at_angle(flair.phase * tau).times(0.8)).times(350.0 + 600.0 * flair.daring)
  excess = max(thrown.along(cat.heading) - Pace.run.speed / 2.0, 0.0)
  thrown.minus(cat.heading.times(excess))
}

// Each mote makes for its own place in a procession that snakes along behind the cat.
fn wake(cat: Cat, at: Spot, flair: Flair, seconds: F64) -> Spot {
  behind = 25.0 + flair.phase * (reach(cat) - 100.0)
  aside = (flair.spread - 0.5) * 70.0 + 24.0 * (seconds * 4.0 - behind / 30.0).sin()
  place = cat.at.minus(cat.heading.times(behind)).plus(cat.heading.quarter_turn().times(aside))
  place.minus(at).times(3.5).no_longer_than(190.0)
}

// Air comes in along the floor, twists up the column, spills over its top and wheels back down.
fn fountain(cat: Cat, at: Point, flair: Flair, seconds: F64) -> Spot {
  outward = at.below().minus(cat.at).with_length(1.0)
  around = outward.quarter_turn()
  if is_in_column(cat, at) {
    spills_at = F64(column_height(cat.heat)) * (0.84 + 0.15 * flair.daring)
    if at.y > spills_at { return outward.times(70.0 + 330.0 * flair.spread) }
    return cat.at.plus(ribbon(at.y, flair, seconds)).minus(at.below()).times(7.0)
  }

  if at.y > inflow_height { return around.times(50.0 + 50.0 * flair.phase) }
  pull = (50.0 + 110.0 * cat.warmth()) * (0.4 + 0.6 * flair.spread)
  around.times(0.45).minus(outward).times(pull)
}

// The column is two ribbons that wind around each other. This gives a mote's place on its own one.
fn ribbon(height: F64, flair: Flair, seconds: F64) -> Spot {
  side = if flair.phase < 0.5 { 0.0 } else { tau / 2.0 }
  angle = side + flair.phase * 2.6 + height / 55.0 - seconds * 0.6
  Spot.at_angle(angle).times(10.0 + 28.0 * flair.spread)
}
