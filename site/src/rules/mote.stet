// One speck of dust, and how it rides the air or is swept along the floor.
import ./air { Flair }
import ./cat { Cat }
import ./mice { Stroke }
import ./room { Point, Spot }
import ./sun { tick_seconds }

// The share of the way that a mote's velocity moves toward the wind's in a tick. It coasts farther
// once it's been thrown clear of the cat.
const grip = 0.11
const grip_in_still_air = 0.04

pub type Mote {
  pub readonly at: Point,
  pub readonly velocity: Point = Point {},
  pub readonly flair: Flair,
}
  // A mote never leaves the kitchen.
  claim @at.is_indoors()
  // The proofs about its flight need a limit on its speed, to keep the rounding small.
  claim -200.0 <= @velocity.y <= 381.0

pub fn Mote.new(at: Spot, flair: Flair) -> Mote {
  Mote { at: at.raised(0.0).kept_indoors(), flair }
}

pub fn Mote.is_fallen(self) -> Bool { @at.y == 0.0 }

pub fn Mote.is_stirred_by(self, cat: Cat) -> Bool {
  @at.below().distance_to(cat.at) < air.reach(cat)
}

// Whether a mote in the air, a tick later, should be climbing at this speed. In the column its
// climb closes on the updraft that her heat makes, less its own weight. Anywhere else it's sinking
// or slowing down, as it is when she has under 3% of her heat, which can't hold up the lightest
// mote.
pub spec fn is_due_to_climb(mote: Mote, cat: Cat, climb: F64) -> Bool {
  if air.is_in_updraft(cat, mote.at) and cat.heat >= 36 {
    steady_climb = F64(cat.heat / 4) - (85.0 - 60.0 * mote.flair.daring)
    (climb - (0.89 * mote.velocity.y + 0.11 * steady_climb)).abs() <= 1e-9
  } else {
    climb <= 0.96 * max(mote.velocity.y, 0.0) - 0.9
  }
}

// Whether a mote is on the floor, and the cat is over 280 away or is lying down cold.
pub spec fn is_out_of_reach(mote: Mote, cat: Cat) -> Bool {
  is_air_still = cat.heat == 0 and cat.errand is none
  mote.at.y == 0.0 and (is_air_still or not room.is_within(mote.at, 280.0, cat.at))
}

// A mote at this height and rate of climb can't coast higher than this.
pub spec fn crest(height: F64, climb: F64) -> F64 { height + 0.4 * max(climb, 0.0) }

pub fn Mote.drift(edit self, cat: Cat, seconds: F64) {
  // A fallen mote waits where it is until the cat comes near.
  claim if old @is_fallen() and not old @is_stirred_by(cat) { identical(@at, old @at) }
  claim if is_out_of_reach(old self, cat) { identical(@at, old @at) }

  // A mote in the air climbs as her heat says, unless the floor or the ceiling stops it.
  claim if old @at.y > 0.0 { is_due_to_climb(old self, cat, @velocity.y) }
  claim @at.y == (old @at.y + @velocity.y * (1.0 / 60.0)).clamp(0.0, 760.0)

  // Without heat, nothing that she does can send a mote near the lowest hoop, which is 230 high.
  claim if cat.heat == 0 {
    crest(@at.y, @velocity.y) <= max(crest(old @at.y, old @velocity.y), 160.0)
  }

  // The daring ones are the lightest, so a crowd strings out as it climbs.
  falling = Point { y: -85.0 + 60.0 * @flair.daring }
  if @is_stirred_by(cat) {
    wind = air.wind(cat, @at, @flair, seconds)
    prove -100.0 <= wind.y <= 300.0
    prove wind.y <= 8.0 or (air.is_in_updraft(cat, @at) and cat.heat >= 36)
    @velocity = @velocity.toward(wind.plus(falling), grip)
    if @is_fallen() { @velocity.y = max(@velocity.y, tumble(cat, @flair)) }
  } else if @is_fallen() {
    @velocity = Point {}
    return
  } else {
    @velocity = @velocity.toward(falling, grip_in_still_air)
  }

  prove -200.0 <= @velocity.y <= 381.0
  proof coasts_no_higher(@at.y, old @velocity.y, @velocity.y)
  @at = @at.plus(@velocity.times(tick_seconds)).kept_indoors()
}

// Whether the brooms have this mote to push: it's on the floor in their way, and the cat's air
// hasn't got it.
pub fn Mote.is_swept_by(self, stroke: Stroke, cat: Cat) -> Bool {
  claim result
    == (@at.y == 0.0
      and stroke.from <= @at.x < stroke.to
      and not room.is_within(@at, air.reach(cat), cat.at))

  @is_fallen() and stroke.from <= @at.x < stroke.to and not @is_stirred_by(cat)
}

// A tick of its life, in which either the brooms move it or the air does.
pub fn Mote.advance(edit self, cat: Cat, seconds: F64, stroke: Stroke?) {
  claim if stroke is some(strip) and old @is_swept_by(strip, cat) {
    identical(@at, Point { ..old @at, x: strip.to })
  }

  if stroke is some(strip) and @is_swept_by(strip, cat) {
    @at.x = strip.to
    @velocity = Point {}
  } else {
    @drift(cat, seconds)
  }
}

// Moving paws bounce dust off the floor at this speed, which takes it no higher than the cat's hat.
fn tumble(cat: Cat, flair: Flair) -> F64 {
  claim 0.0 <= result <= 381.0

  match cat.posture() {
    :running => 180.0 + 200.0 * flair.spread
    :strolling => 120.0 + 260.0 * flair.daring
    :settling | :napping => 0.0
  }
}

proof fn coasts_no_higher(height: F64, climb: F64, next_climb: F64) {
  require 0.0 <= height <= 760.0, -200.0 <= climb <= 381.0, -200.0 <= next_climb <= 381.0

  spec next_crest = crest((height + next_climb * (1.0 / 60.0)).clamp(0.0, 760.0), next_climb)
  claim if height == 0.0 { next_crest <= 160.0 }
  claim if next_climb <= 0.96 * max(climb, 0.0) - 0.9 {
    next_crest <= max(crest(height, climb), 160.0)
  }
}
