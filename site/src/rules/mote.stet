// One speck of dust, and how it rides the air.
import ./air { Flair }
import ./cat { Cat }
import ./room { Point, Spot }
import ./sun { tick_seconds }

// The share of the way that a mote's velocity moves toward the wind's in a tick. It coasts farther
// once it's been thrown clear of the cat.
const grip = 0.11
const grip_in_still_air = 0.04

pub type Mote {
  pub readonly at: Point,
  pub readonly velocity: Point = Point {},
  pub readonly flair: Flair,
}
  // A mote never leaves the kitchen.
  claim @at.is_indoors()

pub fn Mote.new(at: Spot, flair: Flair) -> Mote {
  Mote { at: at.raised(0.0).kept_indoors(), flair }
}

pub fn Mote.is_fallen(self) -> Bool { @at.y == 0.0 }

pub fn Mote.is_stirred_by(self, cat: Cat) -> Bool {
  @at.below().distance_to(cat.at) < air.reach(cat)
}

pub fn Mote.drift(edit self, cat: Cat, seconds: F64) {
  // A fallen mote waits where it is until the cat comes near.
  claim if old @is_fallen() and not old @is_stirred_by(cat) { identical(@at, old @at) }

  // The daring ones are the lightest, so a crowd strings out as it climbs.
  falling = Point { y: -85.0 + 60.0 * @flair.daring }
  if @is_stirred_by(cat) {
    @velocity = @velocity.toward(air.wind(cat, @at, @flair, seconds).plus(falling), grip)
    if @is_fallen() { @velocity.y = max(@velocity.y, tumble(cat, @flair)) }
  } else if @is_fallen() {
    @velocity = Point {}
    return
  } else {
    @velocity = @velocity.toward(falling, grip_in_still_air)
  }

  @at = @at.plus(@velocity.times(tick_seconds)).kept_indoors()
}

// Moving paws bounce dust off the floor at this speed, which takes it no higher than the cat's hat.
fn tumble(cat: Cat, flair: Flair) -> F64 {
  match cat.posture() {
    :running => 180.0 + 200.0 * flair.spread
    :strolling => 120.0 + 260.0 * flair.daring
    :settling | :napping => 0.0
  }
}
