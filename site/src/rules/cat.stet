// The cat, who goes where she's sent, lies down when she gets there, and warms in the sun.
import ./room { Spot }
import ./season { Day }
import ./sun { Time, tick_seconds }

pub const full_heat = 1200
pub type Heat = Int where 0 <= it <= full_heat

// Basking warms her fully in under seven seconds, and the shade takes it all back in twenty.
const basking_gain = 3
const shade_loss = 1

// A purr is worth 15 points of warmth, and she won't give another for ten minutes of the clock.
const purr_gain = 15 * full_heat / 100
const purr_wait = 10 * sun.ticks_per_minute

// The ticks that she takes to lie down.
const settling_ticks = 18

// Speeds are in lengths a second.
pub table Pace | speed: F64 {
  stroll       | 125.0
  run          | 400.0
}

pub type Posture = strolling | running | settling | napping

pub data Errand { to: Spot, pace: Pace }

pub type Cat {
  pub readonly at: Spot,
  pub readonly heading: Spot = Spot { x: 1.0, z: 0.0 },
  pub readonly heat: Heat = 0,
  // The heat that her latest nap began with.
  pub readonly heat_at_nap: Heat = 0,
  pub readonly errand: Errand? = none,
  pub readonly naps: Int = 0,
  // When a tickle last made her purr, and when one last got only a flick of her ear.
  pub readonly purred_at: Time? = none,
  pub readonly flicked_at: Time? = none,
  ticks_still: Int = 0,
}
  claim @at.is_indoors()
  claim @errand is none or @ticks_still == 0

pub fn Cat.new(at: Spot) -> Cat {
  claim result.heat == 0

  Cat { at: at.kept_indoors() }
}

pub fn Cat.posture(self) -> Posture {
  if @errand is some(errand) {
    return if errand.pace == :run { :running } else { :strolling }
  }

  if @ticks_still < settling_ticks { :settling } else { :napping }
}

// How far she has lain down, from 0 to 1.
pub fn Cat.repose(self) -> F64 { F64(@ticks_still) / F64(settling_ticks) }

// Her heat, from 0 to 1.
pub fn Cat.warmth(self) -> F64 { F64(@heat) / F64(full_heat) }

pub fn Cat.warmth_percent(self) -> Int { @heat * 100 / full_heat }

pub fn Cat.send(edit self, to: Spot, pace: Pace) {
  claim @heat == old @heat

  goal = to.kept_indoors()

  // She doesn't get up to go where she already is.
  if @errand is none and goal == @at { return }
  @errand = Errand { to: goal, pace }
  @ticks_still = 0
}

pub fn Cat.halt(edit self) {
  claim @heat == old @heat

  @errand = none
}

// She gains heat only in sunlight, so a tickle can't warm her anywhere else.
pub fn Cat.tickle(edit self, day: Day, time: Time) {
  require @posture() == :napping

  is_too_soon = @purred_at is some(last) and time - last < purr_wait
  if is_too_soon or @heat == full_heat or not sun.shines_on(@at, day, time) {
    @flicked_at = time
  } else {
    @heat = min(@heat + purr_gain, full_heat)
    @purred_at = time
  }
}

pub fn Cat.advance(edit self, day: Day, time: Time) {
  // She gains heat only in sunlight.
  claim if @heat > old @heat { sun.shines_on(@at, day, time) }

  // Basking always warms her and the shade always cools her, as far as her heat can go.
  claim if sun.shines_on(@at, day, time) and @posture() == :napping {
    @heat > old @heat or @heat == full_heat
  }

  claim if not sun.shines_on(@at, day, time) { @heat < old @heat or @heat == 0 }

  earlier_naps = @naps
  if @errand is some(errand) { @walk(copy errand) } else { @settle() }

  if not sun.shines_on(@at, day, time) {
    @heat = max(@heat - shade_loss, 0)
  } else if @posture() == :napping {
    @heat = min(@heat + basking_gain, full_heat)
  }

  if @naps > earlier_naps { @heat_at_nap = @heat }
}

fn Cat.walk(edit self, errand: Errand) {
  way = errand.to.minus(@at)
  stride = errand.pace.speed * tick_seconds
  if way.length() <= stride {
    @at = errand.to.kept_indoors()
    @errand = none
  } else {
    @heading = way.with_length(1.0)
    @at = @at.plus(@heading.times(stride)).kept_indoors()
  }
}

fn Cat.settle(edit self) {
  proved require @errand is none

  if @ticks_still >= settling_ticks { return }
  @ticks_still += 1
  if @ticks_still == settling_ticks { @naps += 1 }
}
