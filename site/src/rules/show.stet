// One day's performance. The same day, seed and orders always give the same show.
import ./cat { Cat, Pace, full_heat }
import ./mice
import ./room { Spot }
import ./season { Day }
import ./sun { Time, sunset }
import ./troupe { Troupe }

// Everyone gets the same kitchen, so that their times can be compared.
const house_seed = 1
const wings = Spot { x: -600.0, z: 330.0 }

pub type Outcome = triumph | nightfall

pub type Show {
  pub readonly day: Day,
  pub readonly cat: Cat,
  pub readonly troupe: Troupe,
  // The time of day and the count of naps stop when the show ends. The ticks go on, and so do the
  // cat and the dust.
  pub readonly time: Time = 0,
  pub readonly naps: Int = 0,
  pub readonly ticks: Int = 0,
}
  // The page can change a show only by its methods, so these cover any order that's added later.
  // She gains heat only where the sun is shining now.
  claim every method {
    if @cat.heat > old @cat.heat { sun.shines_on(@cat.at, @day, @time) }
  }
  // She never gains heat under a cloud.
  claim every method {
    if sun.is_under_cloud(@day, @time) { @cat.heat <= old @cat.heat }
  }
  // Two purrs are at least ten minutes of the clock apart, and the clock never goes back.
  claim every method {
    @cat.purred_at == old @cat.purred_at
      or (@cat.purred_at == @time and is_wait_over(old @cat.purred_at, @time))
  }
  claim every method { @time >= old @time }
  // Between ticks, nothing but a purr warms her.
  claim every method except [advance] {
    if @cat.heat > old @cat.heat { @cat.purred_at != old @cat.purred_at }
  }
  // Only a tickle makes her purr or flick an ear.
  claim every method except [tickle_cat] {
    @cat.purred_at == old @cat.purred_at and @cat.flicked_at == old @cat.flicked_at
  }
  claim every method { @day == old @day }
  claim every method except [advance] { identical(@troupe, old @troupe) and @time == old @time }
  // She remembers the heat that a nap began with, for as long as it lasts.
  claim every method {
    if @cat.posture() == :napping {
      @cat.heat_at_nap
        == if old @cat.posture() == :napping { old @cat.heat_at_nap } else { @cat.heat }
    }
  }

// What the claims mean by the wait after a purr. It has a figure of its own.
spec fn is_wait_over(purred_at: Time?, time: Time) -> Bool {
  if purred_at is some(last) { time >= last + 240 } else { true }
}

// The cat makes her own entrance, from the wings into the sun.
pub fn Show.new(day: Day = :opening_day, seed: Int = house_seed) -> Show {
  claim result.day == day and result.cat.heat == 0 and result.time == 0
  claim result.cat.purred_at is none

  var cat = Cat(wings)
  cat.send(sun.center(0), :stroll)
  Show { day, cat, troupe: Troupe(seed) }
}

pub fn Show.outcome(self) -> Outcome? {
  spec is_won = every act in @troupe.acts { act.arrivals.size == act.hoop.seats }
  claim (result == :triumph) == is_won
  claim (result == :nightfall) == (@time == sunset and not is_won)

  if @troupe.acts.all(act => act.is_full()) { return :triumph }
  if @time == sunset { :nightfall } else { none }
}

pub fn Show.seconds(self) -> F64 { F64(@ticks) * sun.tick_seconds }

pub fn Show.is_cat_in_sun(self) -> Bool { sun.shines_on(@cat.at, @day, @time) }

pub fn Show.is_clouded(self) -> Bool { sun.is_clouded(@day, @time) }

pub fn Show.send_cat(edit self, to: Spot, pace: Pace) {
  claim @cat.heat == old @cat.heat

  @cat.send(to, pace)
}

pub fn Show.halt_cat(edit self) {
  claim @cat.heat == old @cat.heat

  @cat.halt()
}

pub fn Show.is_cat_ticklish(self) -> Bool { @outcome() is none and @cat.posture() == :napping }

pub fn Show.tickle_cat(edit self) {
  spec is_felt = old @outcome() is none and old @cat.posture() == :napping
  spec can_warm = old sun.shines_on(@cat.at, @day, @time)
    and old @cat.heat < 1200
    and old is_wait_over(@cat.purred_at, @time)
  claim if not is_felt { identical(self, old self) }

  // She purrs, for 15 points of 12 each, or else only flicks an ear.
  claim if is_felt and can_warm {
    @cat.heat == min(old @cat.heat + 180, 1200)
      and @cat.purred_at == @time
      and @cat.flicked_at == old @cat.flicked_at
  }

  claim if is_felt and not can_warm {
    @cat.heat == old @cat.heat and @cat.purred_at == old @cat.purred_at and @cat.flicked_at == @time
  }

  // It never moves her, wakes her or cools her, and never takes her past 100%.
  claim identical(@cat.at, old @cat.at) and identical(@cat.heading, old @cat.heading)
  claim @cat.posture() == old @cat.posture() and @cat.naps == old @cat.naps and @naps == old @naps
  claim @cat.heat >= old @cat.heat and @cat.warmth_percent() <= 100

  if @is_cat_ticklish() { @cat.tickle(@day, @time) }
}

pub fn Show.advance(edit self) {
  // On every tick, a nap in the sun warms her and the shade cools her, as far as her heat can go.
  claim if sun.shines_on(@cat.at, @day, @time) and @cat.posture() == :napping {
    @cat.heat > old @cat.heat or @cat.heat == full_heat
  }

  claim if not sun.shines_on(@cat.at, @day, @time) { @cat.heat < old @cat.heat or @cat.heat == 0 }

  // A result, once reached, stands.
  claim if old @outcome() is not none { @outcome() == old @outcome() and @time == old @time }

  // Until then the sun moves on, a tick at a time, and every nap is counted.
  claim if old @outcome() is none { @time == old @time + 1 and @naps == @cat.naps }

  // The motes ride the air of the cat as she is now, and the mice sweep only until the show ends.
  claim every mote in old @troupe.loose {
    troupe.is_accounted_for(
      mote,
      @troupe.loose,
      @cat,
      @ticks,
      if old @outcome() is none { mice.stroke(@day, @time) } else { none },
    )
  }

  // Until the show ends, a hoop with room seats every mote that rises through it.
  claim if old @outcome() is none {
    every place in 0..7 {
      @troupe.acts[place].arrivals.size
        == troupe.seats_due((old @troupe).acts[place], old @troupe.loose, @cat, @ticks)
    }
  }

  // No hoop loses a performer.
  claim every place in 0..7 {
    @troupe.acts[place].seated() >= (old @troupe).acts[place].seated()
  }

  is_show_on = @outcome() is none
  @ticks += 1
  if is_show_on { @time += 1 }
  @cat.advance(@day, @time)
  if is_show_on { @naps = @cat.naps }
  stroke = if is_show_on { mice.stroke(@day, @time) } else { none }
  @troupe.advance(@cat, @ticks, is_show_on, stroke)
}
